# Notes

## Rules that must always hold
1. If I leave out a word, the words that I got right after it are still marked right.
2. If I trade two words, the correct words between them are still right, even if I leave out another. README.md has the limit for a repeated word.
3. A word is marked right only if I typed it, with its spelling and accents.
4. A `FIX` never settles a word by offering more words than the brackets hold.
5. A word that I copy after seeing it doesn't count as remembered, even if I reconnect or meet it in another sentence or course.
6. Each word has its own review date, which a mistake in another word doesn't touch. An extra word can only cost a right word that it was typed next to, which for a word that I typed twice means the copy that's marked.
7. No sentence brings me more new words than I allow.
8. No answer takes me past my plan's sentences for the day, or brings more new words than the day has left, however many devices I use.
9. While there's a sentence that `NEXT` could pick to review a due word of mine, and the day has room for it, `NEXT` never gives me `REST`, `NONE` or `LISTEN` with `due=0`.
10. `STATUS`, `NONE` and `REST` count a word as due only if a sentence of the course has it.
11. A sentence that I've answered stays open until I finish or skip it, and I can always finish it.
12. Once `ADD` has put a sentence in a course, or `EDIT` has got `OK`, no first attempt at that id is graded against an earlier text, even after a restart.
13. Progress that the server has confirmed is never lost, and one answer never counts twice. `PLAN`, `TODAY`, `EDIT` and `REMOVE` change no word's level or date, and no day's counts.
14. Nobody else can see or change my progress.

## Other rules
These are the ones that neither SPEC.md nor README.md gives.

### Words
- Case doesn't count. It follows no one language, so a Turkish capital I is taken for i and not ı.
- Each of ' ’ ʼ ‘ ´ and \` is an apostrophe.
- A word is known by its spelling without inner punctuation, so "a.m." and "am" share a card.
- Where an attempt has a space for the sentence's inner punctuation, or the other way round, it's read in whichever way makes the most words right, and a `FIX` is counted after that. So "J. K." is one word in a `FIX` for "J.K.". But "JK" for "J. K." is wrong, and so is "U. S. A." for "USA".
- A typed word is only cut at its inner punctuation if each of its pieces is a word of the sentence or takes the place of one, as in "J.X." for "J. K.". So "1,000,000" is wrong in "It costs 1,000.", and so is "U.S.A." in "It is the U.S. flag.". In "It is a U.S. state.", which has the word *a*, "U.S.A." is a right word and an extra one.
- A sentence that was stored under earlier rules may have "U.S.A." as *u*, *s* and *a*, "l´eau" as *l* and *eau*, and "ﬁn" as a word with a ligature. Their cards have nothing to do with those of *usa*, *l'eau* or *fin*. An attempt is fitted to those words, however it's typed, and a `FIX` is counted after that. Removing it and adding it again gives it today's words, as an `EDIT` does.
- An attempt in Chinese, Japanese, Thai, Lao, Khmer or Burmese needs the sentence's spaces. Such a sentence that was stored with none stays, but sending that text again gets `ERR bad`.

### Marks and corrections
- A plain spelling of œ, ß or ł is a wrong accent.
- A misspelling has up to one typo from two letters on, two from five and three from eight. Anything further off is a missed word and an extra one.
- An apostrophe or a digit counts as a letter in every rule about a word's length. So "j'a j'ai" hedges *j'ai*.
- A word that's out of order, and wrongly accented or misspelled too, gets the mark for its accent or spelling. But if it's misspelled and has under four letters, it's missed.
- Two neighbors that trade places are both swapped, unless a word beside them is missed, or is both out of order and wrongly accented or misspelled. Then, as with a word that moved further, only one is. Two that trade places around a word that's left out are marked in that way too.
- Extra words need no correction, and in a `FIX` none costs anything.
- A `FIX` that's both stale and too long for the brackets gets `ERR stale`. One of over 100 words gets `ERR long` at any stage.

### The schedule
- A word stops being new when a sentence that has it is answered.
- A word that comes twice in a sentence counts once as due or new, and is scheduled by its worse mark. It's hedged if it is in either place.
- A hedge costs a word a level even if it wasn't due or had just been shown.
- If the right word is typed twice, other words can sway which copy is marked, and so whether it's hedged. For "Il pleut fort.", "il pleu pleut pleut fort" earns *pleut* a level, but with "euh" at the end it's hedged.
- A word that stays blank isn't shown, unless a `WORD` line marks it right or swapped.
- A shown word counts as copied for the rest of its exercise, however long that takes. Each prompt of a correction puts off any of the sentence's words that's due within an hour.
- Shown words are matched by spelling, so "pain" in a French course is also "pain" in an English one.
- Showing a word moves no review in another course. `NEXT` may offer it there as due, and a right answer then only puts it off for an hour. If it was new there, it starts at level 0.
- Being listed by `WORDS` costs a word nothing in the same course, but an app that keeps calling it stops those words from going up in the others.
- `SHOW` drops a word to level 0 only in the course where it's sent. The server doesn't know if the learner copies from a list that they got before the gap.

### Picking a sentence
- Between equal scores, the sentence that was heard longest ago wins, and then the shortest.
- With a plan, any sentence that has more new words than due ones scores less each day that they wait. So a word that only such sentences have can wait behind newer reviews, until a day has room after them.
- `NEXT` looks for a review when it starts. One that only becomes possible while it runs, by the clock or by staff, may wait for the following `NEXT`.
- A learner has one open sentence in each course, which all their devices share.
- A withdrawn sentence wasn't skipped: it doesn't rest, doesn't count as heard and changes no word's schedule. A command that names it gets `ERR stale` until it's picked again. Time alone withdraws nothing.

### The daily plan
- An accepted `ANSWER` counts on the day when it's sent, even if staff have removed its sentence.
- If the server's clock is set back into a day that had ended, that day runs again with its counts, and may have no room for a sentence that was opened since. Its `ANSWER` then gets `ERR stale`, and `NEXT` acts as if it weren't open. It can be answered again once there's room, unless `NEXT` has given another or it's been withdrawn. `PLAN` withdraws it, but an `EDIT` that's within the allowance doesn't.

### Staff
- A course exists while it has a sentence.
- Adding the same text under the same id again does nothing. For `ADD`, a text is different if any byte is, even in case or punctuation.
- A reused id rests out its hour for anyone who has just finished or skipped it.
- If an earlier build left a text open and unanswered under a reused id, it's withdrawn when the server starts.
- A learner can finish a sentence that staff have removed, even the last of its course, and keeps its words. Its `LISTEN` counts them all, whether or not another sentence has them.
- `EDIT` checks its text before it looks for the sentence. One that's been removed gets `ERR missing`, even if a learner still has it open.
- `EDIT` reaches a sentence's listeners even if the course had that text already. A word that it brings is new to anyone who hasn't met it, so a one-letter correction can withdraw the sentence from a learner who had only met the typo.
- A learner sees a sentence's id before they answer, so an id shouldn't give the text away.
- Staff are trusted: they can get a new token for any learner.
