# Notes

## Open questions
SPEC.md is a brief. This was decided here, and the owner may want it otherwise.

- **Is an attempt "right throughout" if it has an `EXTRA`?** The ticket keeps such attempts right, and that's taken to mean those with no mistake at all. So "1,000,000" for "1,000" and "U.S.A." for "U.S." are wrong, since each is one word and rule 2 applies, though they used to end in `DONE` with an `EXTRA`. An extra word that has a space before it is still free.

## Rules that must always hold
1. If I leave out a word, the words that I got right after it are still marked right.
2. A word is marked right only if I typed it, with its spelling and accents.
3. A word that I copy after seeing it doesn't count as remembered, even if I reconnect or meet it in another sentence or course.
4. No sentence brings me more new words than I allow.
5. Each word has its own review date, which a mistake in another word doesn't touch.
6. Progress that the server has confirmed is never lost, and one answer never counts twice.
7. Nobody else can see or change my progress.
8. `NEXT` never gives me `LISTEN` with `due=0`, or `NONE`, while there's a sentence that it could pick to review a due word of mine.
9. A sentence that I've answered stays open until I finish or skip it.
10. A `FIX` never settles a word by offering more words than the brackets hold.
11. `STATUS`, `NONE` and `REST` count a word as due only if a sentence of the course has it, and removing a sentence never loses a word's level or date.
12. An extra word never changes the schedule of a right word that it wasn't typed next to. If I typed the word twice, that means the copy that's marked.
13. No answer takes me past my plan's sentences for the day, or brings more new words than the day has left, however many devices I use.
14. While the day has room for a sentence that could review a due word of mine, `NEXT` never gives `REST`, `NONE` or `LISTEN` with `due=0`.
15. I can always finish a sentence that I've answered, and `PLAN` and `TODAY` change no word's level or date.
16. Once `EDIT` has got `OK`, no first attempt at that sentence is graded against an earlier text, even after a restart.
17. `EDIT` changes no word's level or date, and no day's counts.
18. If I trade two words, the correct words between them are still right, even if I leave out another. README.md has the limit for a repeated word.
19. Once `ADD` has put a sentence in a course, no first attempt at its id is graded against an earlier text, even after a restart.

## Other rules
- Case and punctuation don't count. An apostrophe inside a word does ("l'eau" is one word), and a hyphen separates two. Each of ' ’ ʼ ‘ ´ and \` is an apostrophe.
- Where an attempt has a space for the sentence's inner punctuation, or the other way round, it's read in whichever way makes the most words right, and a `FIX` is counted after that. So "J. K." is one word in a `FIX` for "J.K.". A typed word is only cut if each of its pieces is a word of the sentence or takes the place of one, as in "J.X." for "J. K.". "JK" for "J. K." is wrong, and so is "U. S. A." for "USA".
- A word is known by its spelling without inner punctuation, so "a.m." and "am" share a card.
- A sentence that was stored under earlier rules keeps its words. So its "U.S.A." may be *u*, *s* and *a*, its "l´eau" *l* and *eau*, and its "ﬁn" a word with a ligature, whose cards and showings have nothing to do with those of *usa*, *l'eau* or *fin*. An attempt is fitted to those words, however it's typed, and a `FIX` is counted after that. To get today's words, staff send its text in an `EDIT`, or remove it and add it again.
- Words are found by spaces and punctuation, so an attempt in Chinese, Japanese, Thai, Lao, Khmer or Burmese needs the sentence's spaces. One space between two words, of any width but zero, is enough for `ADD` and `EDIT`. A sentence that was stored with none stays, but sending that text again gets `ERR bad`.
- Case follows no one language, so a Turkish capital I is taken for i and not ı.
- A plain spelling of œ, ß or ł is a wrong accent.
- A misspelling has up to one typo from two letters on, two from five and three from eight. Anything further off is a missed word and an extra one.
- An apostrophe or a digit counts as a letter in every rule about a word's length. So "j'a j'ai" hedges *j'ai*.
- A word that's out of order, and wrongly accented or misspelled too, gets the mark for its accent or spelling. But if it's misspelled and has under four letters, it's missed.
- Two neighbors that trade places are both swapped, unless a missed word is beside them. Then, as with a word that moved further, only one is. Two that trade places around a word that's left out are marked in that way too.
- A `FIX` that's both stale and too long for the brackets gets `ERR stale`. One of over 100 words gets `ERR long` at any stage.
- Extra words are reported and need no correction. One that hedges a word costs it a level even if it wasn't due or had just been shown. In a `FIX`, none costs anything.
- If the right word is typed twice, only the copy that the marks took is checked for a hedge, and other words can sway which that is. For "Il pleut fort.", "il pleu pleut pleut fort" earns *pleut* a level, but with "euh" at the end it's hedged.
- A word that comes twice in a sentence counts once as due or new, and is scheduled by its worse mark. It's hedged if it is in either place.
- A word is shown whenever `GAP`, `COPY`, `DONE` or `WORDS` spells it out, or a `WORD` line marks it right or swapped. Any other word that stays blank isn't.
- A shown word counts as copied for the rest of its exercise, and for an hour in any other sentence, in any of the learner's courses. Words are matched by spelling, so "pain" in a French course is also "pain" in an English one.
- Being listed by `WORDS` costs a word nothing in the same course, but an app that keeps calling it stops those words from going up in the others.
- `SHOW` drops a word to level 0 only in the course where it's sent. The server doesn't know if the learner copies from a list that they got before the gap.
- A word that's corrected unaided doesn't count as remembered. Only a first attempt can lengthen an interval.
- The allowance is for each sentence, and only a plan limits a day. A sentence has to fit both.
- Each accepted `ANSWER` counts on the day when it's sent, plan or no plan, right or wrong, and even if staff have removed its sentence. Nothing gives a count back before the day ends, and no `PLAN` moves that end.
- A day's first answer sets its end, so a day can be as short as a moment. One that began with no plan ends at 00:00, whatever plan comes later.
- `REST` comes before any review, however overdue. With a plan, a word that has waited longer scores more.
- The exception is a sentence with one due word and two or more new ones, which with a plan scores less each day that the word waits. If no other sentence has the word any longer, it waits for a day with room after all the other reviews.
- If the server's clock is set back into a day that had ended, that day runs again with its counts, and may have no room for a sentence that was opened since. Its `ANSWER` then gets `ERR stale`, and `NEXT` acts as if it weren't open. It can be answered again once there's room, unless `NEXT` has given another or it's been withdrawn. `PLAN` withdraws it, but an `EDIT` that's within the allowance doesn't.
- Showing a word moves no review in another course. `NEXT` may offer it there as due, and a right answer then only puts it off for an hour. If it was new there, it starts at level 0.
- While a sentence is being corrected, each prompt puts off any of its words that's due within an hour, so that it can't be copied.
- A word stops being new when a sentence that has it is answered. Skipping a sentence changes no level.
- A sentence that was finished or skipped isn't picked again for an hour. Between equal scores, the one heard longest ago wins, and then the shortest.
- A learner has one open sentence in each course, which all their devices share. It's withdrawn if it's unanswered and a lower allowance no longer fits it, if a `PLAN` leaves the day no room for it, if an `EDIT` takes it over the allowance or takes away its room, if `ADD` gives its id to another text, or if `NEXT` replaces it with a review.
- A withdrawn sentence wasn't skipped: it doesn't rest, doesn't count as heard and changes no word's schedule. A command that names it gets `ERR stale` until it's picked again. Time alone withdraws nothing.
- `NEXT` looks for a review when it starts. One that only becomes possible while it runs, by the clock or by staff, may wait for the following `NEXT`.
- A learner can finish a sentence that staff have removed, even the last of its course, and keeps its words. Its `LISTEN` counts them all, whether or not another sentence has them.
- `EDIT` gives its text to everyone who has that id open and unanswered in that course, even if the course had that text already. They get no notice. Anyone who has answered it finishes with the text that they answered.
- Rules 4 and 13 come before that. If the edited text is over a learner's allowance, or takes away the sentence's room in their day, it's withdrawn. That can happen for a one-letter correction, if they had met the typo and not the word in its place.
- An edited sentence is still the same sentence, so it rests out its hour. A word that it loses is treated as after `REMOVE`, and the word in its place is new to anyone who hasn't met it.
- `EDIT` checks its text before it looks for the sentence. One that's been removed gets `ERR missing`, even if a learner still has it open.
- For `ADD`, a text is different if any byte is, even in case or punctuation. A reused id still rests out its hour for anyone who has just finished or skipped it.
- If an earlier build left a text open and unanswered under a reused id, it's withdrawn when the server starts.
- Adding the same sentence under the same id again does nothing. A course exists while it has a sentence.
- The app has the sound. The server names a sentence by an id that staff chose, so an id shouldn't give the text away.
- Staff are trusted: they can get a new token for any learner.
