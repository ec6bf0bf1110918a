# Notes

## Open questions
SPEC.md is a brief. These were decided here, and the owner may want them otherwise.

- **How long does a shown word stay "copied"?** For the rest of its exercise, and for an hour in any other sentence.
- **Does a word that the learner corrects unaided count as remembered?** No. Only the first attempt at a sentence can lengthen a word's interval.
- **Is the allowance of new words for a sentence or for a day?** For a sentence. Nothing limits how many sentences a learner takes.
- **Where does the sound come from?** The app has it. The server names a sentence by an id that staff chose, so an id shouldn't give the text away.

## Rules that must always hold
1. If I leave out a word, the words that I got right after it are still marked right.
2. A word is marked right only if I typed it, with its spelling and accents.
3. A word that I copy after seeing it doesn't count as remembered, even if I reconnect or meet it in another sentence.
4. No sentence brings me more new words than I allow.
5. Each word has its own review date, which a mistake in another word doesn't touch.
6. Progress that the server has confirmed is never lost, and one answer never counts twice.
7. Nobody else can see or change my progress.
