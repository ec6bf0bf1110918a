# Reviews

## 9 January 2027, at 4097f86

### What was tried
- On the built server: text in about 20 languages, the edges of each argument, half-sent lines, wrong tokens, repeats, and 16 devices on one plan. Also 5,000 attempts with one omission and one other mistake. In those, a correct word after the omission only lost its mark to another copy of that word, or where the attempt was exactly a swap.
- Its data: a kill, a second server, a journal that's cut short, a linked folder, a folder replaced in use, and limits on file size and memory. The only loss that was seen was what had been cut off the journal, which the log reported.
- Its size: a full course, 500 `NEXT`s at once (1.4 s for the last), and 1,000 `EDIT`s with 20,500 sentences open (2.4 s).
- With the real main on a simulated clock: every level, the ends of a day, and a gap that's left overnight.

### Bugs, worst first
Each has a course of its own, and a new learner unless it says otherwise.

**1. Leaving out punctuation inside a word gets a right answer marked wrong, and can wipe another word's level.**
- Input: a learner has *a* at level 6 from "I have a cat.", and has sent `ALLOW 9`. Staff add `s2` "I live in the U.S.A.". The learner sends `NEXT` and `ANSWER s2 I live in the USA`.
- Right answer: every word right, and `DONE`, with *a* untouched. NOTES.md says that punctuation doesn't count, and excepts only the apostrophe and the hyphen. Rule 5 says that a mistake in another word doesn't touch a word's review.
- What it did: `LISTEN s2 words=7`, then words 5, 6 and 7 `missed`, and `EXTRA usa`. *a* fell from level 6 to 0, and *u* and *s* got cards. `FIX s2 USA` failed too.
- Armenian writes its question mark inside a word, so this hits ordinary questions. "Ինչպե՞ս ես։" (two words) gives `words=3`, and "ինչպես ես" gets `WORD 1 misspelled` and `WORD 2 missed`. `FIX s1 ինչպես` never settles it, even at `COPY`.
- So do "7 am" for "7 a.m.", "1000" for "1,000", and "collegi" for the Catalan "col·legi": each gets a missed word.

**2. A Lao, Khmer or Burmese sentence gets past the allowance, and one omission loses all of it.**
- Input: staff add the Lao "ຂ້ອຍມັກແມວຫຼາຍ" (four words, written as usual with no spaces). The learner sends `ALLOW 1`, `NEXT`, and `ANSWER s1 ມັກແມວຫຼາຍ`, which leaves out the first word.
- Right answer: `ERR bad` for the `ADD`, as Thai gets, or else `NONE due=0 needs=4`. SPEC.md says that no sentence brings more new words than the learner allows, and that an omission never costs the words after it. The owner called this a fault for Chinese (a849c88), though that ticket named only three languages.
- What it did: `OK`, `LISTEN s1 words=1 due=0 new=1`, and then `WORD 1 missed`, with the three correct words as one `EXTRA`.
- It's the same for the Khmer words ខ្ញុំ, ចូលចិត្ត, ឆ្មា and ណាស់ with a zero-width space (U+200B) between them, which is how Khmer marks its words. The Burmese "ကျွန်တော်ကြောင်ကိုချစ်တယ်" also gives `words=1 new=1`.

**3. A sentence with a printer's ligature can't be typed right.**
- Input: staff add "La ﬁn.", where ﬁ is the one character U+FB01, as in text that's copied from a PDF. The learner sends `NEXT` and `ANSWER s1 la fin`.
- Right answer: two right words and `DONE`. Unlike œ, ﬁ is only a way to print f and i. The word is spelled *fin*, and has no accent.
- What it did: `WORD 2 accent fin`. After `SHOW s1` gives `La [ﬁn].`, `FIX s1 fin` still gets `accent`, so the learner has to paste the character or skip.

### For the owner to decide
Each was seen, and could hurt a learner. All but the first follow a rule or a limit that README.md or NOTES.md gives.

1. **A late or repeated `FIX` lands on the next gap,** since it names only the sentence. For "Le chat noir dort.", answered "le cha noir dor", one device sends `FIX s1 chat`. The same line from another then uses a try at *dort*. Three of them reveal it, and take it from level 5 to 0 rather than 4. A late `SHOW` reveals it at once. Should they name the gap's `at=`?
2. **An id that's reused is graded against its old text.** A learner has `s1` "Il dort." open. Staff remove it, and add "Nous chantons." as `s1`. Three days later `NEXT` still gives `LISTEN s1`, so the app would play the new recording. "nous chantons" then takes *il* and *dort* from level 8 to 0. An `EDIT` after the `ADD` is the way round it.
3. **A mistake in one word can hedge its neighbor.** For "Il travaille pour pouvoir partir.", "il travaille pour pou voir partir" marks *pour* right and schedules it as a slip, because of the extra *pou*. That's README's rule, but rule 5 says otherwise.
4. **Some guesses are still free.** "il pleu fort il pleut fort" for "Il pleut fort." tries two spellings, and "le noir chat noir dort" for "Le chat noir dort." tries both orders. Each raises every word, with no correction.
5. **An omitted word can earn a level.** README's "il deja ete a paris" raises the *a* that was left out, and gives *à* level 0.
6. **Fixing a typo can withdraw a sentence** (the open question in NOTES.md). After `PLAN 4 9 00:00` and "Il mange bein.", a learner opens "Il mange bein ici.". Once that's edited to *bien*, their right answer gets `ERR stale`, and `NEXT` gives `NONE due=0 needs=2 left=1`.
7. **One space lets a Chinese or Thai sentence past the allowance.** "我喜欢猫， 他喜欢狗。" and "ฉันชอบแมวมาก เขาชอบหมา" each count as two words. Thai normally has a space between clauses.
8. **Marks that only help a reader have to be typed.** "она дома" for "Она́ до́ма" gets `accent` twice, as does plain Arabic or Hebrew for text with vowel points.
9. **With a plan, waiting lowers the score of any sentence with more new words than due ones.** NOTES.md says so only of one with a single due word. One with three due words and four new ones beat one with one of each on the day that they fell due, and lost to it three days later.

## 9 January 2027, a second review, at 11d9728

### What was tried
This looked where the review above didn't, and leaves its findings as they are.
- Word order: 673 attempts at four sentences, with every move of one word and every trade of two, alone and with each other word left out. Also several slips together, corrections made piece by piece, and random Unicode text from `ADD` through to `DONE`.
- Upgrades: data and open gaps saved by the builds of 3bbf7d6, 845fbcc and 30ac5ae. Every gap could be finished, and each old build then refused the new data and left it usable.
- 16 stops, by four signals, while 24 learners sent about 48,000 answers. No confirmed answer was lost, and none that got `ERR busy` was saved.
- Connections: 50,000 `ADD`s sent without waiting, twice over, a client that never reads, a half-closed one, CRLF, and paging through 8,802 words.
- With the real main on a simulated clock: 120 days on a plan, and 20 days in two courses.

### Bugs, worst first
In each, the course has only `s1`, and the learner has all of its words due at level 5 and has sent `NEXT`. A new learner who sends `ALLOW 50` gets the same marks.

**1. Between two words that trade places, one omission gets the correct word after it marked wrong.**
- Input: `s1` is "Paul a vu Marie.". The learner trades the names and leaves out *a*: `ANSWER s1 marie vu paul`.
- Right answer: *paul* and *marie* swapped, *a* missed, and *vu* right, at level 6. SPEC.md and rule 1 say that an omission never costs the correct words after it. *vu* is right with either mistake alone, in "marie a vu paul" and in "paul vu marie".
- What it did: `WORD 3 swapped vu`, and *vu* fell to level 4. It also gave `WORD 4 right marie` for the last word, which was typed first, and raised that to 6.

**2. When two words trade places around a third, that one is marked swapped too.**
- Input: `s1` is "Un film noir et blanc.", and the learner sends `ANSWER s1 un film blanc et noir`.
- Right answer: *noir* and *blanc* swapped, and *et* right, at level 6. It's the fourth word, was typed fourth, and traded places with nothing. Rule 5 says that a mistake in another word doesn't touch it. With two or more words between the pair, those were right in all 20 attempts.
- What it did: `WORD 4 swapped et`, and a gap of three words. *et* fell to level 4, due in 20 hours rather than 64 days, and to 0 after `SHOW s1`. All 14 attempts with one word between the pair went this way, and a `FIX` is marked the same.

### For the owner to decide
Each was seen, and could hurt a learner.

1. **A word that two courses share can stay at level 0 for good in one of them.** A learner did French and then Spanish each day, and both have *la*. After 20 right answers in 20 days, the Spanish *la* hadn't risen, and "La casa." had come back every day for it. It rose on the day that Spanish came first. That follows the rule on copying.
2. **Preferring an exact match can turn a typo into a missed word.** For "Le roi et la reine dorment.", "la roy est le reine dorment" has every word in its place, and none more than a letter off. *roi* and *et* are marked missed, and fall from level 5 to 0, while *la* is right and rises. Likewise "il à ete a paris" for "Il a été à Paris." has three wrong accents, but gets *a* swapped and *à* right.
3. **An `ANSWER` that's sent again much later counts again,** since it names only the sentence. A phone answers "Il dort.". Two days on, a tablet gets it as a review, and the phone repeats its line, as an app might if it never saw the reply. Both words rise to level 2, and the tablet's answer gets `ERR stale`. Does rule 6 cover that?
4. **Enrolling a second Ann gives her the first one's progress,** and shuts the first out. Staff get the same `OK` and a token whether or not the name was taken.
5. **A Turkish word that begins with a capital I fails in lower case.** For "Işık yandı.", the correct "ışık" gets `accent`, even at `COPY`. The misspelled "işık" is right, and is what `WORDS` lists. NOTES.md gives the rule.
6. **Leaving out an elided word loses the word after it.** "je pense il dort" for "Je pense qu'il dort." omits only *que*, and gets *qu'il* missed and `EXTRA il`. NOTES.md makes them one word.
7. **Numbers and symbols aren't graded as they're heard.** "il a cinq ans" for "Il a 5 ans." gets a missed word. "add cup" for "Add ½ cup" and "il fait 5 degrés" for "Il fait -5 degrés." are right throughout.
8. **More text can't be typed with plain keys,** as in bugs 1 and 3 of the review above. "1er" for "1ᵉʳ" is missed, "o'zbek" for the Uzbek "oʻzbek" (U+02BB) gets `accent`, and a Hebrew word with a geresh (U+05F3) counts as two, which fail if it's typed with '. Each fails at `COPY` too.
9. **A sentence that was stored before ´ was an apostrophe lets a hedge through.** For "Il voit l´homme.", "il voit l'home l'homme" raises *l* and *homme*. If the sentence was added since, that answer is a slip.
