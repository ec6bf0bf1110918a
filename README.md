# Dictation review server

This is a server for dictation practice at a language company. A learner's app plays a sentence, and the learner types what they caught. The server lines the attempt up with the sentence, has the learner correct the parts that went wrong, and gives each word its own review date. It picks sentences that have many due words and few new ones, within a daily plan if the learner sets one.

Apps talk to it in lines of text over TCP. They keep the recordings themselves, and the server only tells them which one to play.

## A first study session
You need `stet`, `openssl` and `curl`. In this folder, build the server, make up a token for a member of staff named Eve, and start the server in the background:

    stet build
    EVE_TOKEN=$(openssl rand -hex 16)
    STAFF_TOKENS=eve:$EVE_TOKEN tmp/main --listen 127.0.0.1:7000 --data data &

On a first start, it warns that it has no data and no backup yet. Once it prints `listening on 127.0.0.1:7000`, connect from the same shell. This command signs in with Eve's token, and then sends each line that you type:

    (echo "STAFF $EVE_TOKEN"; cat) | curl -sN telnet://127.0.0.1:7000

The server says `OK`. Now add a sentence to the course `fr`, and enroll a learner. Type the lines that are marked `>`, without that mark:

    > ADD fr s1 Le vieux chat noir a déjà mangé.
    OK
    > ENROLL ann
    OK [REDACTED]

That last reply is Ann's token, and yours will be different. Press Ctrl-C to leave. Then connect as Ann, with the token that you were given:

    ANN_TOKEN=[REDACTED]
    (echo "LOGIN ann $ANN_TOKEN fr"; cat) | curl -sN telnet://127.0.0.1:7000

The server says `OK` again, and Ann can study:

    > NEXT
    NONE due=0 needs=7
    > ALLOW 7
    OK
    > NEXT
    LISTEN s1 words=7 due=0 new=7
    > ANSWER s1 le vieu noir chat a deja
    WORD 1 right le
    WORD 2 misspelled vieu
    WORD 3 swapped chat
    WORD 4 swapped noir
    WORD 5 right a
    WORD 6 accent deja
    WORD 7 missed
    GAP s1 at=2 words=3 tries=3 Le [___ ___ ___] a ___ ___.
    > FIX s1 vieux chat noir
    WORD 2 right vieux
    WORD 3 right chat
    WORD 4 right noir
    GAP s1 at=6 words=2 tries=3 Le vieux chat noir a [___ ___].
    > SHOW s1
    COPY s1 at=6 words=2 Le vieux chat noir a [déjà mangé].
    > FIX s1 déjà mangé
    WORD 6 right déjà
    WORD 7 right mangé
    DONE s1 Le vieux chat noir a déjà mangé.
    > NEXT
    NONE due=0

A learner starts out allowing three new words in a sentence, so Ann has to allow seven before she's given this one. At `LISTEN`, her app would play it. Her answer has four kinds of mistake, so she retypes the first gap from memory, and asks to be shown the second. *le* and *a* will be due for review in about two days, and the other words tomorrow.

Press Ctrl-C to leave, and stop the server with `kill %1`. The course and Ann's progress stay in the folder data/, so delete that if you want to start again.

`STAFF_TOKENS` can list several `name:token` pairs, separated by commas. The protocol is plain text, so put a TLS proxy in front of the server on any network that you don't trust.

## What you can rely on
Stet can prove that code keeps a rule for every input, where a test only tries some. These are the three main promises. [What's proved](#whats-proved) has the exact terms of each, and the other rules.

- **Leaving a word out doesn't get the correct words after it marked wrong.** This is proved so long as none of the sentence's words is typed out of order or too often. Other attempts are mostly only tested.
- **A word that's copied doesn't count as remembered.** It's proved that a word's level can't rise in the hour after the server has spelled it out.
- **No sentence brings more new words than the learner allows.** It's proved that no learner's command opens such a sentence, and that no `ALLOW` or `EDIT` leaves one waiting for its answer.

It's also proved that no learner's command can see or change another's progress. Splitting text into words, reading requests, writing replies, choosing the best sentence and surviving a crash are only tested.

The rest of this page is for reference. It gives the protocol, the rules and their known limits, and ends with a map of the code. NOTES.md lists the rules that must always hold, and some finer points.

## The protocol
A request is one line of UTF-8, of up to 2,048 bytes, which ends in LF or CR LF. A reply is any number of `WORD`, `EXTRA` or `CARD` lines, and then one line of another kind. A connection has ten seconds to begin with `STAFF token` or `LOGIN name token course`. A name, a course or an id is 1 to 64 of the characters `a-z 0-9 - _ .`

| Staff send | To |
|-|-|
| `ADD course id text` | add a sentence, of up to 50 words and 1,000 bytes. A course holds 50,000. The app finds the recording by its id |
| `EDIT course id text` | correct one's text and keep its id, even in a full course. The text follows `ADD`'s rules |
| `REMOVE course id` | remove one |
| `ENROLL name` | get a learner's token. Doing it again replaces the token and keeps their progress |

| A learner sends | To |
|-|-|
| `ALLOW n` | allow 0 to 50 new words in a sentence of this course. It starts at 3 |
| `PLAN new sentences HH:MM` | allow 0 to 1,000 new words and 1 to 1,000 sentences a day in this course, with days that start at that time in UTC. `PLAN off` drops the plan, and nobody has one at first |
| `TODAY` | get `OK new=4/5 sentences=2/20 starts=03:00 until=…`, with what's used and what's allowed. The limits and `starts=` need a plan, and `until=`, the day's end, needs a running day |
| `NEXT` | get a sentence, or the prompt of the one that's still open. If that one is unanswered and has no due word, and a sentence with a due word can be picked, it's withdrawn for that sentence |
| `ANSWER id text` | make the first attempt, of 0 to 100 words |
| `FIX id text` | retype the part in brackets. More words than it holds get `ERR long`, which uses no try |
| `SHOW id` | see that part. Three tries in a row with no word right show it too |
| `SKIP id` | put the sentence aside at any stage |
| `STATUS` | get `OK words=… due=… allowance=…`, with `next=` and the soonest review if there is one |
| `WORDS [after]` | list up to 100 lines of `CARD word level=… due=…`, and then `OK`, or `MORE` to ask again after the last word. Words that are due within an hour, or that a `GAP` in any course still hides, are left out. Those that are listed count as shown |

| The server says | Meaning |
|-|-|
| `LISTEN id words= due= new=` | Play this sentence. Once `due` is 0, there's no review left to offer |
| `NONE due= [needs=] [left=]` | No sentence suits. One with `needs` new words would, if the allowance and the day had room for them. With a plan, `left` is the new words that the day has left |
| `REST due= until=` | The day's sentences are used up |
| `WORD position mark [typed]` | The mark is `right`, `accent`, `misspelled`, `swapped` or `missed` |
| `EXTRA typed` | This stands for no word of the sentence |
| `GAP id at= words= tries= outline` | Retype the hidden part |
| `COPY id at= words= outline` | Retype the part that's shown |
| `DONE id text` | The sentence is finished |
| `ERR reason` | Nothing changed. src/rejection.stet explains each reason |

A learner's requests run one at a time, however many connections they have. One that has waited 30 seconds for the others gets `ERR busy`.

The server closes the connection after `ERR unknown`, `ERR denied`, a failed sign-in, a line that's too long, or 15 minutes of silence. When it's full or shutting down, it sends `ERR busy` and closes. It also closes after `ERR down`, which means that a change may or may not have been saved. Sign in again, and `NEXT` says where things stand.

## What counts as a word
Words are found by spaces and punctuation. Besides an apostrophe, this punctuation is inside a word, where it neither ends the word nor counts in its spelling:
- a full stop directly between two letters that each touch no other letter, as in "U.S.A." and "a.m."
- a comma or full stop directly between a digit and exactly three digits, as in "1,000"
- a middle dot (·), or an Armenian ՞ ՜ or ՛, directly between two letters, as in "col·legi".

An attempt may leave it out or put a space in its place, and "J.K." is right for "J. K." too. All other punctuation separates words.

A printer's ligature, from U+FB00 to U+FB06, counts as the plain letters that it prints, so "fin" is right for "ﬁn". Prompts still show the text as staff sent it. œ, æ and ß are letters of their own.

`ADD` and `EDIT` give `ERR bad` for a sentence that has a Chinese, Japanese, Thai, Lao, Khmer or Burmese letter and no space between any two of its words, since its words couldn't be counted. A zero-width space isn't a space.

A sentence that was stored before these rules keeps its words until it's edited, and takes the same answers.

## The schedule
Each word has a level from 0 to 8, which stands for an interval of 1, 2, 4 and so on up to 256 days, less four hours.

| In the first attempt, the word was | Its level | Its next review |
|-|-|-|
| right, due or new, and not just shown | goes up by one | after that level's interval |
| right, but not due, or shown in any course in the last hour | stays | stays, but is at least an hour away |
| misspelled, wrongly accented, swapped or hedged | goes down by one | in 20 hours |
| missed, or had to be shown later | goes to 0 | in 20 hours |

A right word is *hedged* if the word typed directly before or after it in an `ANSWER` is an `EXTRA` that differs from it only by accent, or misspells it where it has four letters or more. So "il pleu pleux pleut" takes *pleut* down a level, though its mark stays `right` and it needs no correction. If the right word is typed twice, only the neighbors of the copy that's marked count. Other extra words cost nothing.

When two words trade places, those two are wrong and the correct words between them are right, even if another is left out.

A word that no sentence now in the course has is left out of `STATUS`, `WORDS` and `NONE`'s `due=`. It keeps its level and date, which count again once staff add or edit a sentence so that one has it.

`NEXT` doesn't pick a sentence that was finished or skipped in the last hour, which is said to be *resting*. Sentences with a due word come first. Among them, each due word scores two and each new word costs one. With a plan, each due word scores two plus its *wait*, the whole 24-hour periods since its review date, and each new word costs one plus the longest wait in that sentence.

## The daily plan
Here a new learner asks for at most five new words and two sentences a day, on 1 March. The course has "Il dort." as `s1` and "Il mange bien." as `s2`.

    > PLAN 5 2 03:00
    OK
    > NEXT
    LISTEN s1 words=2 due=0 new=2
    > ANSWER s1 il dort
    WORD 1 right il
    WORD 2 right dort
    DONE s1 Il dort.
    > NEXT
    LISTEN s2 words=3 due=0 new=2
    > ANSWER s2 il mange
    WORD 1 right il
    WORD 2 right mange
    WORD 3 missed
    GAP s2 at=3 words=1 tries=3 Il mange [___].
    > FIX s2 bien
    WORD 3 right bien
    DONE s2 Il mange bien.
    > NEXT
    REST due=0 until=2027-03-02T03:00:00.000Z
    > TODAY
    OK new=4/5 sentences=2/2 starts=03:00 until=2027-03-02T03:00:00.000Z

**At `REST`, an app ends the session.** It tells the learner that they're done until `until`, in their own time zone, and that `due` words are waiting. It needn't send `NEXT` again before then, unless the plan is raised or dropped. A higher plan stays in force on later days too.

Each accepted `ANSWER` counts one sentence and its new words, plan or no plan, and nothing else counts. If no day is running, that answer begins one, which ends at the first `HH:MM` that's later, or 00:00 with no plan. Changing or dropping the plan neither moves that end nor clears the counts. A learner's devices share the plan and the counts, and each course has its own.

A sentence is picked only if its new words fit both the allowance and what the day has left. One with none always fits, until the day's sentences are used up. A `PLAN` that leaves no room for the unanswered sentence withdraws it, but one that's been answered can always be finished.

## When staff change a sentence
`EDIT` gives its text to anyone who has that sentence open and unanswered, with no notice. If that would take them over their allowance, or over the new words that their day has left, the sentence is withdrawn instead. Their `ANSWER` then gets `ERR stale`, and the app should send `NEXT`. Anyone who has answered it finishes with the text that they answered, and a sentence that's resting goes on resting. It's safe to send the same `EDIT` again.

If `ADD` reuses the id of a sentence that was removed, any different text that's open and unanswered under that id is withdrawn, at no cost, since the learner may have heard either recording. Anyone who has answered finishes with their own text.

## Known limits
**Requests**
- `ANSWER`, `FIX` and `SHOW` name only the sentence, so one that's sent again late lands on whatever is open under that id. A repeated `FIX` can use up a try at the next gap, a late `SHOW` can reveal that gap, and an old `ANSWER` can count as the next review.
- `ENROLL` doesn't say that a name was taken. Enrolling a second Ann gives her the first one's progress, and shuts the first one out.

**Words**
- Stress marks and vowel points have to be typed, so "она" for "она́" is a wrong accent.
- Numbers are graded as they're written, so "cinq" is wrong for "5". The sign ½ and a minus sign aren't graded at all.
- An elided word such as "qu'il" is one word, so typing only "il" misses all of it.
- "1ᵉʳ", the Uzbek ʻ and the Hebrew geresh (׳) can't be typed with plain keys.
- "Ph.D.", "3,5" and "e-mail" are two words each, so "PhD", "35" and "email" are wrong for them.
- A one-word sentence in Chinese, Japanese, Thai, Lao, Khmer or Burmese is refused, since it has no space. In a longer one the server trusts the spaces that staff put in, so words that they leave joined count as one against the allowance.
- Other scripts that are written without spaces, such as Javanese and Tai Tham, aren't refused, so staff must put the spaces in.

**Marks**
- An exact match is always taken for the likelier story. So "il deja ete a paris" for "Il a déjà été à Paris" credits the omitted *a*, and marks *à* missed.
- A repeated word can allow a second reading of a trade, and then the one that keeps the most words in order wins. So the words between a traded pair may not be right if the sentence repeats one of the two, or if a repeat puts more words in order than the trade does. "et chien le chat" for "Le chien et le chat" is read as a missed *le*, with *chien* out of place.

**The schedule**
- An extra guess at a word is free if it isn't next to that word, is too far off to be a misspelling, or misspells a word of under four letters, as in "la le".
- A word that two courses share may never rise in the one that's always studied second, since the first course has just shown it.

**Data from earlier builds**
- In a sentence that was stored under earlier rules, a word such as "ﬁn" doesn't count as shown when *fin* is, and "l´homme" can let a hedge through. An `EDIT` with the same text gives it today's words.
- Once a plan or an answer has been saved, a build from before plans won't start on that data without dropping the plans and the counts.

## What's proved
These conditions apply to all of the rules below:
- Splitting text into words is only tested, and it has the known limits above. A *word* here is whatever that splitting found. Fitting an attempt to the sentence's words is only tested too, where either has punctuation inside a word or the sentence was stored under earlier rules. An *attempt* here is what that fitting gave.
- Reading requests, writing replies, drawing a sentence with its blanks, and the numbers in `LISTEN`, `NONE`, `REST`, `STATUS` and `TODAY` are only tested.
- "No command" and "no other command" mean a learner's commands. All that's proved of `ENROLL` is under "Every change". That it keeps a learner's levels, allowance, plan and counts is only tested.
- The proofs trust the store to keep the data, and say nothing of a request that panics.

**Marks**
- A word is marked right or swapped only if the attempt has exactly that word.
- Every correctly typed word is marked right, however many others were left out, misspelled or added. That's proved unless the attempt has one of the sentence's words out of order or too often, as with a swap, a doubled word, or "le" for "la" in a sentence that has both.
- In any attempt at all, the correct words that end it are right, and at least as many words are right or swapped as were typed in order. Which words count as swapped is only tested, and so is the rule for two words that trade places.
- These rules are for `ANSWER`. A `FIX` is marked by the same code, but that a right one settles the part in brackets is only tested.

**Copying**
- Only `ANSWER` raises a level, and only if the learner typed that word, it was due or new, and it wasn't shown in the last hour.
- For an hour after `GAP`, `COPY`, `DONE` or `WORDS` spells a word out, or a `WORD` line marks it right or swapped, its level rises in none of the learner's courses, and it doesn't fall due in the course that showed it. That holds whatever commands any learners send in that hour, by the server's clock.
- A hidden word that `SHOW` or a failed `FIX` reveals goes to level 0.
- `WORDS` lists no word that's due within an hour, or that an open `GAP` hides in any course.

**The schedule**
- An answer schedules each word of its sentence as the table above says, from that word's own level and date, its own marks, the extra words next to it and when it was last shown. Whether two spellings are close enough to hedge is only tested.
- A word that's marked right wherever the sentence has it, and isn't hedged, is scheduled as right whatever else was typed. It goes up a level, as far as 8, if it was due or new and hadn't just been shown. If not, it keeps its level, and its review comes no sooner.
- No command changes the level or date of a word outside the learner's open sentence, and `ALLOW`, `PLAN`, `SKIP` and `WORDS` change none. `STATUS` and `TODAY` only read. `NEXT` can only put a review off until an hour from now. So can `FIX` and `SHOW`, outside the part in brackets.
- `STATUS` is worked out from exactly the learner's words that a sentence of the course has, and `WORDS` lists no others. That `NONE` and `REST` report the same due words is only tested.
- `REMOVE` changes no learner's progress or open sentence. That it removes just the sentence that was named is only tested.

**Sentences**
- `ALLOW` saves the number that was sent, and no other command changes it. It leaves no unanswered sentence open that has more new words than that, and no other command opens one. `LISTEN` only names the open sentence.
- `ANSWER` is accepted exactly when its sentence is open and unanswered, which it then no longer is, and the day has room for it.
- A `FIX` is graded exactly when its sentence is being corrected and it has no more words than the brackets hold. Any other is refused, as `long` or `stale`, and changes nothing.
- An answered sentence stays open until it's skipped, or an attempt has every word that was still to be corrected. While a sentence is open, its learner's token signs in to that course.
- `NEXT` gives `LISTEN` with `due=0`, `NONE` or `REST` only if, when it looked, no sentence with a due word fitted the allowance and the day, apart from those finished or skipped in the last hour. Looking again if things change before it acts, and giving `ERR busy` if they keep changing, are only tested. So is offering a sentence with new words when there's no review.
- `NEXT` never replaces a sentence that's being corrected or has a due word. It replaces any other only with a review, which changes no word's schedule and makes no sentence rest. The exception is an unanswered sentence that the day has no room for.

**The plan**
- `PLAN` saves the plan that was sent, and no other command changes it.
- Each accepted `ANSWER` adds one sentence and its new words to the running day, or begins a day that ends as described above. No other command changes a day's counts or its end.
- No answer takes a day past the plan's sentences. One that gives the learner a new word leaves the day within the plan's new words.
- `PLAN` withdraws the open sentence exactly when it's unanswered and has no room. No command leaves one open without room, then or later, so only a clock that's set back can take its room away.
- `NEXT` finds that it's time to `REST` exactly when the day's sentences are used up and no sentence is being corrected.

**Corrections by staff**
- An `EDIT` with a valid text is accepted exactly when the course has that id, and otherwise changes nothing. It changes only that sentence, in the course and for those who have it open and unanswered. So it changes no level, date or day's counts, and nothing that's been answered.
- Each of those learners gets the new text, unless it's over their allowance or takes away the sentence's room in their day. Then their sentence is withdrawn.
- After it, everyone who has yet to answer that sentence has the course's text, and no learner's command changes that. `ANSWER` is graded against the text that the learner has. That this survives a restart is only tested.
- Once `ADD` has put a sentence in a course, everyone who has yet to answer that id there has its text, and no learner's command opens any text but the course's. `ADD` changes nothing else but to withdraw another text that was unanswered under that id. When it's accepted, and that this survives a restart, are only tested.

**Other learners**
- No learner's command changes another's progress or settings, and no reply or rejection of it depends on them. That includes `STATUS`, `TODAY` and the sentence that `NEXT` picks. It says nothing of how long a reply takes, or of `ERR busy` and `ERR down` from a server that's overloaded or full.
- A sign-in acts only as the learner that it names, and exactly while the hash of its token is theirs. That each connection uses its own sign-in is only tested.

**Every change,** including those by staff, is proved to keep these rules, which are also checked before it's saved. A level only rises at a first attempt, for a word that's due or new and wasn't just shown. No word is removed from a learner's schedule, or has its review moved to within an hour. No record that a word was shown is removed, or set to any time but the server's clock. No answered sentence is withdrawn or made unanswered.

One rule is only checked at run time: no change adds more words than the learner allows.

The rest is only tested. That includes telling the kinds of mistake apart, counting the tries at a gap, refusing a sentence with no spaces, picking the best sentence, with or without waits, staff's sign-in, two devices at once, that one learner's connections don't crowd out another learner, and that confirmed progress survives a crash.

## The code
`stet test` runs the tests, and `stet prove` proves the claims. .ci/run has the full check that a change has to pass.

| Files in src/ | Their job |
|-|-|
| main, talk, protocol, replies, rejection | They start the server, handle a connection, and read and write its lines. |
| access, staff | They sign learners in, and carry out staff's commands. |
| attempts, spacing, old_sentences | They fit what a learner typed to the words of their sentence. |
| commands | Every change that a learner makes goes through `run`, whose claims cover them all. |
| study/, progress, picking | They carry out a learner's commands, and pick the next sentence. |
| alignment, trades, likeness, hedging | They mark an attempt, and find the words that it hedged. |
| state, names, sentences, cards, corrections, plans | They define what's stored, and the rules for it. |
| specs, copying, privacy, alignment_lemmas | They hold only proofs, and the terms that claims share. |

A module's tests are in the .tests file beside it. src/scenes/ has a file for each subject, whose tests run the whole server on a simulated network, disk and clock. The scripts in test/ run the built server at its largest sizes.

## Speed and memory
`NEXT` reads the whole course to pick a sentence, or to look for a review that could replace the open one when some word is due. A full course of the longest sentences takes it 80 to 200 ms, depending on the machine, and 500 MB of memory to hold, with the index of its words. `STATUS` looks each of the learner's words up in that index, which takes 35 ms for 50,000. `REST` doesn't read the course.

`ADD` and `EDIT` find a sentence's listeners by an index, so other open sentences don't slow them. `EDIT` saves all of its copies as one change, which other changes wait for. With 30,000 learners listening to the longest sentence, that takes about a second and 500 MB more memory.
