// What a learner can do. Nothing here waits, and a command that's rejected is rolled back.
import ./access { Student }
import ./alignment { Verdict }
import ./cards { Recall }
import ./corrections { Correction, Part }
import ./names { Name, SentenceId }
import ./picking
import ./plans { Plan }
import ./rejection { Rejection }
import ./replies { Feedback, Prompt }
import ./sentences { Sentence }
import ./specs {
  can_earn, finishes, has_due_word, has_room, is_among, is_being_corrected, is_day_spent,
  is_put_off, level, names_open_sentence, no_level_rises, no_review_comes_near, open_sentence_fits,
  open_sentence_has_room, rise_is_earned, running_day, was_just_shown,
}
import ./state { Allowance, CardKey, Exercise, Hearing, HearingKey, Preferences, State }

// The day has one more sentence and that sentence's new words. If none was running, it's a new one.
pub spec fn counts_answer(before: State, after: State, student: Student, now: Moment) -> Bool {
  (name, course) = (student.name, student.course)
  open = before.exercises.row((name, course)) else return false
  day = after.days.row((name, course)) else return false
  new = specs.count_new(before, name, course, open.sentence)
  if running_day(before, student, now) is some(was) {
    return day.until == was.until
      and day.sentences == was.sentences + 1
      and day.new_words == was.new_words + new
  }

  starts = before.plans.row((name, course))?.starts else 0
  day.sentences == 1
    and day.new_words == new
    and (not plans.is_in_calendar(now) or plans.is_first_after(starts, now, day.until))
}

// How many words are in brackets, if this sentence is being corrected.
pub spec fn words_in_brackets(state: State, student: Student, id: SentenceId) -> Int? {
  open = try state.exercises.row((student.name, student.course))
  part = try open.correction?.part()
  if open.id == id { part.end - part.first } else { none }
}

spec fn was_hedged(word: Text, expected: [Text], verdicts: [Verdict], typed: [Text]) -> Bool {
  opaque
  any i, verdict in verdicts {
    expected.get(i) == word and alignment.hedges(verdicts, typed, word, verdict)
  }
}

spec fn worst_recall(
  word: Text,
  expected: [Text],
  verdicts: [Verdict],
  typed: [Text],
  was_shown: Bool,
) -> Recall {
  if any i, verdict in verdicts { expected.get(i) == word and verdict.mark is :missed } {
    return :forgotten
  }

  if any i, verdict in verdicts { expected.get(i) == word and verdict.mark is not :right } {
    return :slipped
  }

  if was_hedged(word, expected, verdicts, typed) { return :slipped }
  if was_shown { :copied } else { :remembered }
}

// Each word of the sentence is scheduled by its own card, its own marks and the extra words next to
// it, and no other card changes.
pub spec fn is_graded(
  before: State,
  after: State,
  student: Student,
  sentence: Sentence,
  verdicts: [Verdict],
  typed: [Text],
  now: Moment,
) -> Bool {
  expected = sentence.words.map(word => word.key)
  every key: CardKey {
    if is_among(key, student, sentence.vocabulary) {
      recall = worst_recall(key.2, expected, verdicts, typed, was_just_shown(before, key, now))
      after.cards.row(key) is some(card)
        and cards.follows_schedule(before.cards.row(key), recall, now, card)
    } else {
      after.cards.row(key) == before.cards.row(key)
    }
  }
}

// The word goes up a level if it can earn one, and otherwise keeps its level. Its review comes no
// sooner.
spec fn is_credited(before: State, after: State, key: CardKey, now: Moment) -> Bool {
  after.cards.row(key) is some(card)
    and card.level == min(level(before, key) + Int(can_earn(before, key, now)), 8)
    and card.due >= (before.cards.row(key)?.due else now)
}

// A word that was typed as often as the sentence has it is credited, unless it was hedged.
spec fn credits_correct_words(
  before: State,
  after: State,
  student: Student,
  sentence: Sentence,
  verdicts: [Verdict],
  typed: [Text],
  now: Moment,
) -> Bool {
  expected = sentence.words.map(word => word.key)
  every word in sentence.vocabulary {
    if typed.count_of(word) >= expected.count_of(word)
        and not was_hedged(word, expected, verdicts, typed) {
      is_credited(before, after, (student.name, student.course, word), now)
    }
  }
}

// Wherever the sentence has this word, it's right and has no extra word next to it.
spec fn is_right_and_alone(
  word: Text,
  sentence: Sentence,
  verdicts: [Verdict],
  typed: [Text],
) -> Bool {
  every i, verdict in verdicts {
    if sentence.words.get(i)?.key == word {
      verdict.mark is :right
        and every j in 0..typed.size { not alignment.is_extra_beside(verdicts, verdict, j) }
    }
  }
}

spec fn none_is_due_within_an_hour(
  state: State,
  student: Student,
  words: [Text],
  now: Moment,
) -> Bool {
  every word in words {
    state.cards.row((student.name, student.course, word)) is some(card) and card.due >= now + 1h
  }
}

spec fn keys_in(sentence: Sentence, part: Part) -> [Text] {
  end = min(part.end, sentence.words.size)
  sentence.words[min(part.first, end)..end].map(word => word.key)
}

// While a sentence is corrected, a word outside the current part is put off at most.
spec fn spares_other_words(before: State, after: State, student: Student, now: Moment) -> Bool {
  every key: CardKey {
    after.cards.row(key) == before.cards.row(key)
      or is_put_off(before, after, key, now)
      or (before.exercises.row((student.name, student.course)) is some(open)
        and open.correction?.part() is some(part)
        and is_among(key, student, keys_in(open.sentence, part)))
  }
}

// A word that was blank, and is now there to be copied, is at level 0.
spec fn forgets_revealed_words(before: State, after: State, student: Student) -> Bool {
  own = (student.name, student.course)
  was = before.exercises.row(own)?.correction else return true
  open = after.exercises.row(own) else return true
  correction = open.correction else return true
  every i, word in open.sentence.words {
    if was.slots.get(i) == some(:hidden) and correction.slots.get(i) == some(:shown) {
      level(after, (student.name, student.course, word.key)) == 0
    }
  }
}

// This is what makes an app end the session.
spec fn offers_no_review(prompt: Prompt) -> Bool {
  prompt is :listen(_, _, 0, _) | :nothing(_, _, _) | :rest(_, _)
}

// A sentence that's waiting for its answer is withdrawn if it no longer fits.
pub fn set_allowance(edit state: State, student: Student, allowance: Allowance) {
  claim open_sentence_fits(state, student)

  key = (student.name, student.course)
  state.preferences.put(key, Preferences { allowance })
  if state.exercises.get(key) is some(exercise)
      and exercise.correction is none
      and not fits(state, student, exercise.sentence) {
    state.exercises.remove(key)
  }
}

// A sentence that's waiting for its answer is withdrawn if the day now has no room for it.
pub fn set_plan(edit state: State, student: Student, plan: Plan?, now: Moment) {
  claim identical(state, State { ..old state, plans: state.plans, exercises: state.exercises })

  spec own = (student.name, student.course)
  claim if open_sentence_has_room(State { ..old state, plans: state.plans }, student, now) {
    identical(state.exercises, (old state).exercises)
  } else {
    state.exercises.row(own) is none
  }

  key = (student.name, student.course)
  if plan is some(limits) { state.plans.put(key, limits) } else { state.plans.remove(key) }
  if state.exercises.get(key) is some(exercise) and not can_go_on(state, student, exercise, now) {
    state.exercises.remove(key)
  }
}

// A prompt that spells out no word, so nothing has to be noted before it's sent.
pub type WordlessPrompt = Prompt where it is :listen(_, _, _, _) | :nothing(_, _, _) | :rest(_, _)

// What NEXT should do, going by a snapshot of the state.
pub type Proposal =
  | reply(WordlessPrompt)  // There's no review to offer, and nothing has to change.
  | resume                 // The open exercise comes before any review.
  | review(SentenceId)
  | introduce(SentenceId)  // There's no review to offer, and no exercise is open.

pub fn propose(state: State, student: Student, now: Moment) -> Proposal {
  claim if result is :reply(_) | :introduce(_) { not picking.has_review(state, student, now) }
  claim if result is :review(id) { picking.is_review(state, student, id, now) }
  claim if result is :reply(prompt) { names_open_sentence(state, student, prompt) }

  // A sentence that's being corrected comes first. Otherwise it's REST exactly if the day is spent.
  claim if state.exercises.row((student.name, student.course))?.correction is not none {
    result is :resume
  } else {
    (result is :reply(:rest(_, _))) == is_day_spent(state, student, now)
  }

  if state.exercises.get((student.name, student.course)) is some(exercise)
      and can_go_on(state, student, exercise, now) {
    if holds_its_place(state, student, exercise, now) { return :resume }
    if picking.pick_review(state, student, now) is some(id) { return :review(id) }
    return :reply(listen_prompt(state, student, exercise, now))
  }

  match picking.pick(state, student, now) {
    :review(id) => :review(id)
    :introduction(id) => :introduce(id)
    :nothing(due, allowance_needed, left) => :reply(:nothing(due, allowance_needed, left))
    :rest(due, until) => :reply(:rest(due, until))
  }
}

// Repeats the open exercise's prompt, or begins the proposed sentence, which withdraws any that's
// open. Returns none if the proposal is out of date.
pub fn next(edit state: State, student: Student, proposal: Proposal, now: Moment) -> Prompt? {
  claim if open_sentence_fits(old state, student) { open_sentence_fits(state, student) }
  claim no_level_rises(old state, state)
  claim every key: CardKey {
    state.cards.row(key) == (old state).cards.row(key) or is_put_off(old state, state, key, now)
  }

  // Only a proposal that found no review can end in a reply that offers none.
  claim if proposal is :resume | :review(_) and result is some(prompt) {
    not offers_no_review(prompt)
  }

  // A review that can still be picked gets an answer.
  claim if proposal is :review(id) and picking.is_review(old state, student, id, now) {
    result is not none
  }

  // An answered sentence stays open while it has a part to correct.
  spec key = (student.name, student.course)
  spec before = (old state).exercises.row(key)
  claim if before?.correction is some(correction) and correction.part() is not none {
    identical(state.exercises.row(key), before)
  }

  // An unanswered one that the day has room for only gives way to a review, if it has no due word.
  // Giving way leaves no trace.
  claim if before is some(open) and open.correction is none {
    identical(state, State { ..old state, exercises: state.exercises })
      and (identical(state.exercises.row(key), before)
        or not open_sentence_has_room(old state, student, now)
        or (not has_due_word(old state, student, open.sentence, now)
          and result is some(:listen(_, _, due, _))
          and due > 0))
  }

  if proposal is :reply(prompt) { return prompt }
  if state.exercises.get((student.name, student.course)) is some(exercise)
      and can_go_on(state, student, exercise, now)
      and (proposal is :introduce(_) or holds_its_place(state, student, exercise, now)) {
    return carry_on(edit state, student, exercise, now)
  }

  :review(id) | :introduce(id) = proposal else return none
  sentence = try state.sentences.get((student.course, id))
  if not (fits(state, student, sentence) and fits_day(state, student, sentence, now)) {
    return none
  }

  if picking.was_just_heard(state, student, id, now) { return none }
  if proposal is :review(_) and state.count_due(student.name, student.course, sentence, now) == 0 {
    return none
  }

  carry_on(edit state, student, Exercise { id, sentence }, now)
}

// An unanswered exercise needs room in the day. PLAN and EDIT withdraw one whose room they take, so
// other commands only meet that if the clock is set back into a day that had ended.
fn can_go_on(state: State, student: Student, exercise: Exercise, now: Moment) -> Bool {
  exercise.correction is not none or fits_day(state, student, exercise.sentence, now)
}

// An open exercise gives way to a review, unless it's been answered or is a review itself.
fn holds_its_place(state: State, student: Student, exercise: Exercise, now: Moment) -> Bool {
  exercise.correction is not none
    or state.count_due(student.name, student.course, exercise.sentence, now) > 0
}

// Grades the first attempt at a sentence, counts it on the day, and reschedules each of its words.
pub fn answer(
  edit state: State,
  student: Student,
  id: SentenceId,
  typed: [Text],
  now: Moment,
) -> Feedback {
  claim every key: CardKey { rise_is_earned(old state, state, key, student, typed, now) }
  claim if succeeds and (old state).exercises.row((student.name, student.course)) is some(open) {
    is_being_corrected(state, student, open) or finishes(open, typed)
  }

  // The schedule that's saved follows from the marks that the learner is sent.
  claim if succeeds {
    (old state).exercises.row((student.name, student.course)) is some(open)
      and is_graded(old state, state, student, open.sentence, result.verdicts, typed, now)
  }

  // No omission costs another word anything, in the marks or in the schedule.
  claim if succeeds and (old state).exercises.row((student.name, student.course)) is some(open) {
    expected = open.sentence.words.map(word => word.key)
    if alignment.is_in_order(expected, typed) {
      alignment.marks_all_right(result.verdicts, expected, typed)
        and credits_correct_words(
          old state,
          state,
          student,
          open.sentence,
          result.verdicts,
          typed,
          now,
        )
    }
  }

  // An extra word costs nothing to a right word that it isn't next to.
  claim if succeeds and (old state).exercises.row((student.name, student.course)) is some(open) {
    every word in open.sentence.vocabulary {
      if is_right_and_alone(word, open.sentence, result.verdicts, typed) {
        is_credited(old state, state, (student.name, student.course, word), now)
      }
    }
  }

  exercise = open_exercise(state, student, id)
  if exercise.correction is not none { fail Rejection.stale }
  if not fits_day(state, student, exercise.sentence, now) { fail Rejection.stale }
  count_answer(edit state, student, exercise.sentence, now)
  verdicts = grade(edit state, student, exercise.sentence, typed, now)
  prove every i, word in exercise.sentence.words {
    verdicts[i].mark is not :right or typed.has(word.key)
  }

  state.record_sightings(student.name, alignment.confirmed_words(verdicts, typed), now)
  answered = Exercise { ..exercise, correction: Correction(verdicts) }
  Feedback { first: 0, verdicts, typed, prompt: carry_on(edit state, student, answered, now) }
}

// This comes before grading, after which none of the sentence's words is new.
fn count_answer(edit state: State, student: Student, sentence: Sentence, now: Moment) {
  today = state.today(student.name, student.course, now)
  day = today.after_answer(state.count_new(student.name, student.course, sentence), now)
  state.days.put((student.name, student.course), day)
}

fn grade(
  edit state: State,
  student: Student,
  sentence: Sentence,
  typed: [Text],
  now: Moment,
) -> List<Verdict> {
  claim every key: CardKey { rise_is_earned(old state, state, key, student, typed, now) }
  claim no_review_comes_near(old state, state, now)
  claim is_graded(old state, state, student, sentence, result, typed, now)
  claim identical(result, alignment.align(sentence.keys(), typed))
  claim if alignment.is_in_order(sentence.words.map(word => word.key), typed) {
    credits_correct_words(old state, state, student, sentence, result, typed, now)
  }

  expected = sentence.keys()
  verdicts = alignment.align(expected, typed)
  prove every word in sentence.vocabulary {
    if alignment.is_in_order(expected, typed) and typed.count_of(word) >= expected.count_of(word) {
      every i, verdict in verdicts { expected[i] != word or verdict.mark is :right }
    }
  } by {
    alignment.all_places_are_right(verdicts, expected, typed, word)
  }

  graded = sentence.vocabulary.map(word => {
    was_shown = state.was_just_shown(student.name, word, now)
    card = state.cards.get((student.name, student.course, word))
    cards.review(card, recall(word, expected, verdicts, typed, was_shown), now)
  })

  for i, word in sentence.vocabulary {
    state.cards.put((student.name, student.course, word), graded[i])
  }

  verdicts
}

// A word that comes twice in a sentence is judged by its worse showing.
fn recall(
  word: Text,
  expected: [Text],
  verdicts: [Verdict],
  typed: [Text],
  was_shown: Bool,
) -> Recall {
  require verdicts.size == expected.size
  claim result == worst_recall(word, expected, verdicts, typed, was_shown)
  claim (result is :remembered | :copied)
    == ((every i, key in expected { key != word or verdicts[i].mark is :right })
      and not was_hedged(word, expected, verdicts, typed))

  var worst: Recall = if was_shown { :copied } else { :remembered }
  for i, key in expected {
    if key != word { continue }
    match verdicts[i].mark {
      :right => if alignment.is_hedged(verdicts, typed, word, verdicts[i]) { worst = :slipped }
      :accent | :misspelled | :swapped => worst = :slipped
      :missed => return :forgotten
    }
  }

  worst
}

// Grades a try at the current part. Getting it right earns nothing, whether or not it was shown.
pub fn fix(
  edit state: State,
  student: Student,
  id: SentenceId,
  typed: [Text],
  now: Moment,
) -> Feedback {
  claim no_level_rises(old state, state) and spares_other_words(old state, state, student, now)
  claim if succeeds { forgets_revealed_words(old state, state, student) }
  claim if succeeds and (old state).exercises.row((student.name, student.course)) is some(open) {
    is_being_corrected(state, student, open) or finishes(open, typed)
  }

  (sentence, before, part) = open_correction(state, student, id)
  if typed.size > part.end - part.first { fail Rejection.long }
  verdicts = alignment.align(sentence.keys()[part.first..part.end], typed)
  var correction = before
  correction.record_try(part, verdicts)
  if correction.tries_left() == 0 {
    correction.show(part)
    forget(edit state, student, sentence, part, now)
  }

  state.record_sightings(student.name, alignment.confirmed_words(verdicts, typed), now)
  prompt = carry_on(edit state, student, Exercise { id, sentence, correction }, now)
  Feedback { first: part.first, verdicts, typed, prompt }
}

pub fn show(edit state: State, student: Student, id: SentenceId, now: Moment) -> Prompt {
  claim no_level_rises(old state, state) and spares_other_words(old state, state, student, now)
  claim if succeeds { forgets_revealed_words(old state, state, student) }
  claim if (old state).exercises.row((student.name, student.course)) is some(open)
      and open.correction is not none {
    is_being_corrected(state, student, open)
  }

  (sentence, before, part) = open_correction(state, student, id)
  var correction = before
  correction.show(part)
  forget(edit state, student, sentence, part, now)
  carry_on(edit state, student, Exercise { id, sentence, correction }, now)
}

// A word that has to be shown is forgotten, even if the first attempt only slipped.
fn forget(edit state: State, student: Student, sentence: Sentence, part: Part, now: Moment) {
  claim no_level_rises(old state, state) and no_review_comes_near(old state, state, now)
  claim every key: CardKey {
    if is_among(key, student, keys_in(sentence, part)) {
      state.cards.row(key) is some(card) and card.level == 0 and card.due == now + 20h
    } else {
      state.cards.row(key) == (old state).cards.row(key)
    }
  }

  for word in sentence.words[part.first..part.end] {
    key = (student.name, student.course, word.key)
    state.cards.put(key, cards.review(state.cards.get(key), :forgotten, now))
  }
}

// Puts the sentence aside without showing any more of it, so no word's schedule changes.
pub fn skip(edit state: State, student: Student, id: SentenceId, now: Moment) {
  _ = open_exercise(state, student, id)
  close_exercise(edit state, student, id, now)
}

fn close_exercise(edit state: State, student: Student, id: SentenceId, now: Moment) {
  state.exercises.remove((student.name, student.course))
  state.hearings.put((student.name, student.course, id), Hearing { at: now })
}

// Commands name their sentence, so that one from a second device can't land on the wrong one.
fn open_exercise(state: State, student: Student, id: SentenceId) -> Exercise {
  exercise = state.exercises.get((student.name, student.course)) else fail Rejection.stale
  if exercise.id != id { fail Rejection.stale }
  exercise
}

fn open_correction(state: State, student: Student, id: SentenceId) -> (Sentence, Correction, Part) {
  exercise = open_exercise(state, student, id)
  correction = exercise.correction else fail Rejection.stale
  part = correction.part() else panic("an exercise is closed once every word is settled")
  (exercise.sentence, correction, part)
}

fn fits(state: State, student: Student, sentence: Sentence) -> Bool {
  state.count_new(student.name, student.course, sentence)
    <= state.allowance(student.name, student.course)
}

fn fits_day(state: State, student: Student, sentence: Sentence, now: Moment) -> Bool {
  claim result == has_room(state, student, sentence, now)

  state.today(student.name, student.course, now)
    .has_room_for(state.count_new(student.name, student.course, sentence))
}

fn listen_prompt(state: State, student: Student, exercise: Exercise, now: Moment) -> Prompt {
  sentence = exercise.sentence
  due = state.count_due(student.name, student.course, sentence, now)
  :listen(
    exercise.id,
    sentence.words.size,
    due,
    state.count_new(student.name, student.course, sentence),
  )
}

// Saves the exercise, or closes it if nothing is left to correct, and says what comes next. Every
// prompt that spells out words of a sentence comes from here.
fn carry_on(edit state: State, student: Student, exercise: Exercise, now: Moment) -> Prompt {
  claim no_level_rises(old state, state)

  spec own = (student.name, student.course)
  claim state.exercises.differs_only_at((old state).exercises, own)
  claim if exercise.correction is not none and finishes(exercise, []) {
    state.exercises.row(own) is none
  } else {
    identical(state.exercises.row(own), some(exercise))
  }

  claim if result is not :listen(_, _, _, _) {
    none_is_due_within_an_hour(state, student, exercise.sentence.vocabulary, now)
  }

  claim if exercise.correction is some(correction) {
    identical(result, correction_prompt(exercise.id, exercise.sentence, correction))
  } else {
    identical(result, listen_prompt(old state, student, exercise, now))
  }

  claim every key: CardKey {
    if exercise.correction is not none and is_among(key, student, exercise.sentence.vocabulary) {
      is_put_off(old state, state, key, now)
    } else {
      state.cards.row(key) == (old state).cards.row(key)
    }
  }

  claim every key: (Name, Text) {
    if key.0 == student.name and exercise.shows(key.1) {
      state.sightings.row(key)?.at == now
    } else {
      state.sightings.row(key) == (old state).sightings.row(key)
    }
  }

  claim every key: HearingKey {
    if result is :done(_, _) and key == (student.name, student.course, exercise.id) {
      state.hearings.row(key)?.at == now
    } else {
      state.hearings.row(key) == (old state).hearings.row(key)
    }
  }

  state.exercises.put((student.name, student.course), exercise)
  correction = exercise.correction else return listen_prompt(state, student, exercise, now)
  put_off_reviews(edit state, student, exercise.sentence.vocabulary, now)
  state.record_sightings(student.name, exercise.visible_words(), now)
  if correction.part() is none { close_exercise(edit state, student, exercise.id, now) }
  correction_prompt(exercise.id, exercise.sentence, correction)
}

fn correction_prompt(id: SentenceId, sentence: Sentence, correction: Correction) -> Prompt {
  part = correction.part() else return :done(id, sentence.text)
  outline = correction.outline(sentence, part)
  if correction.is_shown(part) { return :shown(id, part, outline) }
  :gap(id, part, correction.tries_left(), outline)
}

fn put_off_reviews(edit state: State, student: Student, shown: [Text], now: Moment) {
  claim no_level_rises(old state, state) and no_review_comes_near(old state, state, now)
  claim none_is_due_within_an_hour(state, student, shown, now)
  claim every key: CardKey {
    if is_among(key, student, shown) {
      is_put_off(old state, state, key, now)
    } else {
      state.cards.row(key) == (old state).cards.row(key)
    }
  }

  for word in shown {
    key = (student.name, student.course, word)
    card = state.cards.get(key) else panic("the first attempt gave each word a card")
    if not card.may_be_shown(now) { state.cards.put(key, card.after_showing(now)) }
  }
}
