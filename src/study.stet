// What a learner can do. Nothing here waits, and a command that's rejected is rolled back.
import ./access { Student }
import ./alignment { Verdict }
import ./cards { Recall }
import ./corrections { Correction, Part }
import ./names { SentenceId }
import ./picking
import ./rejection { Rejection }
import ./replies { Feedback, Prompt }
import ./sentences { Sentence }
import ./state { Allowance, Exercise, Hearing, Preferences, State }

// A sentence that's waiting for its answer is withdrawn if it no longer fits.
pub fn set_allowance(edit state: State, student: Student, allowance: Allowance) {
  key = (student.name, student.course)
  state.preferences.put(key, Preferences { allowance })
  if state.exercises.get(key) is some(exercise) and not fits(state, student, exercise.sentence) {
    state.exercises.remove(key)
  }
}

// Repeats the open exercise's prompt, or else begins the proposed sentence. Returns none if the
// proposal is out of date.
pub fn next(edit state: State, student: Student, proposed: SentenceId?, now: Moment) -> Prompt? {
  if state.exercises.get((student.name, student.course)) is some(exercise) {
    return carry_on(edit state, student, exercise, now)
  }

  id = try proposed
  sentence = try state.sentences.get((student.course, id))
  if not fits(state, student, sentence) { return none }
  if picking.was_just_heard(state, student, id, now) { return none }
  carry_on(edit state, student, Exercise { id, sentence }, now)
}

// Grades the first attempt at a sentence, and reschedules each of its words.
pub fn answer(
  edit state: State,
  student: Student,
  id: SentenceId,
  typed: [Text],
  now: Moment,
) -> Feedback {
  exercise = open_exercise(state, student, id)
  if exercise.correction is not none { fail Rejection.stale }
  expected = exercise.sentence.keys()
  verdicts = alignment.align(expected, typed)
  for word in exercise.sentence.vocabulary {
    key = (student.name, student.course, word)
    state.cards.put(key, cards.review(state.cards.get(key), recall(word, expected, verdicts), now))
  }

  answered = Exercise { ..exercise, correction: Correction(verdicts) }
  Feedback { first: 0, verdicts, typed, prompt: carry_on(edit state, student, answered, now) }
}

// A word that comes twice in a sentence is judged by its worse showing.
fn recall(word: Str, expected: [Text], verdicts: [Verdict]) -> Recall {
  require verdicts.size == expected.size
  claim (result is :remembered)
    == every i, key in expected { key != word or verdicts[i].mark is :right }

  var worst = Recall.remembered
  for i, key in expected {
    if key != word { continue }
    match verdicts[i].mark {
      :right => {}
      :accent | :misspelled | :swapped => worst = :slipped
      :missed => return :forgotten
    }
  }

  worst
}

// Grades a try at the current part. Getting it right earns nothing, whether or not it was shown.
pub fn fix(
  edit state: State,
  student: Student,
  id: SentenceId,
  typed: [Text],
  now: Moment,
) -> Feedback {
  (sentence, before, part) = open_correction(state, student, id)
  verdicts = alignment.align(sentence.keys()[part.first..part.end], typed)
  var correction = before
  correction.record_try(part, verdicts)
  if correction.tries_left() == 0 {
    give_away(edit state, student, sentence, edit correction, part, now)
  }

  prompt = carry_on(edit state, student, Exercise { id, sentence, correction }, now)
  Feedback { first: part.first, verdicts, typed, prompt }
}

pub fn show(edit state: State, student: Student, id: SentenceId, now: Moment) -> Prompt {
  (sentence, before, part) = open_correction(state, student, id)
  var correction = before
  give_away(edit state, student, sentence, edit correction, part, now)
  carry_on(edit state, student, Exercise { id, sentence, correction }, now)
}

// A word that has to be shown is forgotten, even if the first attempt only slipped.
fn give_away(
  edit state: State,
  student: Student,
  sentence: Sentence,
  edit correction: Correction,
  part: Part,
  now: Moment,
) {
  correction.show(part)
  for word in sentence.words[part.first..part.end] {
    key = (student.name, student.course, word.key)
    state.cards.put(key, cards.review(state.cards.get(key), :forgotten, now))
  }
}

// Puts the sentence aside without showing any more of it, so no word's schedule changes.
pub fn skip(edit state: State, student: Student, id: SentenceId, now: Moment) {
  _ = open_exercise(state, student, id)
  close_exercise(edit state, student, id, now)
}

fn close_exercise(edit state: State, student: Student, id: SentenceId, now: Moment) {
  state.exercises.remove((student.name, student.course))
  state.hearings.put((student.name, student.course, id), Hearing { at: now })
}

// Commands name their sentence, so that one from a second device can't land on the wrong one.
fn open_exercise(state: State, student: Student, id: SentenceId) -> Exercise {
  exercise = state.exercises.get((student.name, student.course)) else fail Rejection.stale
  if exercise.id != id { fail Rejection.stale }
  exercise
}

fn open_correction(state: State, student: Student, id: SentenceId) -> (Sentence, Correction, Part) {
  exercise = open_exercise(state, student, id)
  correction = exercise.correction else fail Rejection.stale
  part = correction.part() else panic("an exercise is closed once every word is settled")
  (exercise.sentence, correction, part)
}

fn fits(state: State, student: Student, sentence: Sentence) -> Bool {
  count_new(state, student, sentence) <= state.allowance(student.name, student.course)
}

fn count_new(state: State, student: Student, sentence: Sentence) -> Size {
  sentence.vocabulary.count(word => not state.cards.has((student.name, student.course, word)))
}

fn count_due(state: State, student: Student, sentence: Sentence, now: Moment) -> Size {
  sentence.vocabulary.count(word => {
    state.cards.get((student.name, student.course, word)) is some(card) and card.is_due(now)
  })
}

// Saves the exercise, or closes it if nothing is left to correct, and says what comes next. Every
// prompt that spells out words of a sentence comes from here.
fn carry_on(edit state: State, student: Student, exercise: Exercise, now: Moment) -> Prompt {
  (id, sentence) = (exercise.id, exercise.sentence)
  state.exercises.put((student.name, student.course), exercise)
  correction = exercise.correction else {
    due = count_due(state, student, sentence, now)
    return :listen(id, sentence.words.size, due, count_new(state, student, sentence))
  }

  put_off_reviews(edit state, student, sentence.vocabulary, now)
  part = correction.part() else {
    close_exercise(edit state, student, id, now)
    return :done(id, sentence.text)
  }

  outline = correction.outline(sentence, part)
  if correction.is_shown(part) { return :shown(id, part, outline) }
  :gap(id, part, correction.tries_left(), outline)
}

fn put_off_reviews(edit state: State, student: Student, shown: [Text], now: Moment) {
  for word in shown {
    key = (student.name, student.course, word)
    card = state.cards.get(key) else panic("the first attempt gave each word a card")
    if not card.may_be_shown(now) { state.cards.put(key, card.after_showing(now)) }
  }
}
