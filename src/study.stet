// What a learner can do. Nothing here waits, and a command that's rejected is rolled back.
import ./access { Student }
import ./alignment { Verdict }
import ./cards { Recall }
import ./exercises { Exercise }
import ./names { SentenceId }
import ./picking
import ./rejection { Rejection }
import ./replies { Feedback, Prompt }
import ./sentences { Sentence }
import ./state { Allowance, Hearing, Preferences, State }

// A sentence that's waiting for its answer is withdrawn if it no longer fits.
pub fn set_allowance(edit state: State, student: Student, allowance: Allowance) {
  key = (student.name, student.course)
  state.preferences.put(key, Preferences { allowance })
  if state.exercises.get(key) is some(exercise) and not fits(state, student, exercise.sentence) {
    state.exercises.remove(key)
  }
}

// Repeats the open exercise's prompt, or else begins the proposed sentence. Returns none if the
// proposal is out of date.
pub fn next(edit state: State, student: Student, proposed: SentenceId?, now: Moment) -> Prompt? {
  key = (student.name, student.course)
  if state.exercises.get(key) is some(exercise) { return prompt(state, student, exercise, now) }

  id = try proposed
  sentence = try state.sentences.get((student.course, id))
  if not fits(state, student, sentence) { return none }
  if picking.was_just_heard(state, student, id, now) { return none }
  exercise = Exercise(id, sentence)
  state.exercises.put(key, exercise)
  prompt(state, student, exercise, now)
}

// Grades the first attempt at a sentence, and reschedules each of its words.
pub fn answer(
  edit state: State,
  student: Student,
  id: SentenceId,
  typed: [Text],
  now: Moment,
) -> Feedback {
  sentence = open_exercise(state, student, id).sentence
  expected = sentence.keys()
  verdicts = alignment.align(expected, typed)
  for word in sentence.vocabulary {
    key = (student.name, student.course, word)
    state.cards.put(key, cards.review(state.cards.get(key), recall(word, expected, verdicts), now))
  }

  close_exercise(edit state, student, id, now)
  Feedback { verdicts, typed, prompt: :done(id, sentence.text) }
}

// A word that comes twice in a sentence is judged by its worse showing.
fn recall(word: Str, expected: [Text], verdicts: [Verdict]) -> Recall {
  require verdicts.size == expected.size
  claim (result is :remembered)
    == every i, key in expected { key != word or verdicts[i].mark is :right }

  var worst = Recall.remembered
  for i, key in expected {
    if key != word { continue }
    match verdicts[i].mark {
      :right => {}
      :accent | :misspelled | :swapped => worst = :slipped
      :missed => return :forgotten
    }
  }

  worst
}

// Puts the sentence aside without showing it, so no word's schedule changes.
pub fn skip(edit state: State, student: Student, id: SentenceId, now: Moment) {
  _ = open_exercise(state, student, id)
  close_exercise(edit state, student, id, now)
}

fn close_exercise(edit state: State, student: Student, id: SentenceId, now: Moment) {
  state.exercises.remove((student.name, student.course))
  state.hearings.put((student.name, student.course, id), Hearing { at: now })
}

// Commands name their sentence, so that one from a second device can't land on the wrong one.
fn open_exercise(state: State, student: Student, id: SentenceId) -> Exercise {
  exercise = state.exercises.get((student.name, student.course)) else fail Rejection.stale
  if exercise.id != id { fail Rejection.stale }
  exercise
}

fn fits(state: State, student: Student, sentence: Sentence) -> Bool {
  count_new(state, student, sentence) <= state.allowance(student.name, student.course)
}

fn count_new(state: State, student: Student, sentence: Sentence) -> Size {
  sentence.vocabulary.count(word => not state.cards.has((student.name, student.course, word)))
}

fn count_due(state: State, student: Student, sentence: Sentence, now: Moment) -> Size {
  sentence.vocabulary.count(word => {
    state.cards.get((student.name, student.course, word)) is some(card) and card.is_due(now)
  })
}

fn prompt(state: State, student: Student, exercise: Exercise, now: Moment) -> Prompt {
  sentence = exercise.sentence
  due = count_due(state, student, sentence, now)
  :listen(exercise.id, sentence.words.size, due, count_new(state, student, sentence))
}
