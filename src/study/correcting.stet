// FIX and SHOW, which work through the parts that a first attempt got wrong.
import ../access { Student }
import ../alignment
import ../cards
import ../corrections { Correction, Part }
import ../names { SentenceId }
import ../rejection { Rejection }
import ../replies { Feedback, Prompt }
import ../sentences { Sentence }
import ../specs {
  finishes, is_among, is_being_corrected, is_put_off, level, no_level_rises, no_review_comes_near,
}
import ../state { CardKey, Exercise, State }
import ./exercises { carry_on, open_exercise }

// Grades a try at the current part. Getting it right earns nothing, whether or not it was shown.
pub fn fix(
  edit state: State,
  student: Student,
  id: SentenceId,
  typed: [Text],
  now: Moment,
) -> Feedback {
  claim no_level_rises(old state, state) and spares_other_words(old state, state, student, now)
  claim if succeeds { forgets_revealed_words(old state, state, student) }
  claim if succeeds and (old state).exercises.row((student.name, student.course)) is some(open) {
    is_being_corrected(state, student, open) or finishes(open, typed)
  }

  (sentence, before, part) = open_correction(state, student, id)
  if typed.size > part.end - part.first { fail Rejection.long }
  verdicts = alignment.align(sentence.keys()[part.first..part.end], typed)
  var correction = before
  correction.record_try(part, verdicts)
  if correction.tries_left() == 0 {
    correction.show(part)
    forget(edit state, student, sentence, part, now)
  }

  state.record_sightings(student.name, alignment.confirmed_words(verdicts, typed), now)
  prompt = carry_on(edit state, student, Exercise { id, sentence, correction }, now)
  Feedback { first: part.first, verdicts, typed, prompt }
}

pub fn show(edit state: State, student: Student, id: SentenceId, now: Moment) -> Prompt {
  claim no_level_rises(old state, state) and spares_other_words(old state, state, student, now)
  claim if succeeds { forgets_revealed_words(old state, state, student) }
  claim if (old state).exercises.row((student.name, student.course)) is some(open)
      and open.correction is not none {
    is_being_corrected(state, student, open)
  }

  (sentence, before, part) = open_correction(state, student, id)
  var correction = before
  correction.show(part)
  forget(edit state, student, sentence, part, now)
  carry_on(edit state, student, Exercise { id, sentence, correction }, now)
}

// A word that has to be shown is forgotten, even if the first attempt only slipped.
fn forget(edit state: State, student: Student, sentence: Sentence, part: Part, now: Moment) {
  claim no_level_rises(old state, state) and no_review_comes_near(old state, state, now)
  claim every key: CardKey {
    if is_among(key, student, keys_in(sentence, part)) {
      state.cards.row(key) is some(card) and card.level == 0 and card.due == now + 20h
    } else {
      state.cards.row(key) == (old state).cards.row(key)
    }
  }

  for word in sentence.words[part.first..part.end] {
    key = (student.name, student.course, word.key)
    state.cards.put(key, cards.review(state.cards.get(key), :forgotten, now))
  }
}

fn open_correction(state: State, student: Student, id: SentenceId) -> (Sentence, Correction, Part) {
  exercise = open_exercise(state, student, id)
  correction = exercise.correction else fail Rejection.stale
  part = correction.part() else panic("an exercise is closed once every word is settled")
  (exercise.sentence, correction, part)
}

// How many words are in brackets, if this sentence is being corrected.
pub spec fn words_in_brackets(state: State, student: Student, id: SentenceId) -> Int? {
  open = try state.exercises.row((student.name, student.course))
  part = try open.correction?.part()
  if open.id == id { part.end - part.first } else { none }
}

// While a sentence is corrected, a word outside the current part is put off at most.
spec fn spares_other_words(before: State, after: State, student: Student, now: Moment) -> Bool {
  every key: CardKey {
    after.cards.row(key) == before.cards.row(key)
      or is_put_off(before, after, key, now)
      or (before.exercises.row((student.name, student.course)) is some(open)
        and open.correction?.part() is some(part)
        and is_among(key, student, keys_in(open.sentence, part)))
  }
}

// A word that was blank, and is now there to be copied, is at level 0.
spec fn forgets_revealed_words(before: State, after: State, student: Student) -> Bool {
  own = (student.name, student.course)
  was = before.exercises.row(own)?.correction else return true
  open = after.exercises.row(own) else return true
  correction = open.correction else return true
  every i, word in open.sentence.words {
    if was.slots.get(i) == some(:hidden) and correction.slots.get(i) == some(:shown) {
      level(after, (student.name, student.course, word.key)) == 0
    }
  }
}

spec fn keys_in(sentence: Sentence, part: Part) -> [Text] {
  end = min(part.end, sentence.words.size)
  sentence.words[min(part.first, end)..end].map(word => word.key)
}
