// A learner's open sentence: whether it may stay open, its prompt, and closing it. Nothing in this
// folder waits, and a command that's rejected is rolled back.
import ../access { Student }
import ../corrections { Correction }
import ../names { Name, SentenceId }
import ../rejection { Rejection }
import ../replies { Prompt }
import ../sentences { Sentence }
import ../specs { finishes, has_room, is_among, is_put_off, no_level_rises, no_review_comes_near }
import ../state { CardKey, Exercise, Hearing, HearingKey, State }

// Puts the sentence aside without showing any more of it, so no word's schedule changes.
pub fn skip(edit state: State, student: Student, id: SentenceId, now: Moment) {
  _ = open_exercise(state, student, id)
  close_exercise(edit state, student, id, now)
}

fn close_exercise(edit state: State, student: Student, id: SentenceId, now: Moment) {
  state.exercises.remove((student.name, student.course))
  state.hearings.put((student.name, student.course, id), Hearing { at: now })
}

// Commands name their sentence, so that one from a second device can't land on the wrong one.
pub fn open_exercise(state: State, student: Student, id: SentenceId) -> Exercise {
  exercise = state.exercises.get((student.name, student.course)) else fail Rejection.stale
  if exercise.id != id { fail Rejection.stale }
  exercise
}

pub fn fits(state: State, student: Student, sentence: Sentence) -> Bool {
  state.count_new(student.name, student.course, sentence)
    <= state.allowance(student.name, student.course)
}

pub fn fits_day(state: State, student: Student, sentence: Sentence, now: Moment) -> Bool {
  claim result == has_room(state, student, sentence, now)

  state.today(student.name, student.course, now)
    .has_room_for(state.count_new(student.name, student.course, sentence))
}

// An unanswered exercise needs room in the day. PLAN and EDIT withdraw one whose room they take, so
// other commands only meet that if the clock is set back into a day that had ended.
pub fn can_go_on(state: State, student: Student, exercise: Exercise, now: Moment) -> Bool {
  exercise.correction is not none or fits_day(state, student, exercise.sentence, now)
}

// Saves the exercise, or closes it if nothing is left to correct, and says what comes next. Every
// prompt that spells out words of a sentence comes from here.
pub fn carry_on(edit state: State, student: Student, exercise: Exercise, now: Moment) -> Prompt {
  claim no_level_rises(old state, state)

  spec own = (student.name, student.course)
  claim state.exercises.differs_only_at((old state).exercises, own)
  claim if exercise.correction is not none and finishes(exercise, []) {
    state.exercises.row(own) is none
  } else {
    identical(state.exercises.row(own), some(exercise))
  }

  claim if result is not :listen(_, _, _, _) {
    none_is_due_within_an_hour(state, student, exercise.sentence.vocabulary, now)
  }

  claim if exercise.correction is some(correction) {
    identical(result, correction_prompt(exercise.id, exercise.sentence, correction))
  } else {
    identical(result, listen_prompt(old state, student, exercise, now))
  }

  claim every key: CardKey {
    if exercise.correction is not none and is_among(key, student, exercise.sentence.vocabulary) {
      is_put_off(old state, state, key, now)
    } else {
      state.cards.row(key) == (old state).cards.row(key)
    }
  }

  claim every key: (Name, Text) {
    if key.0 == student.name and exercise.shows(key.1) {
      state.sightings.row(key)?.at == now
    } else {
      state.sightings.row(key) == (old state).sightings.row(key)
    }
  }

  claim every key: HearingKey {
    if result is :done(_, _) and key == (student.name, student.course, exercise.id) {
      state.hearings.row(key)?.at == now
    } else {
      state.hearings.row(key) == (old state).hearings.row(key)
    }
  }

  state.exercises.put((student.name, student.course), exercise)
  correction = exercise.correction else return listen_prompt(state, student, exercise, now)
  put_off_reviews(edit state, student, exercise.sentence.vocabulary, now)
  state.record_sightings(student.name, exercise.visible_words(), now)
  if correction.part() is none { close_exercise(edit state, student, exercise.id, now) }
  correction_prompt(exercise.id, exercise.sentence, correction)
}

pub fn listen_prompt(state: State, student: Student, exercise: Exercise, now: Moment) -> Prompt {
  sentence = exercise.sentence
  due = state.count_due(student.name, student.course, sentence, now)
  :listen(
    exercise.id,
    sentence.words.size,
    due,
    state.count_new(student.name, student.course, sentence),
  )
}

fn correction_prompt(id: SentenceId, sentence: Sentence, correction: Correction) -> Prompt {
  part = correction.part() else return :done(id, sentence.text)
  outline = correction.outline(sentence, part)
  if correction.is_shown(part) { return :shown(id, part, outline) }
  :gap(id, part, correction.tries_left(), outline)
}

fn put_off_reviews(edit state: State, student: Student, shown: [Text], now: Moment) {
  claim no_level_rises(old state, state) and no_review_comes_near(old state, state, now)
  claim none_is_due_within_an_hour(state, student, shown, now)
  claim every key: CardKey {
    if is_among(key, student, shown) {
      is_put_off(old state, state, key, now)
    } else {
      state.cards.row(key) == (old state).cards.row(key)
    }
  }

  for word in shown {
    key = (student.name, student.course, word)
    card = state.cards.get(key) else panic("the first attempt gave each word a card")
    if not card.may_be_shown(now) { state.cards.put(key, card.after_showing(now)) }
  }
}

spec fn none_is_due_within_an_hour(
  state: State,
  student: Student,
  words: [Text],
  now: Moment,
) -> Bool {
  every word in words {
    state.cards.row((student.name, student.course, word)) is some(card) and card.due >= now + 1h
  }
}
