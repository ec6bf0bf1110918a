// What staff can do.
import ./access { Student }
import ./names { Course, Name, SentenceId }
import ./rejection { Rejection }
import ./sentences { Sentence }
import ./specs { is_listening }
import ./state { Exercise, State }

// Picking a sentence looks at the whole course, so this bounds that work.
const max_sentences_per_course = 50_000

// Adding the same sentence again does nothing, so an upload that was cut off can be repeated.
pub fn add_sentence(edit state: State, course: Course, id: SentenceId, sentence: Sentence) {
  spec is_added = (old state).sentences.row((course, id)) is none
  claim if succeeds { state.sentences.row((course, id))?.text == sentence.text }
  claim if fails or not is_added { identical(state, old state) }

  // Everyone who has yet to answer this id has the text that was added.
  claim if succeeds and is_added {
    every name: Name {
      not is_listening(state, name, course, id)
        or state.exercises.row((name, course))?.sentence.text == sentence.text
    }
  }

  // Nothing else changes but the withdrawal of another text that was unanswered under this id.
  claim state.sentences.differs_only_at((old state).sentences, (course, id))
  claim identical(state, State {
    ..old state,
    sentences: state.sentences,
    exercises: state.exercises,
  })

  claim every key: (Name, Course) {
    identical(state.exercises.row(key), (old state).exercises.row(key))
      or (state.exercises.row(key) is none
        and key.1 == course
        and is_listening(old state, key.0, course, id)
        and (old state).exercises.row(key)?.sentence.text != sentence.text)
  }

  if state.sentences.get((course, id)) is some(existing) {
    if existing.text != sentence.text { fail Rejection.exists }
    return
  }

  if state.sentences.count_under(course) >= max_sentences_per_course { fail Rejection.full }
  state.sentences.insert((course, id), sentence)

  // There's no telling whether they heard the old recording or the new one.
  for name in listeners(state, course, id) {
    if state.exercises.get((name, course))?.sentence.text != sentence.text {
      state.exercises.remove((name, course))
    }
  }
}

// Earlier builds let ADD reuse an id and leave its old text open. This withdraws each of those.
pub fn withdraw_replaced_texts(edit state: State) {
  claim identical(state, State { ..old state, exercises: state.exercises })
  claim every key: (Name, Course) {
    if has_replaced_text(old state, key) {
      state.exercises.row(key) is none
    } else {
      identical(state.exercises.row(key), (old state).exercises.row(key))
    }
  }

  for key in state.exercises.all().keys() {
    if has_replaced_text(state, key) { state.exercises.remove(key) }
  }
}

// The learner has yet to answer a sentence whose id now stands for another text.
fn has_replaced_text(state: State, key: (Name, Course)) -> Bool {
  state.exercises.get(key) is some(open)
    and open.correction is none
    and state.sentences.get((key.1, open.id)) is some(current)
    and current.text != open.sentence.text
}

// Replaces a sentence's text, in the course and for everyone who has yet to answer it. There's
// work to do even if the course has this text already, since an old sentence's words may differ.
pub fn edit_sentence(
  edit state: State,
  course: Course,
  id: SentenceId,
  sentence: Sentence,
  now: Moment,
) {
  claim if (old state).sentences.row((course, id)) is none {
    fails Rejection(:missing) and identical(state, old state)
  } else {
    succeeds
      and identical(state.sentences.row((course, id)), some(sentence))
      and specs.is_up_to_date(state, course, id)
  }

  // No other sentence changes, and nor does any card, day, hearing or setting.
  claim state.sentences.differs_only_at((old state).sentences, (course, id))
  claim identical(state, State {
    ..old state,
    sentences: state.sentences,
    exercises: state.exercises,
  })

  // Each listener gets the new text unless it outgrows their limits. No other open sentence
  // changes.
  claim every key: (Name, Course) {
    if succeeds {
      follows_edit(old state, state, key, course, id, sentence, now)
    }
  }

  // Nobody is left listening to more new words than they allow, or than their day has room for.
  claim every student: Student {
    if specs.open_sentence_fits(old state, student) { specs.open_sentence_fits(state, student) }
  }

  claim every student: Student {
    if specs.open_sentence_has_room(old state, student, now) {
      every later: Moment {
        later < now or specs.open_sentence_has_room(state, student, later)
      }
    }
  }

  if not state.sentences.has((course, id)) { fail Rejection.missing }
  state.sentences.put((course, id), sentence)
  names = listeners(state, course, id)
  for name in names {
    invariant every key: (Name, Course) {
      if _rest.has(key.0) {
        identical(state.exercises.row(key), (old state).exercises.row(key))
      } else {
        follows_edit(old state, state, key, course, id, sentence, now)
      }
    }

    if can_take_over(state, name, course, sentence, now) {
      state.exercises.put((name, course), Exercise { id, sentence })
    } else {
      state.exercises.remove((name, course))
    }
  }
}

// What an accepted EDIT leaves as the open sentence under `key`.
spec fn follows_edit(
  before: State,
  after: State,
  key: (Name, Course),
  course: Course,
  id: SentenceId,
  sentence: Sentence,
  now: Moment,
) -> Bool {
  open = after.exercises.row(key)
  if key.1 != course or not is_listening(before, key.0, course, id) {
    return identical(open, before.exercises.row(key))
  }

  if outgrows_limits(before, key.0, course, sentence, now) { return open is none }
  identical(open, some(Exercise { id, sentence }))
}

// This text is over the learner's allowance, or their day has room for the open one and not for it.
spec fn outgrows_limits(
  state: State,
  name: Name,
  course: Course,
  sentence: Sentence,
  now: Moment,
) -> Bool {
  open = state.exercises.row((name, course)) else return false
  if not specs.fits_allowance(state, name, course, sentence) { return true }
  had = specs.count_new(state, name, course, open.sentence)
  new = specs.count_new(state, name, course, sentence)
  plan = state.plans.row((name, course)) else return false
  day = state.days.row((name, course)) else return had <= plan.new_words < new
  if day.until <= now { return had <= plan.new_words < new }
  day.sentences < plan.sentences and had <= max(plan.new_words - day.new_words, 0) < new
}

// Returns the learners who have this sentence open and unanswered.
fn listeners(state: State, course: Course, id: SentenceId) -> Set<Name> {
  claim every name: Name { result.has(name) == is_listening(state, name, course, id) }

  var names = Set<Name>()
  for key in state.exercises.all_with_key(it => it.listening, (course, id)).keys() {
    invariant every name in names { is_listening(state, name, course, id) }

    prove key.1 == course and is_listening(state, key.0, course, id)
    names.add(key.0)
  }

  names
}

// Whether the learner's open sentence can have this text, without going over their allowance or
// losing its room in the day. One that had no room, since the clock was set back, goes on waiting.
fn can_take_over(
  state: State,
  name: Name,
  course: Course,
  sentence: Sentence,
  now: Moment,
) -> Bool {
  open = state.exercises.get((name, course)) else panic("a listener has an open sentence")
  (today, new) = (state.today(name, course, now), state.count_new(name, course, sentence))
  had_room = today.has_room_for(state.count_new(name, course, open.sentence))
  new <= state.allowance(name, course) and (today.has_room_for(new) or not had_room)
}

// Learners keep the words that it taught them, and anyone who has it open can finish it.
pub fn remove_sentence(edit state: State, course: Course, id: SentenceId) {
  claim identical(state, State { ..old state, sentences: state.sentences })

  if not state.sentences.has((course, id)) { fail Rejection.missing }
  state.sentences.remove((course, id))
}
