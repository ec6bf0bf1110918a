// What staff can do.
import ./names { Course, Name, SentenceId }
import ./rejection { Rejection }
import ./sentences { Sentence }
import ./state { Exercise, State }

// Picking a sentence looks at the whole course, so this bounds that work.
const max_sentences_per_course = 50_000

// Adding the same sentence again does nothing, so an upload that was cut off can be repeated.
pub fn add_sentence(edit state: State, course: Course, id: SentenceId, sentence: Sentence) {
  if state.sentences.get((course, id)) is some(existing) {
    if existing.text != sentence.text { fail Rejection.exists }
    return
  }

  if state.sentences.count_under(course) >= max_sentences_per_course { fail Rejection.full }
  state.sentences.insert((course, id), sentence)
}

// Replaces a sentence's text, in the course and for everyone who has yet to answer it. They may
// have opened any earlier text, so there's work to do even if the course has this one already.
pub fn edit_sentence(
  edit state: State,
  course: Course,
  id: SentenceId,
  sentence: Sentence,
  now: Moment,
) {
  if not state.sentences.has((course, id)) { fail Rejection.missing }
  state.sentences.put((course, id), sentence)
  for name in listeners(state, course, id) {
    if can_take_over(state, name, course, sentence, now) {
      state.exercises.put((name, course), Exercise { id, sentence })
    } else {
      state.exercises.remove((name, course))
    }
  }
}

// Returns the learners who have this sentence open and unanswered.
fn listeners(state: State, course: Course, id: SentenceId) -> List<Name> {
  var names = List<Name>()
  for row in state.exercises.all() {
    open = row.value()
    if open.id == id and open.correction is none and row.key().1 == course {
      names.push(row.key().0)
    }
  }

  names
}

// Whether the learner's open sentence can have this text, without going over their allowance or
// losing its room in the day. One that had no room, since the clock was set back, goes on waiting.
fn can_take_over(
  state: State,
  name: Name,
  course: Course,
  sentence: Sentence,
  now: Moment,
) -> Bool {
  open = state.exercises.get((name, course)) else panic("a listener has an open sentence")
  (today, new) = (state.today(name, course, now), state.count_new(name, course, sentence))
  had_room = today.has_room_for(state.count_new(name, course, open.sentence))
  new <= state.allowance(name, course) and (today.has_room_for(new) or not had_room)
}

// Learners keep the words that it taught them, and anyone who has it open can finish it.
pub fn remove_sentence(edit state: State, course: Course, id: SentenceId) {
  claim identical(state, State { ..old state, sentences: state.sentences })

  if not state.sentences.has((course, id)) { fail Rejection.missing }
  state.sentences.remove((course, id))
}
