// What staff can do.
import ./names { Course, SentenceId }
import ./rejection { Rejection }
import ./sentences { Sentence }
import ./state { State }

// Picking a sentence looks at the whole course, so this bounds that work.
const max_sentences_per_course = 50_000

// Adding the same sentence again does nothing, so an upload that was cut off can be repeated.
pub fn add_sentence(edit state: State, course: Course, id: SentenceId, sentence: Sentence) {
  if state.sentences.get((course, id)) is some(existing) {
    if existing.text != sentence.text { fail Rejection.exists }
    return
  }

  if state.sentences.count_under(course) >= max_sentences_per_course { fail Rejection.full }
  state.sentences.insert((course, id), sentence)
}

// Replaces a sentence's text.
pub fn edit_sentence(edit state: State, course: Course, id: SentenceId, sentence: Sentence) {
  if not state.sentences.has((course, id)) { fail Rejection.missing }
  state.sentences.put((course, id), sentence)
}

// Learners keep the words that it taught them, and anyone who has it open can finish it.
pub fn remove_sentence(edit state: State, course: Course, id: SentenceId) {
  claim identical(state, State { ..old state, sentences: state.sentences })

  if not state.sentences.has((course, id)) { fail Rejection.missing }
  state.sentences.remove((course, id))
}
