// The steps that this folder's tests share. Each is Ann's, in the course "fr".
import ../fixtures { ann, start }
import ../names { SentenceId }
import ../sentences
import ../state { State }
import ./correcting
import ./grading
import ./offers

// Returns the reply to NEXT.
pub fn ask(edit state: State, now: Moment = start) -> Text {
  proposal = offers.propose(state, ann(state), now)
  offers.next(edit state, ann(state), proposal, now)?.line() else panic("the proposal was refused")
}

fn open_id(state: State) -> SentenceId {
  state.exercises.get(("ann", "fr"))?.id else panic("no sentence is open")
}

fn typed_words(text: Str) -> List<Text> { sentences.parse_attempt(text).map(word => word.key) }

// Answers the open sentence, and returns the reply.
pub fn attempt(edit state: State, text: Str, now: Moment = start) -> Text {
  grading.answer(edit state, ann(state), open_id(state), typed_words(text), now).lines()
}

// Retypes the current part, and returns the reply.
pub fn retype(edit state: State, text: Str, now: Moment = start) -> Text {
  correcting.fix(edit state, ann(state), open_id(state), typed_words(text), now).lines()
}

// Shows each word's level, and how many hours after `start` it's due.
pub fn schedule(state: State) -> Text {
  rows = state.cards.all().to_list()
  rows.map(((key, card)) => "{key.2}:{card.level}:{(card.due - start) / 1h}").join(" ")
}
