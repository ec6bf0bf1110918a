// The stored data, and the rules that every change to it has to follow.
import server/saved_state
import server/store
import ./cards { Card }
import ./corrections { Correction }
import ./names { Course, Name, SentenceId }
import ./sentences { Sentence }

const default_allowance = 3

// How many new words one sentence may bring.
pub type Allowance = Int where 0 <= it <= sentences.max_words

pub data Learner { token_hash: [u8; 32] }
pub data Preferences { allowance: Allowance }

// The sentence that a learner is working on. It's a copy, so that a change to the course can't
// disturb it. `correction` is none until the first attempt.
pub data Exercise { id: SentenceId, sentence: Sentence, correction: Correction? = none }

// When a learner last finished or skipped a sentence.
pub data Hearing { at: Moment }

pub data State {
  sentences: store.Table<(Course, SentenceId), Sentence> = store.Table(),
  learners: store.Table<Name, Learner> = store.Table(),
  preferences: store.Table<(Name, Course), Preferences> = store.Table(),
  // A word is new to a learner until it has a card.
  cards: store.Table<(Name, Course, Text), Card> = store.Table(),
  // The open exercise is stored, so that reconnecting doesn't start it afresh.
  exercises: store.Table<(Name, Course), Exercise> = store.Table(),
  hearings: store.Table<(Name, Course, SentenceId), Hearing> = store.Table(),
}

pub State is store.Tables

pub const database = saved_state.Database<State>.new()

pub State is saved_state.Stored {
  fn rules(_before: State, _after: State, edit _tx: saved_state.Tx) {}
}

pub fn State.has_course(self, course: Course) -> Bool { @sentences.count_under(course) > 0 }

pub fn State.allowance(self, name: Name, course: Course) -> Allowance {
  @preferences.get((name, course))?.allowance else default_allowance
}
