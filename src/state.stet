// The stored data, and the rules that every change to it has to follow.
import server/saved_state
import server/store
import ./names { Course, Name, SentenceId }
import ./sentences { Sentence }

// How many new words one sentence may bring.
pub type Allowance = Int where 0 <= it <= sentences.max_words

pub data Learner { token_hash: [u8; 32] }
pub data Preferences { allowance: Allowance }

pub data State {
  sentences: store.Table<(Course, SentenceId), Sentence> = store.Table(),
  learners: store.Table<Name, Learner> = store.Table(),
  preferences: store.Table<(Name, Course), Preferences> = store.Table(),
}

pub State is store.Tables

pub const database = saved_state.Database<State>.new()

pub State is saved_state.Stored {
  fn rules(_before: State, _after: State, edit _tx: saved_state.Tx) {}
}

pub fn State.has_course(self, course: Course) -> Bool { @sentences.count_under(course) > 0 }
