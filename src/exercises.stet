// One sentence that a learner is working on.
import server/store
import ./names { SentenceId }
import ./sentences { Sentence }

// It has its own copy of the sentence, so that a change to the course can't disturb it.
pub type Exercise { pub readonly id: SentenceId, pub readonly sentence: Sentence }

pub Exercise is store.Row
pub Exercise is Equal

pub fn Exercise.new(id: SentenceId, sentence: Sentence) -> Exercise { Exercise { id, sentence } }
