// What the server tells a learner, and how it's spelled. README.md describes each line.
import ./names { SentenceId }

// The last line of a reply, which says what the learner should do now.
pub type Prompt =
  | listen(id: SentenceId, words: Size, due: Size, new: Size)
  | nothing(due: Size, allowance_needed: Size?)

pub fn Prompt.line(self) -> Text {
  match self {
    :listen(id, words, due, new) => "LISTEN {id} words={words} due={due} new={new}"
    :nothing(due, none) => "NONE due={due}"
    :nothing(due, some(allowance)) => "NONE due={due} needs={allowance}"
  }
}
