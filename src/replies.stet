// What the server tells a learner, and how it's spelled. README.md describes each line.
import ./alignment { Verdict }
import ./cards { Card }
import ./corrections { Part }
import ./names { SentenceId }

pub type Reply = ok | prompt(Prompt) | feedback(Feedback) | listing(Listing)

pub fn Reply.lines(self) -> Text {
  match self {
    :ok => "OK"
    :prompt(prompt) => prompt.line()
    :feedback(feedback) => feedback.lines()
    :listing(listing) => listing.lines()
  }
}

// The last line of a reply, which says what the learner should do now.
pub type Prompt =
  | listen(id: SentenceId, words: Size, due: Size, new: Size)
  | gap(id: SentenceId, part: Part, tries_left: Int, outline: Text)
  | shown(id: SentenceId, part: Part, outline: Text)
  | done(id: SentenceId, text: Text)
  | nothing(due: Size, allowance_needed: Size?, new_words_left: Size?)
  | rest(due: Size, until: Moment)

pub fn Prompt.line(self) -> Text {
  match self {
    :listen(id, words, due, new) => "LISTEN {id} words={words} due={due} new={new}"
    :gap(id, part, tries, outline) => "GAP {id} {place(part)} tries={tries} {outline}"
    :shown(id, part, outline) => "COPY {id} {place(part)} {outline}"
    :done(id, text) => "DONE {id} {text}"
    :nothing(due, needed, left) => "NONE due={due}{field("needs", needed)}{field("left", left)}"
    :rest(due, until) => "REST due={due} until={until}"
  }
}

fn field(name: Str, value: Size?) -> Text { value.map(number => " {name}={number}") else "" }

fn place(part: Part) -> Text { "at={part.first + 1} words={part.end - part.first}" }

// How an attempt lined up with the sentence, from word `first` on. It only quotes what was typed,
// which gives away the words that are right or swapped, and no others.
pub data Feedback { first: Size, verdicts: List<Verdict>, typed: List<Text>, prompt: Prompt }

pub fn Feedback.lines(self) -> Text {
  var lines = ""
  for i, verdict in @verdicts {
    lines.add("WORD {@first + i + 1} {verdict.mark.name}")
    if verdict.typed_at is some(j) { lines.add(" {@typed[j]}") }
    lines.add("\n")
  }

  for word in alignment.extra_words(@verdicts, @typed) { lines.add("EXTRA {word}\n") }
  lines + @prompt.line()
}

// A page of the learner's words.
pub data Listing { cards: List<(Text, Card)>, has_more: Bool }

pub fn Listing.lines(self) -> Text {
  var lines = ""
  for (word, card) in @cards { lines.add("CARD {word} level={card.level} due={card.due}\n") }
  lines + if @has_more { "MORE" } else { "OK" }
}
