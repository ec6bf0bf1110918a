// Correction mode. A *part* is a run of words that aren't settled, and the learner retypes the
// parts from first to last.
import server/store
import ./alignment { Verdict }
import ./sentences { Sentence }

// A part is shown after this many tries in a row that settle none of its words.
const max_tries = 3

pub type Slot = settled | hidden | shown

// `slots` has an entry for each word of the sentence.
pub type Correction { pub readonly slots: List<Slot>, failed_tries: Size = 0 }

pub Correction is store.Row
pub Correction is Equal

// Words `first` up to `end`, counting from 0.
pub data Part { first: Size, end: Size } where first < end

pub fn Correction.new(verdicts: [Verdict]) -> Correction {
  Correction {
    slots: verdicts.map(verdict => if verdict.mark is :right { Slot.settled } else { :hidden }),
  }
}

// Returns the part to retype now, or none if every word is settled.
pub fn Correction.part(self) -> Part? {
  claim (result is none) == every slot in @slots { slot is :settled }

  // A part has no word that's already right.
  claim if result is some(part) {
    part.end <= @slots.size and every i in part.first..part.end { @slots[i] is not :settled }
  }

  first = try @slots.find_where(slot => slot is not :settled)
  length = @slots[first..].find_where(slot => slot is :settled) else @slots.size - first
  Part { first, end: first + length }
}

// Settles the words of `part` that were retyped correctly.
pub fn Correction.record_try(edit self, part: Part, verdicts: [Verdict]) {
  require verdicts.size == part.end - part.first
  claim @slots.size == (old @slots).size
  claim every i, slot in @slots {
    is_right = part.first <= i < part.end and verdicts[i - part.first].mark is :right
    slot == if is_right { :settled } else { (old @slots)[i] }
  }

  for i, verdict in verdicts {
    if verdict.mark is :right { @slots[part.first + i] = :settled }
  }

  made_progress = verdicts.any(verdict => verdict.mark is :right)
  @failed_tries = if made_progress or @is_shown(part) { 0 } else { @failed_tries + 1 }
}

pub fn Correction.tries_left(self) -> Int { max_tries - @failed_tries }

pub fn Correction.show(edit self, part: Part) {
  for i in part.first..part.end { @slots[i] = :shown }
  @failed_tries = 0
}

pub fn Correction.is_shown(self, part: Part) -> Bool { @slots[part.first] is :shown }

// Returns the sentence with a blank for each hidden word, and with `part` in brackets.
pub fn Correction.outline(self, sentence: Sentence, part: Part) -> Text {
  var outline = "", copied_to: Size = 0
  for i, word in sentence.words {
    outline.add(sentence.text[copied_to..word.start])
    if i == part.first { outline.push('[') }
    outline.add(if @slots[i] is :hidden { "___" } else { sentence.text[word.start..word.end] })
    if i + 1 == part.end { outline.push(']') }
    copied_to = word.end
  }

  outline + sentence.text[copied_to..]
}
