// Puts what a learner typed into the words of their open sentence, before it's graded.
import ./access { Student }
import ./commands { Command }
import ./corrections { Part }
import ./names { SentenceId }
import ./old_sentences
import ./sentences { Sentence, Spelling }
import ./spacing
import ./state { Exercise, State }

// A command as it was sent. ANSWER and FIX only become one once they've been fitted.
pub type Request =
  | answer(id: SentenceId, typed: List<Spelling>)
  | fix(id: SentenceId, typed: List<Spelling>)
  | ready(Command)

pub fn adapt(state: State, student: Student, request: Request) -> Command {
  // An attempt is taken as it is, unless the sentence is old or there's punctuation inside a word.
  spec open = state.exercises.row((student.name, student.course))
  claim match request {
    :answer(id, typed) =>
      result is :answer(same, words) and same == id and is_kept(words, typed, open)
    :fix(id, typed) => result is :fix(same, words) and same == id and is_kept(words, typed, open)
    :ready(command) => identical(result, command)
  }

  match request {
    :answer(id, typed) => :answer(id, fit_to_open(state, student, typed))
    :fix(id, typed) => :fix(id, fit_to_open(state, student, typed))
    :ready(command) => command
  }
}

spec fn is_kept(words: [Text], typed: [Spelling], open: Exercise?) -> Bool {
  identical(words, typed.map(word => word.key))
    or (open is some(exercise) and may_differ(typed, exercise.sentence))
}

fn may_differ(typed: [Spelling], sentence: Sentence) -> Bool {
  sentence.words != sentences.split(sentence.text)
    or typed.any(word => word.pieces.size > 1)
    or sentences.spell(sentence.text).any(word => word.pieces.size > 1)
}

fn fit_to_open(state: State, student: Student, typed: [Spelling]) -> List<Text> {
  if state.exercises.get((student.name, student.course)) is some(open)
      and may_differ(typed, open.sentence) {
    return fit(typed, open.sentence, open.correction?.part())
  }

  typed.map(word => word.key)
}

// Returns an attempt at `part`, or else at the whole sentence, in the sentence's own words.
pub fn fit(typed: [Spelling], sentence: Sentence, part: Part?) -> List<Text> {
  start = part.map(it => sentence.words[it.first].start) else 0
  end = part.map(it => sentence.words[it.end - 1].end) else sentence.text.size
  words = spacing.regroup(typed, sentences.spell(sentence.text[start..end]))
  if sentence.words == sentences.split(sentence.text) { return words.map(word => word.key) }
  old_sentences.cut_to_fit(words, sentence, start, end)
}
