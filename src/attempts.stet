// Fits what a learner typed to the words of their open sentence, before it's graded.
import ./access { Student }
import ./commands { Command }
import ./corrections { Part }
import ./names { SentenceId }
import ./old_sentences
import ./sentences { Sentence, Spelling }
import ./spacing
import ./state { Exercise, State }

pub type Kind = answer | fix

// An ANSWER or a FIX as it was sent. It only becomes a command once it's been fitted.
pub data Attempt { kind: Kind, id: SentenceId, typed: List<Spelling> }

pub fn Attempt.to_command(self, state: State, student: Student) -> Command {
  spec exercise = state.exercises.row((student.name, student.course))
  claim match @kind {
    :answer => result is :answer(id, words) and id == @id and is_kept(words, @typed, exercise)
    :fix => result is :fix(id, words) and id == @id and is_kept(words, @typed, exercise)
  }

  words = match state.exercises.get((student.name, student.course)) {
    some(open) => fit(@typed, open.sentence, open.correction?.part())
    none => keys_of(@typed)
  }

  match @kind {
    :answer => :answer(@id, words)
    :fix => :fix(@id, words)
  }
}

// An attempt is taken as it is, unless the sentence is old or there's punctuation inside a word.
spec fn is_kept(words: [Text], typed: [Spelling], exercise: Exercise?) -> Bool {
  identical(words, typed.map(word => word.key))
    or (exercise is some(open)
      and (old_sentences.is_old(open.sentence) or has_inner_punctuation(typed, open.sentence)))
}

// Returns an attempt at `part`, or else at the whole sentence, in the sentence's own words.
fn fit(typed: [Spelling], sentence: Sentence, part: Part?) -> List<Text> {
  is_old = old_sentences.is_old(sentence)
  if not (is_old or has_inner_punctuation(typed, sentence)) { return keys_of(typed) }

  start = part.map(it => sentence.words[it.first].start) else 0
  end = part.map(it => sentence.words[it.end - 1].end) else sentence.text.size
  words = spacing.regroup(typed, sentences.spell(sentence.text[start..end]))
  if is_old { old_sentences.to_stored_words(words, sentence, start, end) } else { keys_of(words) }
}

fn has_inner_punctuation(typed: [Spelling], sentence: Sentence) -> Bool {
  typed.any(word => word.pieces.size > 1)
    or sentences.spell(sentence.text).any(word => word.pieces.size > 1)
}

fn keys_of(words: [Spelling]) -> List<Text> { words.map(word => word.key) }
