// A sentence that was stored before ‘, ´ and ` were apostrophes keeps its words, along with their
// cards and any correction. So its "l´eau" is l and eau, and an attempt has to be cut there too.
import ./access { Student }
import ./alignment
import ./commands { Command }
import ./corrections { Part }
import ./sentences { Sentence }
import ./state { State }

// One word as an attempt has it, and the keys of the words that it's stored as.
data Spelling { key: Text, stored: List<Text> }

fn Spelling.is_cut(self) -> Bool { @stored.size > 1 }

// Returns the command with its attempt, if it has one, in the words of the learner's open sentence.
pub fn adapt(state: State, student: Student, command: Command) -> Command {
  // The sentences that ADD stores now, and nearly all older ones, take an attempt as it is.
  claim identical(result, command)
    or (state.exercises.row((student.name, student.course)) is some(open)
      and open.sentence.words != sentences.split(open.sentence.text))

  :answer(id, typed) | :fix(id, typed) = command else return command
  open = state.exercises.get((student.name, student.course)) else return command
  if open.sentence.words == sentences.split(open.sentence.text) { return command }
  words = cut_to_fit(typed, open.sentence, open.correction?.part())
  if command is :answer(_, _) { :answer(id, words) } else { :fix(id, words) }
}

// Returns an attempt at `part`, or else at the whole sentence, in the sentence's own words.
pub fn cut_to_fit(typed: [Text], sentence: Sentence, part: Part?) -> List<Text> {
  // A sentence may have both l'eau and l´eau, so only its place says which a word stands for.
  spellings = spellings_in(sentence, part)
  verdicts = alignment.align(spellings.map(spelling => spelling.key), typed)
  var meant: List<Spelling?> = List.filled(typed.size, none), misses_cut_word = false
  for i, verdict in verdicts {
    if verdict.typed_at is some(j) {
      meant[j] = spellings[i]
    } else if spellings[i].is_cut() {
      misses_cut_word = true
    }
  }

  var words = List<Text>()
  for j, word in typed {
    if meant[j] is some(spelling) and spelling.key == word {
      words.extend(spelling.stored)
    } else if (meant[j]?.is_cut() else misses_cut_word) and not sentence.vocabulary.has(word) {
      // A mistake on one side of the apostrophe mustn't cost the word on the other.
      for piece in word.replace("'", " ").words() { words.push(piece) }
    } else {
      words.push(word)
    }
  }

  words
}

fn spellings_in(sentence: Sentence, part: Part?) -> List<Spelling> {
  start = part.map(it => sentence.words[it.first].start) else 0
  end = part.map(it => sentence.words[it.end - 1].end) else sentence.text.size
  sentences.split(sentence.text[start..end]).map(whole => {
    inside = sentence.words.filter(word => whole.start <= word.start - start < whole.end)
    Spelling { key: whole.key, stored: inside.map(word => word.key) }
  })
}
