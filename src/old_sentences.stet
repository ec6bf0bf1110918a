// A sentence that was stored under earlier rules keeps its words, along with their cards and any
// correction. So its "l´eau" may be l and eau, and its "U.S.A." three words, and an attempt has to
// be cut there too.
import ./alignment
import ./sentences { Sentence, Spelling }

// One word as an attempt has it, and the keys of the words that it's stored as.
data Whole { key: Text, stored: List<Text> }

fn Whole.is_cut(self) -> Bool { @stored.size > 1 }

// Returns an attempt at these bytes of the sentence in the words that they're stored as.
pub fn cut_to_fit(typed: [Spelling], sentence: Sentence, start: Size, end: Size) -> List<Text> {
  // A sentence may have both l'eau and l´eau, so only its place says which a word stands for.
  wholes = wholes_in(sentence, start, end)
  verdicts = alignment.align(wholes.map(whole => whole.key), typed.map(word => word.key))
  var meant: List<Whole?> = List.filled(typed.size, none), misses_cut_word = false
  for i, verdict in verdicts {
    if verdict.typed_at is some(j) {
      meant[j] = wholes[i]
    } else if wholes[i].is_cut() {
      misses_cut_word = true
    }
  }

  var words = List<Text>()
  for j, word in typed {
    if meant[j] is some(whole) and whole.key == word.key {
      words.extend(whole.stored)
    } else if (meant[j]?.is_cut() else misses_cut_word) and not sentence.vocabulary.has(word.key) {
      // A mistake on one side of the cut mustn't cost the word on the other.
      words.append(word.pieces.flat_map(piece => cut_at_apostrophes(piece, sentence)))
    } else {
      words.push(word.key)
    }
  }

  words
}

fn cut_at_apostrophes(piece: Text, sentence: Sentence) -> List<Text> {
  if sentence.vocabulary.has(piece) { return [piece] }
  piece.replace("'", " ").words().map(word => Text(word))
}

fn wholes_in(sentence: Sentence, start: Size, end: Size) -> List<Whole> {
  sentences.split(sentence.text[start..end]).map(whole => {
    inside = sentence.words.filter(word => whole.start <= word.start - start < whole.end)
    Whole { key: whole.key, stored: inside.map(word => word.key) }
  })
}
