// A sentence that was stored under earlier rules keeps its words, along with their cards and any
// correction. So its "l´eau" may be l and eau, and its "U.S.A." three words, and an attempt has to
// be cut there too. Its keys may also have ligatures, which an attempt's never do.
import ./alignment
import ./sentences { Sentence, Spelling }

// A sentence is *old* if today's rules would split its text into other words than it has.
pub fn is_old(sentence: Sentence) -> Bool { sentence.words != sentences.split(sentence.text) }

// One word as an attempt has it, and the keys of the words that it's stored as, in plain letters.
data Whole { key: Text, stored: List<Text> }

fn Whole.is_cut(self) -> Bool { @stored.size > 1 }

// Returns an attempt at these bytes of the sentence in the words that they're stored as.
pub fn to_stored_words(
  typed: [Spelling],
  sentence: Sentence,
  start: Size,
  end: Size,
) -> List<Text> {
  // A sentence may have both l'eau and l´eau, so only its place says which a word stands for.
  wholes = wholes_in(sentence, start, end)
  vocabulary = sentence.vocabulary.map(key => sentences.key_of(key))
  verdicts = alignment.align(wholes.map(whole => whole.key), typed.map(word => word.key))
  var meant: List<Whole?> = List.filled(typed.size, none), misses_cut_word = false
  for i, verdict in verdicts {
    if verdict.typed_at is some(j) {
      meant[j] = wholes[i]
    } else if wholes[i].is_cut() {
      misses_cut_word = true
    }
  }

  var words = List<Text>()
  for j, word in typed {
    if meant[j] is some(whole) and whole.key == word.key {
      words.extend(whole.stored)
    } else if (meant[j]?.is_cut() else misses_cut_word) and not vocabulary.has(word.key) {
      // A mistake on one side of the cut mustn't cost the word on the other.
      words.append(word.pieces.flat_map(piece => cut_at_apostrophes(piece, vocabulary)))
    } else {
      words.push(word.key)
    }
  }

  stored = sentence.words.filter(word => start <= word.start < end).map(word => word.key)
  restore_ligatures(words, stored)
}

fn restore_ligatures(typed: [Text], stored: [Text]) -> List<Text> {
  plain = stored.map(key => sentences.key_of(key))
  if plain == stored { return typed }
  var words = typed.map(word => plain.find(word).map(i => stored[i]) else word)

  // A sentence may have the same word with a ligature and without.
  for i, verdict in alignment.align(plain, typed) {
    if verdict.typed_at is some(j) and typed[j] == plain[i] { words[j] = stored[i] }
  }

  words
}

fn cut_at_apostrophes(piece: Text, vocabulary: [Text]) -> List<Text> {
  if vocabulary.has(piece) { return [piece] }
  piece.replace("'", " ").words().map(word => Text(word))
}

fn wholes_in(sentence: Sentence, start: Size, end: Size) -> List<Whole> {
  sentences.split(sentence.text[start..end]).map(whole => {
    inside = sentence.words.filter(word => whole.start <= word.start - start < whole.end)
    Whole { key: whole.key, stored: inside.map(word => sentences.key_of(word.key)) }
  })
}
