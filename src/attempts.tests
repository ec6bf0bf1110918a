// Fitting an attempt to a sentence's spacing. old_sentences.tests has more on old sentences.
import ./alignment
import ./sentences { all_texts, joined_keys, old_sentence }

// Returns the words that an attempt is graded as.
pub fn fitted(attempt: Str, sentence: Sentence, part: Part? = none) -> List<Text> {
  fit(sentences.parse_attempt(attempt), sentence, part)
}

// Returns every way to write these words with one of the separators between each two.
fn all_spacings(words: [Str], separators: [Str]) -> List<Text> {
  if words.size == 1 { return [words[0]] }
  all_spacings(words[1..], separators).flat_map(rest => separators.map(it => words[0] + it + rest))
}

test "the right letters and digits are right, wherever either text has a mark or a space" {
  for line in all_texts(["a ", "Σ ", "aς ", "000 "], 4) {
    if line.is_empty() { continue }
    texts = all_spacings(line.words().list(), [" ", ".", "·"])
    for text in texts {
      for sentence in [Sentence.parse(text), old_sentence(text)] {
        for attempt in texts + [joined_keys(text).replace("|", " ")] {
          expect fitted(attempt, sentence) == sentence.keys()
        }
      }
    }
  }
}

test "however its words are punctuated and whichever are left out, those that are typed are right" {
  // Each has a sentence's text, and the ways to type it.
  phrases: List<(Text, List<Text>)> = [
    ("J. K.", ["j k", "J.K."]),
    ("a", ["a"]),
    ("l'U.R.S.S.", ["l'urss", "l'u.r.s.s.", "l'u. r.s. s."]),
    ("1,000", ["1000", "1.000", "1 000"]),
    ("am", ["am", "a.m."]),
    ("l´col·legi", ["l'collegi", "l´col·legi", "l'col legi"]),
  ]
  var attempts: List<(Text, Text)> = [("", "")]
  for (text, ways) in phrases {
    attempts += attempts.flat_map(it => ways.map(way => ("{it.0} {text}", "{it.1} {way}")))
  }

  (text, is_old) = (phrases.map(it => it.0).join(" "), each(false, true))
  sentence = if is_old { old_sentence(text) } else { Sentence.parse(text) }
  for (kept, attempt) in attempts {
    typed = fitted(attempt, sentence)
    expect typed.size
      == (if is_old { old_sentence(kept).words } else { sentences.split(kept) }).size
    expect alignment.align(sentence.keys(), typed).count(it => it.mark is :right) == typed.size
  }
}

test "a mistake beside a mark costs no other word, and a longer word isn't right for its start" {
  for (sentence, attempt, words) in [
    (Sentence.parse("J. K. Rowling"), "J.X. Rowling", "j x rowling"),
    (Sentence.parse("J. R. R. Tolkien"), "J.R. Tolkien", "j r tolkien"),
    (Sentence.parse("J. K. writes good books"), "writes good books J.K.", "writes good books j k"),
    (Sentence.parse("U.S.A. and Canada"), "Canada and U. S. A.", "canada and usa"),
    (Sentence.parse("The U.S.A. is a state"), "the U.S.B. is state", "the usb is state"),
    (Sentence.parse("It costs 1 euro"), "it costs 1,000 euro", "it costs 1000 euro"),
    (Sentence.parse("It costs 1,000"), "it costs 1,000,000", "it costs 1000000"),
    (Sentence.parse("J. K. Rowling"), "JK Rowling", "jk rowling"),
    (Sentence.parse("The USA"), "the U. S. A.", "the u s a"),
    (old_sentence("The U.S.A."), "the U.S.B.", "the u s b"),
    (old_sentence("The U.S.A."), "the S.A.", "the s a"),
    (old_sentence("De l'U.R.S.S."), "de l'U.R.S.", "de l'u r s"),
  ] {
    expect fitted(attempt, sentence).join(" ") == words
  }
}
