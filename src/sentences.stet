// Splits text into words, in the same way for a practice sentence and for a learner's attempt.
import unicode
import server/store
import ./rejection { Rejection }

pub const max_words = 50
const max_bytes = 1_000
const max_attempt_words = 2 * max_words

// Two words are the same if their keys are. `start` and `end` are its bytes in the text.
pub data Word { key: Text, start: Size, end: Size }

// A word's key, and the keys of the *pieces* between any punctuation that's inside it. So "U.S.A."
// has three pieces, and "USA" and "l'eau" have one.
pub data Spelling { key: Text, pieces: List<Text> }

// `vocabulary` has each word's key once.
pub type Sentence {
  pub readonly text: Text,
  pub readonly words: List<Word>,
  pub readonly vocabulary: List<Text>,
} where words.size <= max_words and vocabulary.size <= words.size
  claim every word in @words { @vocabulary.has(word.key) }
  claim every key in @vocabulary {
    any word in @words { word.key == key }
  }

pub Sentence is store.Row
pub Sentence is Equal

pub fn Sentence.parse(text: Str) -> Sentence fails Rejection {
  claim if succeeds { result.words == split(result.text) }

  if text.size > max_bytes { fail Rejection.long }
  if text.char_list().any(breaks_line) { fail Rejection.bad }
  words = split(text)
  if words.is_empty() { fail Rejection.bad }
  if words.size > max_words { fail Rejection.long }
  wording = text[words[0].start..words[words.size - 1].end].char_list()
  if wording.any(is_written_unspaced) and not wording.any(c => c.is_space()) { fail Rejection.bad }

  var vocabulary = List<Text>()
  for word in words { vocabulary.push_unique(word.key) }
  Sentence { text, words, vocabulary }
}

pub fn Sentence.keys(self) -> List<Text> { @words.map(word => word.key) }

// Returns the words that a learner typed, of which there may be none.
pub fn parse_attempt(text: Str) -> List<Spelling> fails Rejection {
  words = spell(text)
  if words.size > max_attempt_words { fail Rejection.long }
  words
}

pub fn spell(text: Str) -> List<Spelling> {
  split(text).map(word => {
    pieces = unicode.split_where(text[word.start..word.end], may_be_inner)
    Spelling { key: word.key, pieces: pieces.map(key_of) }
  })
}

// A sentence is sent within one line of a reply.
fn breaks_line(c: Char) -> Bool {
  unicode.category(c) is :control | :line_separator | :paragraph_separator
}

// Without spaces from staff, a whole sentence of these letters would count as one new word.
fn is_written_unspaced(c: Char) -> Bool {
  unicode.is_letter(c)
    and unicode.script(c) is :han | :bopomofo | :hiragana | :katakana | :thai | :lao | :khmer
      | :myanmar
}

// A word is a run of letters and digits, along with any marks, inner apostrophes and inner
// punctuation.
pub fn split(text: Str) -> List<Word> {
  var words = List<Word>(), start: Size? = none, end: Size = 0
  for (at, c) in unicode.char_indices(text) {
    if begins_word(c) or (start is not none and is_mark(c)) {
      if start is none { start = at }
      end = at + c.utf8_size()
    } else if start is some(first) and not (is_apostrophe(c) and at == end) {
      if unicode.is_default_ignorable(c) { continue }
      if at == end and is_inner(text[first..at], c, text[at + c.utf8_size()..]) { continue }
      words.push(word_at(text, first, end))
      start = none
    }
  }

  if start is some(first) { words.push(word_at(text, first, end)) }
  words
}

fn begins_word(c: Char) -> Bool { is_letter(c) or unicode.is_digit(c) }

fn is_letter(c: Char) -> Bool {
  unicode.is_letter(c) and not is_apostrophe(c) and not unicode.is_default_ignorable(c)
}

// A full stop, a comma, a middle dot, and Armenian's emphasis, exclamation and question marks.
fn may_be_inner(c: Char) -> Bool {
  c is '.' | ',' | '\u{b7}' | '\u{55b}' | '\u{55c}' | '\u{55e}'
}

// Whether `c` is inside a word when it's between these two texts, as in U.S.A., 1,000 or col·legi.
fn is_inner(before: Str, c: Char, after: Str) -> Bool {
  if not may_be_inner(c) { return false }
  if not unicode.split_suffix_where(before, unicode.is_digit).1.is_empty() {
    return c is '.' | ','
      and unicode.split_prefix_where(after, unicode.is_digit).0.char_count() == 3
  }

  if c == ',' or unicode.split_prefix_where(after, is_letter).0.is_empty() { return false }
  left = count_letters(unicode.split_suffix_where(before, goes_with_letters).1)
  right = count_letters(unicode.split_prefix_where(after, goes_with_letters).0)
  if c == '.' { left == 1 and right == 1 } else { left > 0 }
}

fn goes_with_letters(c: Char) -> Bool {
  is_letter(c) or is_mark(c) or unicode.is_default_ignorable(c)
}

fn count_letters(text: Str) -> Size { key_of(text).char_list().count(is_letter) }

fn is_mark(c: Char) -> Bool { unicode.category(c) is :nonspacing_mark | :spacing_mark }

fn is_apostrophe(c: Char) -> Bool {
  c is '\'' | '\u{2019}' | '\u{2bc}' | '\u{2018}' | '\u{b4}' | '`'
}

fn word_at(text: Str, start: Size, end: Size) -> Word {
  Word { key: key_of(text[start..end]), start, end }
}

// A key leaves out what can't be heard or depends on the keyboard: case, invisible characters,
// inner punctuation, a printer's ligatures, the shape of an apostrophe, and whether an accent is a
// character of its own.
pub fn key_of(word: Str) -> Text {
  var plain = ""
  for c in unicode.nfc(word).chars {
    if unicode.is_default_ignorable(c) or may_be_inner(c) { continue }
    if c is '\u{fb00}'..='\u{fb06}' {
      plain.add(unicode.nfkc("{c}"))
      continue
    }

    // `lower` would turn the Turkish İ into an i with a second dot.
    plain.push_char(if is_apostrophe(c) { '\'' } else if c == '\u{130}' { 'i' } else { c })
  }

  unicode.nfc(unicode.lower(plain))
}
