pub fn joined_keys(text: Str) -> Text { split(text).map(word => word.key).join("|") }

test "case and punctuation aren't part of a word" {
  expect joined_keys("¿Dónde está, Ana?") == "dónde|está|ana"
  expect joined_keys("« Est-ce\u{a0}l’été ? »") == "est|ce|l'été"
  expect joined_keys("'Tis the dogs' 2nd''go") == "tis|the|dogs|2nd|go"
  expect joined_keys(" ... ") == ""
}

test "a word has one key however it was typed" {
  expect joined_keys("e\u{301}te\u{301}") == joined_keys("ÉTÉ")
  expect joined_keys("Sil\u{ad}be") == "silbe"
  expect joined_keys("ΟΔΟΣ İyi") == "οδος|iyi"
  expect joined_keys("नमस्ते दुनिया") == "नमस्ते|दुनिया"
}

test "words that are spelled differently have different keys" {
  expect joined_keys("Maße") != joined_keys("Masse")
  expect joined_keys("où") != joined_keys("ou")
}

test "a sentence lists each of its words once in its vocabulary" {
  expect Sentence.parse("Le chat et le chien.").vocabulary == ["le", "chat", "et", "chien"]
}

test "a sentence has 1 to 50 words, on one line of up to 1,000 bytes" {
  expect Sentence.parse("a ".repeat(50)).words.size == 50
  expect Sentence.parse("a".repeat(1_000)).words.size == 1
  expect Sentence.parse("a ".repeat(51)) fails :long
  expect Sentence.parse("a".repeat(1_001)) fails :long
  expect Sentence.parse(each("", "?!", "a\rb", "a\u{2028}b")) fails :bad
}

test "an attempt has up to 100 words" {
  expect parse_attempt("?").is_empty()
  expect parse_attempt("a ".repeat(100)).size == 100
  expect parse_attempt("a ".repeat(101)) fails :long
}

test "any text splits into words that are in order, and whose keys have no space" (text: Text) {
  var previous_end = 0
  for word in split(text) {
    expect previous_end <= word.start < word.end <= text.size
    expect not word.key.is_empty() and not word.key.char_list().any(c => c.is_space())
    previous_end = word.end
  }
}

const apostrophes: List<Text> = ["'", "’", "ʼ", "‘", "´", "`"]

// Returns every text of up to `max_size` of these pieces.
pub fn all_texts(pieces: [Text], max_size: Int) -> List<Text> {
  var texts: List<Text> = [""]
  if max_size == 0 { return texts }
  for rest in all_texts(pieces, max_size - 1) {
    for piece in pieces { texts.push(rest + piece) }
  }

  texts
}

test "the shape of an apostrophe never changes a text's words" {
  apostrophe = apostrophes[each(0..apostrophes.size)]
  for text in all_texts(["'", "’", "a", "Σ", " ", "\u{301}", "\u{ad}"], 5) {
    expect joined_keys(text.replace("'", apostrophe)) == joined_keys(text)
  }
}

// README.md's list of the punctuation that's inside a word, for text whose accents are composed.
fn is_listed_as_inner(chars: [Char], at: Size) -> Bool {
  around = List.filled_by(7, i => chars.get(at + i - 2) else ' ')
  shape = around.map(c => if unicode.is_letter(c) { 'L' } else if c.is_digit() { '9' } else { ' ' })
  match (around[2], shape) {
    ('.', [before, 'L', _, 'L', after, ..]) => before != 'L' and after != 'L'
    ('.' | ',', [_, '9', _, '9', '9', '9', after]) => after != '9'
    ('·' | '՞' | '՜' | '՛', [_, 'L', _, 'L', ..]) => true
    else => false
  }
}

test "just the listed punctuation is inside a word, and isn't part of its spelling" {
  mark = each(",", "·", "՞", "՜", "՛", "-", "։")
  for text in all_texts(["a", "e\u{301}", "1", "00", ".", mark, " "], 5) {
    chars = unicode.nfc(text).char_list()
    var plain = ""
    for at, c in chars {
      if is_listed_as_inner(chars, at) { continue }
      plain.push_char(if unicode.is_letter(c) or c.is_digit() { c } else { ' ' })
    }

    expect joined_keys(text) == plain.words().list().join("|")
  }
}

test "a sentence in a script that runs its words together needs a space between some two" {
  unspaced: List<Text> = ["猫", "𠮷", "ねこ", "ネコ", "ﾈｺ", "ㄇㄠ", "แมว", "Tシャツ"]
  others: List<Text> = ["chat", "고양이", "кот", "๑๒"]
  words = unspaced + others
  (first, last) = (words[each(0..words.size)], words[each(0..words.size)])
  needs_space = unspaced.has(first) or unspaced.has(last)
  for (before, after) in [("", ""), ("", "。"), ("« ", " »")] {
    for gap in [" ", "\u{3000}", "\u{a0}", "， "] {
      expect Sentence.parse(before + first + gap + last + "、" + first + after).words.size == 3
    }

    for gap in ["", "，", "-", "\u{200b}"] {
      text = before + first + gap + last + after
      if needs_space {
        expect Sentence.parse(text) fails :bad
      } else {
        expect Sentence.parse(text).text == text
      }
    }
  }
}

test "every letter of the scripts from Thai to Khmer is refused without a space, and not with one" {
  // These are Unicode's blocks for Thai and Lao, for Myanmar and its extensions, and for Khmer.
  (first, last) =
    each((0xe00, 0xeff), (0x1000, 0x109f), (0xa9e0, 0xa9ff), (0xaa60, 0xaa7f), (0x1780, 0x17ff))
  for code in first..=last {
    c = Char.of(u32(code)) else panic("that isn't a character")
    if not unicode.is_letter(c) { continue }
    for gap in ["", "\u{200b}", "\u{2060}", "။", "។"] {
      expect Sentence.parse("{c}{gap}{c}") fails :bad
      expect Sentence.parse("{c}{gap} {c}").words.size == 2
    }
  }
}

// Each has a ligature, the letters that it prints, and a character that no test has otherwise.
pub const ligatures: List<(Text, Text, Text)> = [
  ("\u{fb00}", "ff", "一"),
  ("\u{fb01}", "fi", "二"),
  ("\u{fb02}", "fl", "三"),
  ("\u{fb03}", "ffi", "四"),
  ("\u{fb04}", "ffl", "五"),
  ("\u{fb05}", "st", "六"),
  ("\u{fb06}", "st", "七"),
]

test "a ligature never changes a text's words" {
  (ligature, letters, _) = ligatures[each(0..ligatures.size)]
  for text in all_texts([ligature, "A", ".", "·", "'", " ", "\u{301}"], 5) {
    expect joined_keys(text) == joined_keys(text.replace(ligature, letters))
  }
}

// Splits a text as it was when only an apostrophe could be inside a word, and a ligature was a
// letter of its own, by putting other characters of the same size in their places.
fn split_as_before(text: Str) -> List<Word> {
  var plain = text.replace(".", ";").replace(",", ";")
  for mark in ["·", "՞", "՜", "՛"] { plain = plain.replace(mark, "«") }
  for (ligature, _, other) in ligatures { plain = plain.replace(ligature, other) }
  var words = split(plain)
  for edit word in words {
    for (ligature, _, other) in ligatures { word.key = word.key.replace(other, ligature) }
  }

  words
}

// Returns the sentence as it was stored then, and before the last three apostrophes too. This is
// here since no other module can build one.
pub fn old_sentence(text: Str) -> Sentence {
  words = split_as_before(text.replace("‘", "“").replace("´", "«").replace("`", ","))
  Sentence { text, words, vocabulary: Set.of(words.map(word => word.key)).keys() }
}
