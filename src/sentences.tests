fn keys(text: Str) -> Text { split(text).map(word => word.key).join("|") }

test "case and punctuation aren't part of a word" {
  expect keys("¿Dónde está, Ana?") == "dónde|está|ana"
  expect keys("« Est-ce\u{a0}l’été ? »") == "est|ce|l'été"
  expect keys("'Tis the dogs' 2nd''go") == "tis|the|dogs|2nd|go"
  expect keys(" ... ") == ""
}

test "a word has one key however it was typed" {
  expect keys("e\u{301}te\u{301}") == keys("ÉTÉ")
  expect keys("Sil\u{ad}be") == "silbe"
  expect keys("ΟΔΟΣ İyi") == "οδος|iyi"
  expect keys("नमस्ते दुनिया") == "नमस्ते|दुनिया"
}

test "words that are spelled differently have different keys" {
  expect keys("Maße") != keys("Masse")
  expect keys("où") != keys("ou")
}

test "a sentence lists each of its words once in its vocabulary" {
  expect Sentence.parse("Le chat et le chien.").vocabulary == ["le", "chat", "et", "chien"]
}

test "a sentence has 1 to 50 words, on one line of up to 1,000 bytes" {
  expect Sentence.parse("a ".repeat(50)).words.size == 50
  expect Sentence.parse("a".repeat(1_000)).words.size == 1
  expect Sentence.parse("a ".repeat(51)) fails :long
  expect Sentence.parse("a".repeat(1_001)) fails :long
  expect Sentence.parse(each("", "?!", "a\rb", "a\u{2028}b")) fails :bad
}

test "an attempt has up to 100 words" {
  expect parse_attempt("?").is_empty()
  expect parse_attempt("a ".repeat(100)).size == 100
  expect parse_attempt("a ".repeat(101)) fails :long
}

test "any text splits into words that are in order, and whose keys have no space" (text: Text) {
  var previous_end = 0
  for word in split(text) {
    expect previous_end <= word.start < word.end <= text.size
    expect not word.key.is_empty() and not word.key.char_list().any(c => c.is_space())
    previous_end = word.end
  }
}

const apostrophes: List<Text> = ["'", "’", "ʼ", "‘", "´", "`"]

// Returns every text of up to `max_size` of these pieces.
fn all_texts(pieces: [Text], max_size: Int) -> List<Text> {
  var texts: List<Text> = [""]
  if max_size == 0 { return texts }
  for rest in all_texts(pieces, max_size - 1) {
    for piece in pieces { texts.push(rest + piece) }
  }

  texts
}

test "the shape of an apostrophe never changes a text's words" {
  apostrophe = apostrophes[each(0..apostrophes.size)]
  for text in all_texts(["'", "’", "a", "Σ", " ", "\u{301}", "\u{ad}"], 5) {
    expect keys(text.replace("'", apostrophe)) == keys(text)
  }
}
