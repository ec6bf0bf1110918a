import ./alignment
import ./attempts
import ./commands
import ./corrections { Part }
import ./fixtures { ann, start, state_with }
import ./protocol
import ./state { State }
import ./staff

fn keys(text: Str) -> Text { split(text).map(word => word.key).join("|") }

test "case and punctuation aren't part of a word" {
  expect keys("¿Dónde está, Ana?") == "dónde|está|ana"
  expect keys("« Est-ce\u{a0}l’été ? »") == "est|ce|l'été"
  expect keys("'Tis the dogs' 2nd''go") == "tis|the|dogs|2nd|go"
  expect keys(" ... ") == ""
}

test "a word has one key however it was typed" {
  expect keys("e\u{301}te\u{301}") == keys("ÉTÉ")
  expect keys("Sil\u{ad}be") == "silbe"
  expect keys("ΟΔΟΣ İyi") == "οδος|iyi"
  expect keys("नमस्ते दुनिया") == "नमस्ते|दुनिया"
}

test "words that are spelled differently have different keys" {
  expect keys("Maße") != keys("Masse")
  expect keys("où") != keys("ou")
}

test "a sentence lists each of its words once in its vocabulary" {
  expect Sentence.parse("Le chat et le chien.").vocabulary == ["le", "chat", "et", "chien"]
}

test "a sentence has 1 to 50 words, on one line of up to 1,000 bytes" {
  expect Sentence.parse("a ".repeat(50)).words.size == 50
  expect Sentence.parse("a".repeat(1_000)).words.size == 1
  expect Sentence.parse("a ".repeat(51)) fails :long
  expect Sentence.parse("a".repeat(1_001)) fails :long
  expect Sentence.parse(each("", "?!", "a\rb", "a\u{2028}b")) fails :bad
}

test "an attempt has up to 100 words" {
  expect parse_attempt("?").is_empty()
  expect parse_attempt("a ".repeat(100)).size == 100
  expect parse_attempt("a ".repeat(101)) fails :long
}

test "any text splits into words that are in order, and whose keys have no space" (text: Text) {
  var previous_end = 0
  for word in split(text) {
    expect previous_end <= word.start < word.end <= text.size
    expect not word.key.is_empty() and not word.key.char_list().any(c => c.is_space())
    previous_end = word.end
  }
}

const apostrophes: List<Text> = ["'", "’", "ʼ", "‘", "´", "`"]

// Returns every text of up to `max_size` of these pieces.
fn all_texts(pieces: [Text], max_size: Int) -> List<Text> {
  var texts: List<Text> = [""]
  if max_size == 0 { return texts }
  for rest in all_texts(pieces, max_size - 1) {
    for piece in pieces { texts.push(rest + piece) }
  }

  texts
}

test "the shape of an apostrophe never changes a text's words" {
  apostrophe = apostrophes[each(0..apostrophes.size)]
  for text in all_texts(["'", "’", "a", "Σ", " ", "\u{301}", "\u{ad}"], 5) {
    expect keys(text.replace("'", apostrophe)) == keys(text)
  }
}

// README.md's list of the punctuation that's inside a word, for text whose accents are composed.
fn is_listed_as_inner(chars: [Char], at: Size) -> Bool {
  around = List.filled_by(7, i => chars.get(at + i - 2) else ' ')
  shape = around.map(c => if unicode.is_letter(c) { 'L' } else if c.is_digit() { '9' } else { ' ' })
  match (around[2], shape) {
    ('.', [before, 'L', _, 'L', after, ..]) => before != 'L' and after != 'L'
    ('.' | ',', [_, '9', _, '9', '9', '9', after]) => after != '9'
    ('·' | '՞' | '՜' | '՛', [_, 'L', _, 'L', ..]) => true
    else => false
  }
}

test "just the listed punctuation is inside a word, and isn't part of its spelling" {
  mark = each(",", "·", "՞", "՜", "՛", "-", "։")
  for text in all_texts(["a", "e\u{301}", "1", "00", ".", mark, " "], 5) {
    chars = unicode.nfc(text).char_list()
    var plain = ""
    for at, c in chars {
      if is_listed_as_inner(chars, at) { continue }
      plain.push_char(if unicode.is_letter(c) or c.is_digit() { c } else { ' ' })
    }

    expect keys(text) == plain.words().list().join("|")
  }
}

test "a sentence in a script that runs its words together needs a space between some two" {
  unspaced: List<Text> = ["猫", "𠮷", "ねこ", "ネコ", "ﾈｺ", "ㄇㄠ", "แมว", "Tシャツ"]
  others: List<Text> = ["chat", "고양이", "кот", "๑๒"]
  words = unspaced + others
  (first, last) = (words[each(0..words.size)], words[each(0..words.size)])
  needs_space = unspaced.has(first) or unspaced.has(last)
  for (before, after) in [("", ""), ("", "。"), ("« ", " »")] {
    for gap in [" ", "\u{3000}", "\u{a0}", "， "] {
      expect Sentence.parse(before + first + gap + last + "、" + first + after).words.size == 3
    }

    for gap in ["", "，", "-", "\u{200b}"] {
      text = before + first + gap + last + after
      if needs_space {
        expect Sentence.parse(text) fails :bad
      } else {
        expect Sentence.parse(text).text == text
      }
    }
  }
}

test "every letter of the scripts from Thai to Khmer is refused without a space, and not with one" {
  // These are Unicode's blocks for Thai and Lao, for Myanmar and its extensions, and for Khmer.
  (first, last) =
    each((0xe00, 0xeff), (0x1000, 0x109f), (0xa9e0, 0xa9ff), (0xaa60, 0xaa7f), (0x1780, 0x17ff))
  for code in first..=last {
    c = Char.of(u32(code)) else panic("that isn't a character")
    if not unicode.is_letter(c) { continue }
    for gap in ["", "\u{200b}", "\u{2060}", "။", "។"] {
      expect Sentence.parse("{c}{gap}{c}") fails :bad
      expect Sentence.parse("{c}{gap} {c}").words.size == 2
    }
  }
}

// Each has a ligature, the letters that it prints, and a character that no test has otherwise.
const ligatures: List<(Text, Text, Text)> = [
  ("\u{fb00}", "ff", "一"),
  ("\u{fb01}", "fi", "二"),
  ("\u{fb02}", "fl", "三"),
  ("\u{fb03}", "ffi", "四"),
  ("\u{fb04}", "ffl", "五"),
  ("\u{fb05}", "st", "六"),
  ("\u{fb06}", "st", "七"),
]

test "a ligature never changes a text's words" {
  (ligature, letters, _) = ligatures[each(0..ligatures.size)]
  for text in all_texts([ligature, "A", ".", "·", "'", " ", "\u{301}"], 5) {
    expect keys(text) == keys(text.replace(ligature, letters))
  }
}

// Splits a text as it was when only an apostrophe could be inside a word, and a ligature was a
// letter of its own, by putting other characters of the same size in their places.
fn split_as_before(text: Str) -> List<Word> {
  var plain = text.replace(".", ";").replace(",", ";")
  for mark in ["·", "՞", "՜", "՛"] { plain = plain.replace(mark, "«") }
  for (ligature, _, other) in ligatures { plain = plain.replace(ligature, other) }
  var words = split(plain)
  for edit word in words {
    for (ligature, _, other) in ligatures { word.key = word.key.replace(other, ligature) }
  }

  words
}

// The tests of attempts.stet are here, since no other module can build an old sentence. This one
// is from before the last three apostrophes, too.
fn old_sentence(text: Str) -> Sentence {
  words = split_as_before(text.replace("‘", "“").replace("´", "«").replace("`", ","))
  Sentence { text, words, vocabulary: Set.of(words.map(word => word.key)).keys() }
}

// Returns a state in which Ann is listening to an old sentence.
fn listening_to_old(text: Str) -> State {
  var state = state_with([])
  state.sentences.put(("fr", "s1"), old_sentence(text))
  _ = send(edit state, "ALLOW 50")
  _ = commands.run(edit state, ann(state), :next(:introduce("s1")), start)
  state
}

fn send(edit state: State, line: Str) -> Text {
  :change(request) = protocol.parse_learner_request(line) else panic("that isn't a command")
  adapted = attempts.adapt(state, ann(state), request)
  commands.run(edit state, ann(state), adapted, start).lines()
}

test "an old sentence keeps its words, and takes any apostrophe between them" {
  var state = listening_to_old("Je bois de l´eau.")
  expect send(edit state, "ANSWER s1 Je bois de l{each("´", "'", "`", " ")}eau.").lines()[3..]
    == ["WORD 4 right l", "WORD 5 right eau", "DONE s1 Je bois de l´eau."]
}

test "editing an old sentence to its own text joins its words" {
  var state = listening_to_old("Je bois de l´eau.")
  staff.edit_sentence(edit state, "fr", "s1", Sentence.parse("Je bois de l´eau."), start)
  expect send(edit state, "ANSWER s1 je bois de l'eau").lines()[3..]
    == ["WORD 4 right l'eau", "DONE s1 Je bois de l´eau."]
}

test "a mistake in an old sentence costs no word across an apostrophe" {
  for (attempt, ending) in [
    ("l'air et l´eua", "\nWORD 3 right l\nWORD 4 misspelled eua\nGAP s1 at=4 "),
    ("l'air et l´homme", "\nWORD 3 right l\nWORD 4 missed\nEXTRA homme\nGAP s1 at=4 "),
    ("l´aire et l´eau", "WORD 1 misspelled l'aire\nWORD 2 right et\nWORD 3 right l\n"),
    ("d´abord et l´eau", "\nWORD 4 right eau\nEXTRA d'abord\nGAP s1 at=1 words=1 "),
  ] {
    var state = listening_to_old("L'air et l´eau.")
    expect send(edit state, "ANSWER s1 {attempt}").contains(ending)
  }
}

test "an omission in an old sentence leaves the other words right" {
  var state = listening_to_old("L'eau et l´eau, qu´aujourd'hui.")
  expect send(edit state, "ANSWER s1 et l'eau aujourd'hui")
    .ends_with("\nGAP s1 at=1 words=1 tries=3 [___] et l´eau, ___´aujourd'hui.")
}

test "an old sentence's brackets hold as many words as they say" {
  var state = listening_to_old("Je bois de l´eau.")
  expect send(edit state, "ANSWER s1 je bois de")
    .ends_with(" words=2 tries=3 Je bois de [___´___].")
  expect send(edit state, "FIX s1 {each("de l´eau", "le´la´l´eau")}") fails :long
  expect send(edit state, "FIX s1 l´eau").ends_with("\nDONE s1 Je bois de l´eau.")
}

// Returns the words that an attempt is graded as.
fn fitted(attempt: Str, sentence: Sentence, part: Part? = none) -> List<Text> {
  attempts.fit(parse_attempt(attempt), sentence, part)
}

test "any old sentence is right as it's written, and so is each of its parts" {
  for text in all_texts(["a", "AΣ", "'", "´", "‘a", "`\u{301}", " a'a ", " a´a "], 4) {
    sentence = old_sentence(text)
    if sentence.words.is_empty() { continue }
    expect fitted(text, sentence) == sentence.keys()
    for first in 0..sentence.words.size {
      for end in first + 1..=sentence.words.size {
        typed = text[sentence.words[first].start..sentence.words[end - 1].end]
        expect fitted(typed, sentence, Part { first, end }) == sentence.keys()[first..end]
      }
    }
  }
}

test "an old sentence keeps the words of an abbreviation, which is right without its full stops" {
  var state = listening_to_old("I live in the U.S.A.")
  expect send(edit state, "ANSWER s1 i live in the {each("USA", "U.S.A.", "u s a")}").lines()[4..]
    == ["WORD 5 right u", "WORD 6 right s", "WORD 7 right a", "DONE s1 I live in the U.S.A."]
}

// Returns every way to write these words with one of the separators between each two.
fn all_spacings(words: [Str], separators: [Str]) -> List<Text> {
  if words.size == 1 { return [words[0]] }
  all_spacings(words[1..], separators).flat_map(rest => separators.map(it => words[0] + it + rest))
}

test "the right letters and digits are right, wherever either text has a mark or a space" {
  for line in all_texts(["a ", "Σ ", "aς ", "000 "], 4) {
    if line.is_empty() { continue }
    texts = all_spacings(line.words().list(), [" ", ".", "·"])
    for text in texts {
      for sentence in [Sentence.parse(text), old_sentence(text)] {
        for attempt in texts + [keys(text).replace("|", " ")] {
          expect fitted(attempt, sentence) == sentence.keys()
        }
      }
    }
  }
}

test "however its words are punctuated and whichever are left out, those that are typed are right" {
  // Each has a sentence's text, and the ways to type it.
  phrases: List<(Text, List<Text>)> = [
    ("J. K.", ["j k", "J.K."]),
    ("a", ["a"]),
    ("l'U.R.S.S.", ["l'urss", "l'u.r.s.s.", "l'u. r.s. s."]),
    ("1,000", ["1000", "1.000", "1 000"]),
    ("am", ["am", "a.m."]),
    ("l´col·legi", ["l'collegi", "l´col·legi", "l'col legi"]),
  ]
  var attempts: List<(Text, Text)> = [("", "")]
  for (text, ways) in phrases {
    attempts += attempts.flat_map(it => ways.map(way => ("{it.0} {text}", "{it.1} {way}")))
  }

  (text, is_old) = (phrases.map(it => it.0).join(" "), each(false, true))
  sentence = if is_old { old_sentence(text) } else { Sentence.parse(text) }
  for (kept, attempt) in attempts {
    typed = fitted(attempt, sentence)
    expect typed.size == (if is_old { old_sentence(kept).words } else { split(kept) }).size
    expect alignment.align(sentence.keys(), typed).count(it => it.mark is :right) == typed.size
  }
}

test "a mistake beside a mark costs no other word, and a longer word isn't right for its start" {
  for (sentence, attempt, words) in [
    (Sentence.parse("J. K. Rowling"), "J.X. Rowling", "j x rowling"),
    (Sentence.parse("J. R. R. Tolkien"), "J.R. Tolkien", "j r tolkien"),
    (Sentence.parse("J. K. writes good books"), "writes good books J.K.", "writes good books j k"),
    (Sentence.parse("U.S.A. and Canada"), "Canada and U. S. A.", "canada and usa"),
    (Sentence.parse("The U.S.A. is a state"), "the U.S.B. is state", "the usb is state"),
    (Sentence.parse("It costs 1 euro"), "it costs 1,000 euro", "it costs 1000 euro"),
    (Sentence.parse("It costs 1,000"), "it costs 1,000,000", "it costs 1000000"),
    (Sentence.parse("J. K. Rowling"), "JK Rowling", "jk rowling"),
    (Sentence.parse("The USA"), "the U. S. A.", "the u s a"),
    (old_sentence("The U.S.A."), "the U.S.B.", "the u s b"),
    (old_sentence("The U.S.A."), "the S.A.", "the s a"),
    (old_sentence("De l'U.R.S.S."), "de l'U.R.S.", "de l'u r s"),
  ] {
    expect fitted(attempt, sentence).join(" ") == words
  }
}

test "an old sentence with ligatures is right with them or without, in any spacing" {
  (ligature, letters, _) = ligatures[each(0..ligatures.size)]
  for text in all_texts([ligature, letters, "a", ".", "·", "´", " "], 4) {
    sentence = old_sentence(text)
    if sentence.words.is_empty() { continue }
    for attempt in [text, text.replace(ligature, letters), sentence.keys().join(" ")] {
      expect fitted(attempt, sentence) == sentence.keys()
    }
  }
}

test "an old sentence's ligature can be copied in plain letters, and typing it twice is no hedge" {
  var state = listening_to_old("La \u{fb01}n.")
  _ = send(edit state, "ANSWER s1 la")
  expect send(edit state, "SHOW s1") == "COPY s1 at=2 words=1 La [\u{fb01}n]."
  expect send(edit state, "FIX s1 fin").ends_with("\nDONE s1 La \u{fb01}n.")
  expect fitted("la fin fin", old_sentence("La \u{fb01}n.")) == ["la", "\u{fb01}n", "\u{fb01}n"]
}
