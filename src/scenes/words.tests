// What counts as a word, in a sentence and in an attempt.
import server/scenarios
import ./client { enroll, levels, log_in, send }
import ./setups { with_ann_listening_to, with_server }

with scenarios

// A new learner is told that `text` has this many words, and is sent no mistake for `attempt`.
fn expect_all_right(text: Str, words: Int, attempt: Str) {
  with_ann_listening_to(text, _ => {
    expect send("ann", "NEXT").starts_with("LISTEN s1 words={words} ")
    reply = send("ann", "ANSWER s1 {attempt}")
    expect reply.lines()[words..] == ["DONE s1 {text}"]
  })
}

test "an attempt may use any keyboard's apostrophe" {
  with_ann_listening_to("Je bois de l'eau.", _ => {
    expect send("ann", "ANSWER s1 je bois de l{each("´", "‘", "`")}eau").lines() == [
      "WORD 1 right je",
      "WORD 2 right bois",
      "WORD 3 right de",
      "WORD 4 right l'eau",
      "DONE s1 Je bois de l'eau.",
    ]
  })
}

test "a sentence may use any keyboard's apostrophe, which is a quote outside a word" {
  with_ann_listening_to("Il dit ‘non’ à l´eau.", _ => {
    expect send("ann", "NEXT") == "LISTEN s1 words=5 due=0 new=5"
    expect send("ann", "ANSWER s1 il dit non à l'eau")
      .ends_with("\nWORD 5 right l'eau\nDONE s1 Il dit ‘non’ à l´eau.")
  })
}

test "an abbreviation is one word, with or without its full stops" {
  with_ann_listening_to("I live in the U.S.A.", _ => {
    expect send("ann", "NEXT") == "LISTEN s1 words=5 due=0 new=5"
    expect send("ann", "ANSWER s1 i live in the {each("USA", "u.s.a.")}")
      .ends_with("\nWORD 5 right usa\nDONE s1 I live in the U.S.A.")
    expect levels("ann") == "i:1 in:1 live:1 the:1 usa:1"
  })
}

test "an abbreviation is one blank, and a FIX that spells it out is one word" {
  with_ann_listening_to("I live in the U.S.A.", _ => {
    expect send("ann", "ANSWER s1 i live in the")
      .ends_with("\nGAP s1 at=5 words=1 tries=3 I live in the [___].")
    expect send("ann", "FIX s1 {each("u s b", "uk u s a", "usa usa")}") == "ERR long"
    expect send("ann", "FIX s1 {each("USA", "U.S.A.", "U. S. A.")}")
      == "WORD 5 right usa\nDONE s1 I live in the U.S.A."
  })
}

test "punctuation inside a word can be left out or put in" {
  (text, words, attempt) = each(
    ("I wake at 7 a.m.", 5, "i wake at 7 am"),
    ("It costs 1,000 euros.", 4, "it costs 1000 euros"),
    ("Vaig al col·legi.", 3, "vaig al collegi"),
    ("Ինչպե՞ս ես։", 2, "ինչպես ես"),
    ("I live in the USA.", 5, "i live in the U.S.A."),
  )
  expect_all_right(text, words, attempt)
}

test "punctuation between words can be typed with or without a space" {
  (text, words, attempt) = each(
    ("Il dort.", 2, "il,dort"),
    ("Il dort.", 2, "il.dort"),
    ("J. K. Rowling writes.", 4, "J.K. Rowling writes"),
    ("J.K. Rowling writes.", 3, "J. K. Rowling writes"),
    ("Il y en a. À demain.", 6, "il y en a.à demain"),
    ("It costs 1 000 euros.", 5, "it costs 1,000 euros"),
  )
  expect_all_right(text, words, attempt)
}

test "a longer abbreviation is only cut if each of its pieces is a word of the sentence" {
  (text, attempt, ending) = each(
    (
      "It is the U.S. flag.",
      "it is the U.S.A. flag",
      "WORD 4 misspelled usa\nWORD 5 right flag\nGAP ",
    ),
    (
      "It is a U.S. state.",
      "it is a U.S.A. state",
      "WORD 4 right us\nWORD 5 right state\nEXTRA a\nDONE ",
    ),
  )
  with_ann_listening_to(text, _ => {
    reply = send("ann", "ANSWER s1 {attempt}")
    expect reply.lines()[..3].all(line => line.contains(" right ")) and reply.contains(ending)
  })
}

test "a decimal comma still separates two words" {
  with_ann_listening_to("Il pèse 3,5 kilos.", _ => {
    expect send("ann", "NEXT").starts_with("LISTEN s1 words=5 ")
    expect send("ann", "ANSWER s1 il pèse 35 kilos").contains("\nGAP s1 at=3 words=2 ")
  })
}

test "stress marks, numbers and elided words have to be typed as they're written" {
  (text, attempt, mistakes) = each(
    ("Она́ до́ма.", "она дома", "WORD 1 accent она\nWORD 2 accent дома\n"),
    ("Il a 5 ans.", "il a cinq ans", "WORD 3 missed\nWORD 4 right ans\nEXTRA cinq\n"),
    ("Je pense qu'il dort.", "je pense il dort", "WORD 3 missed\nWORD 4 right dort\nEXTRA il\n"),
  )
  with_ann_listening_to(text, _ => { expect send("ann", "ANSWER s1 {attempt}").contains(mistakes) })
}

test "a fraction sign and a minus sign aren't graded" {
  (text, words, attempt) =
    each(("Add ½ cup.", 2, "add cup"), ("Il fait -5 degrés.", 4, "il fait 5 degrés"))
  expect_all_right(text, words, attempt)
}

test "a printer's ligature is its plain letters, in a sentence or an attempt" {
  (text, attempt) = each(("La \u{fb01}n.", "la fin"), ("La fin.", "la \u{fb01}n"))
  with_ann_listening_to(text, _ => {
    expect send("ann", "ANSWER s1 {attempt}") == "WORD 1 right la\nWORD 2 right fin\nDONE s1 {text}"
    expect levels("ann") == "fin:1 la:1"
  })
}

test "a letter that only looks like a ligature still has to be typed" {
  (text, attempt) = each(("Mon cœur.", "coeur"), ("Ex æquo.", "aequo"), ("Die Maße.", "masse"))
  with_ann_listening_to(text, _ => {
    expect send("ann", "ANSWER s1 {attempt}").contains("\nWORD 2 accent {attempt}\n")
  })
}

test "a Chinese, Japanese or Thai sentence needs spaces, and so can't get past the allowance" {
  with_server(() => {
    for text in ["我今天看到了一只黑猫。", "私はコーヒーを飲みます。", "ฉันชอบแมว"] {
      expect send("staff", "ADD zh s1 {text}") == "ERR bad"
    }

    expect send("staff", "ADD fr s1 Bonjour.\nADD ko s1 안녕하세요.") == "OK\nOK"
    expect send("staff", "ADD zh s1 我 喜欢 猫。") == "OK"
    log_in("ann", "ann", enroll("ann"), "zh")
    expect send("ann", "ALLOW 2\nNEXT") == "OK\nNONE due=0 needs=3"
  })
}

test "a Lao, Khmer or Burmese sentence needs spaces, which a zero-width one isn't" {
  with_ann_listening_to("ຂ້ອຍ ມັກ ແມວ ຫຼາຍ", _ => {
    khmer = ["ខ្ញុំ", "ចូលចិត្ត", "ឆ្មា", "ណាស់"].join("\u{200b}")
    for text in ["ຂ້ອຍມັກແມວຫຼາຍ", "ကျွန်တော်ကြောင်ကိုချစ်တယ်", khmer[..]] {
      expect send("staff", "ADD fr s2 {text}\nEDIT fr s1 {text}") == "ERR bad\nERR bad"
    }

    expect send("ann", "NEXT\nANSWER s1 ມັກ ແມວ ຫຼາຍ").lines() == [
      "LISTEN s1 words=4 due=0 new=4",
      "WORD 1 missed",
      "WORD 2 right ມັກ",
      "WORD 3 right ແມວ",
      "WORD 4 right ຫຼາຍ",
      "GAP s1 at=1 words=1 tries=3 [___] ມັກ ແມວ ຫຼາຍ",
    ]
  })
}
