import ../fixtures { ann, start, state_with }
import ./settings
import ./steps { ask, attempt, schedule }

test "a perfect answer ends the exercise, and its words come back when they're due" {
  var state = state_with(["Le chat, le chat !"])
  _ = ask(edit state)
  expect attempt(edit state, "le chat LE CHAT")
    == "WORD 1 right le\nWORD 2 right chat\nWORD 3 right le\nWORD 4 right chat\nDONE s0 Le chat, le chat !"
  expect schedule(state) == "chat:1:44 le:1:44"
  expect answer(edit state, ann(state), "s0", [], start) fails :stale
  expect ask(edit state, start + 43h) == "NONE due=0"
  expect ask(edit state, start + 44h) == "LISTEN s0 words=4 due=2 new=0"
}

test "each word is scheduled by its own marks" {
  var state = state_with(["Le vieux chat a été très sage, le soir."])
  settings.set_allowance(edit state, ann(state), 8)
  _ = ask(edit state)
  _ = attempt(edit state, "le vieux chat a été très sage le soir")
  _ = ask(edit state, start + 100h)
  _ = attempt(edit state, "le vieux chat a été très sage le soir", start + 100h)
  _ = ask(edit state, start + 200h)
  reply = attempt(edit state, "le vieu chat a ete sage très soir oui", start + 200h)
  expect reply.lines()[..10] == [
    "WORD 1 right le",
    "WORD 2 misspelled vieu",
    "WORD 3 right chat",
    "WORD 4 right a",
    "WORD 5 accent ete",
    "WORD 6 swapped très",
    "WORD 7 right sage",
    "WORD 8 missed",
    "WORD 9 right soir",
    "EXTRA oui",
  ]
  expect schedule(state)
    == "a:3:388 chat:3:388 le:0:220 sage:3:388 soir:3:388 très:1:220 vieux:1:220 été:1:220"
}

test "omissions beside other mistakes cost the correct words nothing" {
  var state = state_with(["Le vieux chat et le chien dorment ici."])
  settings.set_allowance(edit state, ann(state), 7)
  _ = ask(edit state)
  _ = attempt(edit state, "le chat euh le chein ici")
  expect schedule(state) == "chat:1:44 chien:0:20 dorment:0:20 et:0:20 ici:1:44 le:1:44 vieux:0:20"
}

test "a right word that's typed beside another spelling of it is scheduled as a slip" {
  var state = state_with(["Il a mangé."])
  _ = ask(edit state)
  expect attempt(edit state, "il a à mangé manger")
    == "WORD 1 right il\nWORD 2 right a\nWORD 3 right mangé\nEXTRA à\nEXTRA manger\nDONE s0 Il a mangé."
  expect schedule(state) == "a:0:20 il:1:44 mangé:0:20"
}

test "listing spellings costs one level, even if the word isn't due" {
  var state = state_with(["Il a mangé."])
  for hours in [0, 100, 200] {
    _ = ask(edit state, start + 1h * hours)
    _ = attempt(edit state, "il a mangé", start + 1h * hours)
  }

  expect schedule(state) == "a:3:388 il:3:388 mangé:3:388"
  fixtures.add_course(edit state, "fr", ["Il a mangé.", "Il a bien mangé."])
  _ = ask(edit state, start + 300h)
  _ = attempt(edit state, "il a à bien mangé manger", start + 300h)
  expect schedule(state) == "a:2:320 bien:1:344 il:3:388 mangé:2:320"
}

test "only a near miss that's next to a right word costs it anything" {
  for (text, typed, expected) in [
    ("Il pleut.", "il pleu pleux pleut", "il:1:44 pleut:0:20"),
    ("Il pleut.", "il pleut pleut", "il:1:44 pleut:1:44"),
    ("Il pleut.", "il pleu euh pleut", "il:1:44 pleut:1:44"),
    ("Je dors bien.", "je ne dors pas bien", "bien:1:44 dors:1:44 je:1:44"),
    (
      "Il a parlé avec Marie.",
      "il a parlé à marie",
      "a:1:44 avec:0:20 il:1:44 marie:1:44 parlé:1:44",
    ),
    ("Il a à manger.", "il a à manger", "a:1:44 il:1:44 manger:1:44 à:1:44"),
  ] {
    var state = state_with([text])
    settings.set_allowance(edit state, ann(state), 50)
    _ = ask(edit state)
    _ = attempt(edit state, typed)
    expect schedule(state) == expected
  }
}

// Each of these is typed as an extra word, and hedges the word that it's paired with, if any.
const extras: List<(Text, Text)> = [
  ("à", "a"),
  ("deja", "déjà"),
  ("vue", ""),
  ("lu", ""),
  ("vû", "vu"),
  ("chta", "chat"),
  ("euh", ""),
]

test "wherever two extra words go, just the words that they hedge lose their level" {
  heard: List<Text> = ["chat", "a", "déjà", "vu"]
  var state = state_with([heard.join(" ")])
  settings.set_allowance(edit state, ann(state), 4)
  _ = ask(edit state)

  var typed = copy heard
  for _ in 0..2 {
    typed.insert(each(0..typed.size + 1), extras[each(0..extras.size)].0)
  }

  _ = attempt(edit state, typed.join(" "))
  for j, word in typed {
    if not heard.has(word) { continue }
    is_hedged = extras.any(((extra, target)) => {
      target == word and (typed.get(j - 1) == extra or typed.get(j + 1) == extra)
    })

    expect schedule(state).words().has(if is_hedged { "{word}:0:20" } else { "{word}:1:44" })
  }
}
