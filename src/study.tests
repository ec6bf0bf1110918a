import ./fixtures { ann, start, state_with }
import ./progress

// Returns the reply to NEXT.
fn ask(edit state: State, now: Moment = start) -> Text {
  proposal = propose(state, ann(state), now)
  next(edit state, ann(state), proposal, now)?.line() else panic("the proposal was refused")
}

fn open_id(state: State) -> SentenceId {
  state.exercises.get(("ann", "fr"))?.id else panic("no sentence is open")
}

fn typed_words(text: Str) -> List<Text> { sentences.parse_attempt(text).map(word => word.key) }

// Answers the open sentence, and returns the reply.
fn attempt(edit state: State, text: Str, now: Moment = start) -> Text {
  answer(edit state, ann(state), open_id(state), typed_words(text), now).lines()
}

// Retypes the current part, and returns the reply.
fn retype(edit state: State, text: Str, now: Moment = start) -> Text {
  fix(edit state, ann(state), open_id(state), typed_words(text), now).lines()
}

// Shows each word's level, and how many hours after `start` it's due.
fn schedule(state: State) -> Text {
  rows = state.cards.all().to_list()
  rows.map(((key, card)) => "{key.2}:{card.level}:{(card.due - start) / 1h}").join(" ")
}

test "a perfect answer ends the exercise, and its words come back when they're due" {
  var state = state_with(["Le chat, le chat !"])
  _ = ask(edit state)
  expect attempt(edit state, "le chat LE CHAT")
    == "WORD 1 right le\nWORD 2 right chat\nWORD 3 right le\nWORD 4 right chat\nDONE s0 Le chat, le chat !"
  expect schedule(state) == "chat:1:44 le:1:44"
  expect answer(edit state, ann(state), "s0", [], start) fails :stale
  expect ask(edit state, start + 43h) == "NONE due=0"
  expect ask(edit state, start + 44h) == "LISTEN s0 words=4 due=2 new=0"
}

test "each word is scheduled by its own marks" {
  var state = state_with(["Le vieux chat a été très sage, le soir."])
  set_allowance(edit state, ann(state), 8)
  _ = ask(edit state)
  _ = attempt(edit state, "le vieux chat a été très sage le soir")
  _ = ask(edit state, start + 100h)
  _ = attempt(edit state, "le vieux chat a été très sage le soir", start + 100h)
  _ = ask(edit state, start + 200h)
  reply = attempt(edit state, "le vieu chat a ete sage très soir oui", start + 200h)
  expect reply.lines()[..10] == [
    "WORD 1 right le",
    "WORD 2 misspelled vieu",
    "WORD 3 right chat",
    "WORD 4 right a",
    "WORD 5 accent ete",
    "WORD 6 swapped très",
    "WORD 7 right sage",
    "WORD 8 missed",
    "WORD 9 right soir",
    "EXTRA oui",
  ]
  expect schedule(state)
    == "a:3:388 chat:3:388 le:0:220 sage:3:388 soir:3:388 très:1:220 vieux:1:220 été:1:220"
}

test "omissions beside other mistakes cost the correct words nothing" {
  var state = state_with(["Le vieux chat et le chien dorment ici."])
  set_allowance(edit state, ann(state), 7)
  _ = ask(edit state)
  _ = attempt(edit state, "le chat euh le chein ici")
  expect schedule(state) == "chat:1:44 chien:0:20 dorment:0:20 et:0:20 ici:1:44 le:1:44 vieux:0:20"
}

test "a right word that's typed beside another spelling of it is scheduled as a slip" {
  var state = state_with(["Il a mangé."])
  _ = ask(edit state)
  expect attempt(edit state, "il a à mangé manger")
    == "WORD 1 right il\nWORD 2 right a\nWORD 3 right mangé\nEXTRA à\nEXTRA manger\nDONE s0 Il a mangé."
  expect schedule(state) == "a:0:20 il:1:44 mangé:0:20"
}

test "listing spellings costs one level, even if the word isn't due" {
  var state = state_with(["Il a mangé."])
  for hours in [0, 100, 200] {
    _ = ask(edit state, start + 1h * hours)
    _ = attempt(edit state, "il a mangé", start + 1h * hours)
  }

  expect schedule(state) == "a:3:388 il:3:388 mangé:3:388"
  fixtures.add_course(edit state, "fr", ["Il a mangé.", "Il a bien mangé."])
  _ = ask(edit state, start + 300h)
  _ = attempt(edit state, "il a à bien mangé manger", start + 300h)
  expect schedule(state) == "a:2:320 bien:1:344 il:3:388 mangé:2:320"
}

test "only a near miss that's next to a right word costs it anything" {
  for (text, typed, expected) in [
    ("Il pleut.", "il pleu pleux pleut", "il:1:44 pleut:0:20"),
    ("Il pleut.", "il pleut pleut", "il:1:44 pleut:1:44"),
    ("Il pleut.", "il pleu euh pleut", "il:1:44 pleut:1:44"),
    ("Je dors bien.", "je ne dors pas bien", "bien:1:44 dors:1:44 je:1:44"),
    (
      "Il a parlé avec Marie.",
      "il a parlé à marie",
      "a:1:44 avec:0:20 il:1:44 marie:1:44 parlé:1:44",
    ),
    ("Il a à manger.", "il a à manger", "a:1:44 il:1:44 manger:1:44 à:1:44"),
  ] {
    var state = state_with([text])
    set_allowance(edit state, ann(state), 50)
    _ = ask(edit state)
    _ = attempt(edit state, typed)
    expect schedule(state) == expected
  }
}

// Each of these is typed as an extra word, and hedges the word that it's paired with, if any.
const extras: List<(Text, Text)> = [
  ("à", "a"),
  ("deja", "déjà"),
  ("vue", ""),
  ("lu", ""),
  ("vû", "vu"),
  ("chta", "chat"),
  ("euh", ""),
]

test "wherever two extra words go, just the words that they hedge lose their level" {
  heard: List<Text> = ["chat", "a", "déjà", "vu"]
  var state = state_with([heard.join(" ")])
  set_allowance(edit state, ann(state), 4)
  _ = ask(edit state)

  var typed = copy heard
  for _ in 0..2 {
    typed.insert(each(0..typed.size + 1), extras[each(0..extras.size)].0)
  }

  _ = attempt(edit state, typed.join(" "))
  for j, word in typed {
    if not heard.has(word) { continue }
    is_hedged = extras.any(((extra, target)) => {
      target == word and (typed.get(j - 1) == extra or typed.get(j + 1) == extra)
    })

    expect schedule(state).words().has(if is_hedged { "{word}:0:20" } else { "{word}:1:44" })
  }
}

test "a sentence stays open until it's skipped, and then rests for an hour" {
  var state = state_with(["Un deux.", "Un, un, deux, trois."])
  for _ in 0..2 { expect ask(edit state) == "LISTEN s0 words=2 due=0 new=2" }

  expect skip(edit state, ann(state), "s1", start) fails :stale
  skip(edit state, ann(state), "s0", start)
  expect skip(edit state, ann(state), "s0", start) fails :stale
  expect ask(edit state) == "LISTEN s1 words=4 due=0 new=3"

  skip(edit state, ann(state), "s1", start)
  expect ask(edit state) == "NONE due=0"
  expect ask(edit state, start + 1h) == "LISTEN s0 words=2 due=0 new=2"
  expect state.cards.size() == 0
}

test "lowering the allowance withdraws a sentence only if it no longer fits" {
  var state = state_with(["Un deux."])
  _ = ask(edit state)
  set_allowance(edit state, ann(state), 2)
  expect state.exercises.size() == 1
  set_allowance(edit state, ann(state), 1)
  expect ask(edit state) == "NONE due=0 needs=2"
}

test "lowering the allowance leaves an answered sentence open" {
  var state = state_with(["Un deux."])
  _ = ask(edit state)
  _ = attempt(edit state, "")
  set_allowance(edit state, ann(state), 0)
  expect ask(edit state) == "GAP s0 at=1 words=2 tries=3 [___ ___]."
}

test "a proposal that's out of date is refused" {
  var state = state_with(["Un deux trois quatre.", "Un."])
  _ = ask(edit state)
  skip(edit state, ann(state), "s1", start)
  for id in ["s0", "s1", "gone"] {
    expect next(edit state, ann(state), :introduce(fixtures.name(id)), start) is none
  }
}

test "a review isn't begun once another device has reviewed its words" {
  var state = state_with(["Un.", "Un deux trois.", "Oui."])
  for word in ["un", "deux", "oui"] {
    state.cards.put(("ann", "fr", word), cards.review(none, :remembered, start - 100h))
  }

  set_allowance(edit state, ann(state), 0)
  proposal = propose(state, ann(state), start)  // This is for s0.
  set_allowance(edit state, ann(state), 1)
  expect ask(edit state) == "LISTEN s1 words=3 due=2 new=1"
  _ = attempt(edit state, "un deux trois")
  expect next(edit state, ann(state), proposal, start) is none
  expect ask(edit state) == "LISTEN s2 words=1 due=1 new=0"
}

// Returns a state in which "le", "chat" and "dort" are at level 2 and due, and s0 is open.
fn reviewing(texts: [Str]) -> State {
  var state = state_with(texts)
  for word in ["le", "chat", "dort"] {
    learned = cards.review(none, :remembered, start - 200h)
    state.cards.put(("ann", "fr", word), cards.review(learned, :remembered, start - 100h))
  }

  expect ask(edit state).starts_with("LISTEN s0 ")
  state
}

test "mistakes are corrected one part at a time, which leaves the schedule as it was" {
  var state = reviewing(["Le chat dort."])
  expect show(edit state, ann(state), "s0", start) fails :stale
  expect retype(edit state, "le") fails :stale
  expect attempt(edit state, "chat dor").ends_with("\nGAP s0 at=1 words=1 tries=3 [___] chat ___.")
  expect schedule(state) == "chat:3:188 dort:1:20 le:0:20"
  expect attempt(edit state, "le chat dort") fails :stale

  expect retype(edit state, "le") == "WORD 1 right le\nGAP s0 at=3 words=1 tries=3 Le chat [___]."
  expect retype(edit state, "dors")
    == "WORD 3 misspelled dors\nGAP s0 at=3 words=1 tries=2 Le chat [___]."
  expect retype(edit state, "dort") == "WORD 3 right dort\nDONE s0 Le chat dort."
  expect schedule(state) == "chat:3:188 dort:1:20 le:0:20"
}

test "a word that's shown, on request or after three tries, is forgotten though it's copied" {
  var state = reviewing(["Le chat dort."])
  _ = attempt(edit state, "le chat dor")
  if each(true, false) {
    _ = show(edit state, ann(state), "s0", start)
  } else {
    for _ in 0..3 { _ = retype(edit state, "dors") }
  }

  expect ask(edit state) == "COPY s0 at=3 words=1 Le chat [dort]."
  expect retype(edit state, "dors").ends_with("\nCOPY s0 at=3 words=1 Le chat [dort].")
  expect retype(edit state, "dort").ends_with("\nDONE s0 Le chat dort.")
  expect schedule(state) == "chat:3:188 dort:0:20 le:3:188"
}

test "a word that was shown earns nothing in the next sentence, even days into its exercise" {
  var state = reviewing(["Le chat dort.", "Il dort."])
  _ = attempt(edit state, "le chat")
  _ = show(edit state, ann(state), "s0", start)

  later = start + 72h
  expect ask(edit state, later) == "COPY s0 at=3 words=1 Le chat [dort]."
  skip(edit state, ann(state), "s0", later)
  expect ask(edit state, later + 1m) == "LISTEN s1 words=2 due=0 new=1"
  _ = attempt(edit state, "il dort", later + 1m)
  expect schedule(state) == "chat:3:188 dort:0:73 il:1:116 le:3:188"
}

test "a sentence that was answered before days were counted is finished with no day running" {
  var state = state_with(["Il dort."])
  _ = ask(edit state)
  _ = attempt(edit state, "il")
  state.days = State {}.days  // This is what the table is opened as.
  expect progress.day_status(state, ann(state), start) == "OK new=0 sentences=0"
  expect retype(edit state, "dort").ends_with("\nDONE s0 Il dort.")
  expect progress.day_status(state, ann(state), start) == "OK new=0 sentences=0"
}
