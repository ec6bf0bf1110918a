import ../fixtures { ann, start, state_with }
import ../progress
import ./steps { ask, attempt, retype, schedule }

// Returns a state in which "le", "chat" and "dort" are at level 2 and due, and s0 is open.
fn reviewing(texts: [Str]) -> State {
  var state = state_with(texts)
  for word in ["le", "chat", "dort"] {
    learned = cards.review(none, :remembered, start - 200h)
    state.cards.put(("ann", "fr", word), cards.review(learned, :remembered, start - 100h))
  }

  expect ask(edit state).starts_with("LISTEN s0 ")
  state
}

test "mistakes are corrected one part at a time, which leaves the schedule as it was" {
  var state = reviewing(["Le chat dort."])
  expect show(edit state, ann(state), "s0", start) fails :stale
  expect retype(edit state, "le") fails :stale
  expect attempt(edit state, "chat dor").ends_with("\nGAP s0 at=1 words=1 tries=3 [___] chat ___.")
  expect schedule(state) == "chat:3:188 dort:1:20 le:0:20"
  expect attempt(edit state, "le chat dort") fails :stale

  expect retype(edit state, "le") == "WORD 1 right le\nGAP s0 at=3 words=1 tries=3 Le chat [___]."
  expect retype(edit state, "dors")
    == "WORD 3 misspelled dors\nGAP s0 at=3 words=1 tries=2 Le chat [___]."
  expect retype(edit state, "dort") == "WORD 3 right dort\nDONE s0 Le chat dort."
  expect schedule(state) == "chat:3:188 dort:1:20 le:0:20"
}

test "a word that's shown, on request or after three tries, is forgotten though it's copied" {
  var state = reviewing(["Le chat dort."])
  _ = attempt(edit state, "le chat dor")
  if each(true, false) {
    _ = show(edit state, ann(state), "s0", start)
  } else {
    for _ in 0..3 { _ = retype(edit state, "dors") }
  }

  expect ask(edit state) == "COPY s0 at=3 words=1 Le chat [dort]."
  expect retype(edit state, "dors").ends_with("\nCOPY s0 at=3 words=1 Le chat [dort].")
  expect retype(edit state, "dort").ends_with("\nDONE s0 Le chat dort.")
  expect schedule(state) == "chat:3:188 dort:0:20 le:3:188"
}

test "a word that was shown earns nothing in the next sentence, even days into its exercise" {
  var state = reviewing(["Le chat dort.", "Il dort."])
  _ = attempt(edit state, "le chat")
  _ = show(edit state, ann(state), "s0", start)

  later = start + 72h
  expect ask(edit state, later) == "COPY s0 at=3 words=1 Le chat [dort]."
  exercises.skip(edit state, ann(state), "s0", later)
  expect ask(edit state, later + 1m) == "LISTEN s1 words=2 due=0 new=1"
  _ = attempt(edit state, "il dort", later + 1m)
  expect schedule(state) == "chat:3:188 dort:0:73 il:1:116 le:3:188"
}

test "a sentence that was answered before days were counted is finished with no day running" {
  var state = state_with(["Il dort."])
  _ = ask(edit state)
  _ = attempt(edit state, "il")
  state.days = State {}.days  // This is what the table is opened as.
  expect progress.day_status(state, ann(state), start) == "OK new=0 sentences=0"
  expect retype(edit state, "dort").ends_with("\nDONE s0 Il dort.")
  expect progress.day_status(state, ann(state), start) == "OK new=0 sentences=0"
}
