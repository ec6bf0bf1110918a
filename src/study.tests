import ./fixtures { ann, start, state_with }

// Returns the reply to NEXT.
fn ask(edit state: State, now: Moment = start) -> Text {
  proposed: SentenceId? = match picking.pick(state, ann(state), now) {
    :sentence(id) => id
    :nothing(_, _) => none
  }

  next(edit state, ann(state), proposed, now)?.line() else "NONE"
}

test "a sentence stays open until it's skipped, and then rests for an hour" {
  var state = state_with(["Un deux.", "Un, un, deux, trois."])
  for _ in 0..2 { expect ask(edit state) == "LISTEN s0 words=2 due=0 new=2" }

  expect skip(edit state, ann(state), "s1", start) fails :stale
  skip(edit state, ann(state), "s0", start)
  expect skip(edit state, ann(state), "s0", start) fails :stale
  expect ask(edit state) == "LISTEN s1 words=4 due=0 new=3"

  skip(edit state, ann(state), "s1", start)
  expect ask(edit state) == "NONE"
  expect ask(edit state, start + 1h) == "LISTEN s0 words=2 due=0 new=2"
  expect state.cards.size() == 0
}

test "lowering the allowance withdraws a sentence only if it no longer fits" {
  var state = state_with(["Un deux."])
  _ = ask(edit state)
  set_allowance(edit state, ann(state), 2)
  expect state.exercises.size() == 1
  set_allowance(edit state, ann(state), 1)
  expect ask(edit state) == "NONE"
}

test "a proposal that's out of date is refused" {
  var state = state_with(["Un deux trois quatre.", "Un."])
  _ = ask(edit state)
  skip(edit state, ann(state), "s1", start)
  for id in ["s0", "s1", "gone"] {
    expect next(edit state, ann(state), fixtures.name(id), start) is none
  }
}
