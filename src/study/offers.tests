import ../cards
import ../fixtures { ann, start, state_with }
import ./settings
import ./steps { ask, attempt }

test "a proposal that's out of date is refused" {
  var state = state_with(["Un deux trois quatre.", "Un."])
  _ = ask(edit state)
  exercises.skip(edit state, ann(state), "s1", start)
  for id in ["s0", "s1", "gone"] {
    expect next(edit state, ann(state), :introduction(fixtures.name(id)), start) is none
  }
}

test "a review isn't begun once another device has reviewed its words" {
  var state = state_with(["Un.", "Un deux trois.", "Oui."])
  for word in ["un", "deux", "oui"] {
    state.cards.put(("ann", "fr", word), cards.review(none, :remembered, start - 100h))
  }

  settings.set_allowance(edit state, ann(state), 0)
  proposal = propose(state, ann(state), start)  // This is for s0.
  settings.set_allowance(edit state, ann(state), 1)
  expect ask(edit state) == "LISTEN s1 words=3 due=2 new=1"
  _ = attempt(edit state, "un deux trois")
  expect next(edit state, ann(state), proposal, start) is none
  expect ask(edit state) == "LISTEN s2 words=1 due=1 new=0"
}
