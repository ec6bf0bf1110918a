import ../fixtures { ann, start, state_with }
import ./steps { ask }

test "a sentence stays open until it's skipped, and then rests for an hour" {
  var state = state_with(["Un deux.", "Un, un, deux, trois."])
  for _ in 0..2 { expect ask(edit state) == "LISTEN s0 words=2 due=0 new=2" }

  expect skip(edit state, ann(state), "s1", start) fails :stale
  skip(edit state, ann(state), "s0", start)
  expect skip(edit state, ann(state), "s0", start) fails :stale
  expect ask(edit state) == "LISTEN s1 words=4 due=0 new=3"

  skip(edit state, ann(state), "s1", start)
  expect ask(edit state) == "NONE due=0"
  expect ask(edit state, start + 1h) == "LISTEN s0 words=2 due=0 new=2"
  expect state.cards.size() == 0
}
