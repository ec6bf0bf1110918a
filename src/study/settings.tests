import ../fixtures { ann, state_with }
import ./steps { ask, attempt }

test "lowering the allowance withdraws a sentence only if it no longer fits" {
  var state = state_with(["Un deux."])
  _ = ask(edit state)
  set_allowance(edit state, ann(state), 2)
  expect state.exercises.size() == 1
  set_allowance(edit state, ann(state), 1)
  expect ask(edit state) == "NONE due=0 needs=2"
}

test "lowering the allowance leaves an answered sentence open" {
  var state = state_with(["Un deux."])
  _ = ask(edit state)
  _ = attempt(edit state, "")
  set_allowance(edit state, ann(state), 0)
  expect ask(edit state) == "GAP s0 at=1 words=2 tries=3 [___ ___]."
}
