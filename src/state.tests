// These tests break each rule in `State.rules` on purpose, which the commands never do.
import ./fixtures { start }

// Ann is listening to a sentence of four words. She knows "un", which is due after `due_in`.
fn listening(due_in: Duration = 0s) -> State {
  var state = State {}
  exercise = Exercise { id: "s0", sentence: Sentence.parse("un deux trois quatre") }
  state.exercises.put(("ann", "fr"), exercise)
  state.cards.put(("ann", "fr", "un"), cards.review(none, :forgotten, start + due_in - 20h))
  state
}

fn may_change(before: State, change: fn(edit State)) -> Bool {
  var after = copy before, tx = saved_state.fake_tx("", start)
  change(edit after)
  saved_state.run_rules(before, after, edit tx)
  tx.broken_rule is none
}

fn close(edit state: State) {
  state.exercises.remove(("ann", "fr"))
  state.hearings.put(("ann", "fr", "s0"), Hearing { at: start })
}

// Returns whether the rules let one change bring these words to level 1, and close the exercise.
fn may_promote(before: State, words: [Str], closes: Bool = true) -> Bool {
  may_change(before, (edit after) => {
    for word in words {
      after.cards.put(("ann", "fr", word), cards.review(none, :remembered, start))
    }

    if closes { close(edit after) }
  })
}

fn correcting() -> State {
  var state = listening()
  expect state.exercises.update(("ann", "fr"), exercise => { exercise.correction = Correction([]) })
  state
}

test "a level only rises for a due word of the sentence, as its first attempt is graded" {
  expect may_promote(listening(), ["un", "deux"])
  expect not may_promote(listening(due_in: 1ms), ["un"])
  expect not may_promote(listening(), ["cinq"])
  expect not may_promote(listening(), ["un"], closes: false)
  expect not may_promote(correcting(), ["un"])
}

test "a level doesn't rise within an hour after its word was shown" {
  var state = listening()
  state.record_sightings("ann", ["un", "deux"], start - 1h + 1ms)
  state.record_sightings("ann", ["trois"], start - 1h)
  state.record_sightings("bo", ["quatre"], start)
  expect not may_promote(state, [each("un", "deux")])
  expect may_promote(state, ["trois", "quatre"])
}

test "a change can't add more words than the allowance" {
  var state = listening()
  state.preferences.put(("ann", "fr"), Preferences { allowance: 2 })
  expect may_promote(state, ["un", "deux", "trois"])
  expect not may_promote(state, ["deux", "trois", "quatre"])
}

test "a card can't be removed, or moved to within an hour" {
  key: CardKey = ("ann", "fr", "un")
  expect not may_change(listening(), (edit state) => state.cards.remove(key))
  for due_in in [1h - 1ms, 1h] {
    card = cards.review(none, :forgotten, start + due_in - 20h)
    expect may_change(listening(5h), (edit state) => state.cards.put(key, card)) == (due_in == 1h)
  }
}

test "a sighting can't be removed or backdated" {
  var before = listening()
  before.record_sightings("ann", ["un"], start - 1m)
  expect may_change(before, (edit state) => state.record_sightings("ann", ["un"], start))
  expect not may_change(before, (edit state) => state.record_sightings("ann", ["un"], start - 2m))
  expect not may_change(before, (edit state) => state.sightings.remove(("ann", "un")))
}

test "an answered sentence can be closed, but not withdrawn, replaced or reopened" {
  key: (Name, Course) = ("ann", "fr")
  expect may_change(correcting(), close)
  expect may_change(listening(), (edit state) => state.exercises.remove(key))
  expect not may_change(correcting(), (edit state) => state.exercises.remove(key))
  expect not may_change(correcting(), (edit state) => {
    _ = state.exercises.update(key, open => { open.id = "s1" })
  })

  expect not may_change(correcting(), (edit state) => {
    _ = state.exercises.update(key, open => { open.correction = none })
  })
}
