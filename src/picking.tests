import ./cards
import ./fixtures { ann, name, start, state_with }
import ./state { Allowance, Hearing }
import ./study

// Ann has met every word that begins with d, which is due, or with k, which isn't.
fn course(texts: [Str], allowance: Allowance = 3) -> State {
  var state = state_with(texts)
  study.set_allowance(edit state, ann(state), allowance)
  for text in texts {
    for word in text.words() {
      if word.starts_with("n") { continue }
      reviewed = if word.starts_with("d") { start - 72h } else { start }
      state.cards.put(("ann", "fr", word), cards.review(none, :remembered, reviewed))
    }
  }

  state
}

fn picked(state: State) -> Text {
  match pick(state, ann(state), start) {
    :review(id) | :introduction(id) => id
    :nothing(due, needed, _) => "{due} due, needs {needed else -1}"
    :rest(due, _) => "{due} due, rests"
  }
}

fn hear(edit state: State, id: Str, ago: Duration) {
  state.hearings.put(("ann", "fr", name(id)), Hearing { at: start - ago })
}

test "more due words win, and each counts once" {
  expect picked(course(["d1 k1", "d1 d2 d3 k1", "d1 d2"])) == "s1"
  expect picked(course(["d1 d1 d1", "d1 d2"])) == "s1"
}

test "one more due word is worth one new word, but not three" {
  expect picked(course(["d1 d2 n1", "d1 d2 k1 k2"])) == "s1"
  expect picked(course(["d1", "d1 d2 n1"])) == "s1"
  expect picked(course(["d1 d2 n1 n2 n3", "d1"])) == "s1"
}

test "reviews come first, and then the sentence with the fewest new words" {
  expect picked(course(["n1", "d1 n1 n2 n3 n4"], allowance: 4)) == "s1"
  expect picked(course(["k1", "n1 n2", "k1 k2 n1"])) == "s2"
}

test "a sentence over the allowance isn't picked, however many due words it has" {
  expect picked(course(["d1 d2 d3 d4 n1 n2", "d1 n1 n1"], allowance: 1)) == "s1"
  expect picked(course(["d1 n1 n2 n3", "d2 n1 n2", "k1"], allowance: 1)) == "2 due, needs 2"
  expect picked(course(["n1"], allowance: 0)) == "0 due, needs 1"
}

test "there's nothing to pick when no word is due or new" {
  expect picked(course(["k1 k2"])) == "0 due, needs -1"
  expect picked(course([])) == "0 due, needs -1"
}

test "a tie goes to the sentence heard longest ago, then the shortest, then the first id" {
  var state = course(["d1 k1 k2", "d1 k1", "d1 k2"])
  expect picked(state) == "s1"
  hear(edit state, "s1", 48h)
  hear(edit state, "s2", 72h)
  expect picked(state) == "s0"
  hear(edit state, "s0", 24h)
  expect picked(state) == "s2"
}

test "a sentence isn't picked twice in an hour" {
  var state = course(["d1 d2", "d1"])
  hear(edit state, "s0", 59m)
  expect picked(state) == "s1"
  hear(edit state, "s0", 1h)
  expect picked(state) == "s0"
}

test "other courses and other learners make no difference" {
  var state = course(["n1 n2"], allowance: 1)
  card = cards.review(none, :remembered, start)
  for key in [("ann", "fr-ca"), ("anna", "fr")] {
    state.cards.put((name(key.0), name(key.1), "n1"), card)
  }

  state.sentences.put(("fr-ca", "s1"), state_with(["n1"]).sentences.all().values()[0])
  expect picked(state) == "0 due, needs 2"
}
