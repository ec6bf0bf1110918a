import ./cards
import ./fixtures { ann, name, start, state_with }
import ./plans { Day, Plan }
import ./state { Allowance, Hearing }
import ./study/settings

// Ann has met every word that begins with d, which is due, or with k, which isn't.
fn course(texts: [Str], allowance: Allowance = 3) -> State {
  var state = state_with(texts)
  settings.set_allowance(edit state, ann(state), allowance)
  for text in texts {
    for word in text.words() {
      if word.starts_with("n") { continue }
      reviewed = if word.starts_with("d") { start - 72h } else { start }
      state.cards.put(("ann", "fr", word), cards.review(none, :remembered, reviewed))
    }
  }

  state
}

fn picked(state: State) -> Text {
  match pick(state, ann(state), start) {
    :review(id) | :introduction(id) => id
    :nothing(due, needed, _) => "{due} due, needs {needed else -1}"
    :rest(due, _) => "{due} due, rests"
  }
}

fn hear(edit state: State, id: Str, ago: Duration) {
  state.hearings.put(("ann", "fr", name(id)), Hearing { at: start - ago })
}

test "more due words win, and each counts once" {
  expect picked(course(["d1 k1", "d1 d2 d3 k1", "d1 d2"])) == "s1"
  expect picked(course(["d1 d1 d1", "d1 d2"])) == "s1"
}

test "one more due word is worth one new word, but not three" {
  expect picked(course(["d1 d2 n1", "d1 d2 k1 k2"])) == "s1"
  expect picked(course(["d1", "d1 d2 n1"])) == "s1"
  expect picked(course(["d1 d2 n1 n2 n3", "d1"])) == "s1"
}

test "reviews come first, and then the sentence with the fewest new words" {
  expect picked(course(["n1", "d1 n1 n2 n3 n4"], allowance: 4)) == "s1"
  expect picked(course(["k1", "n1 n2", "k1 k2 n1"])) == "s2"
}

test "a sentence over the allowance isn't picked, however many due words it has" {
  expect picked(course(["d1 d2 d3 d4 n1 n2", "d1 n1 n1"], allowance: 1)) == "s1"
  expect picked(course(["d1 n1 n2 n3", "d2 n1 n2", "k1"], allowance: 1)) == "2 due, needs 2"
  expect picked(course(["n1"], allowance: 0)) == "0 due, needs 1"
}

test "there's nothing to pick when no word is due or new" {
  expect picked(course(["k1 k2"])) == "0 due, needs -1"
  expect picked(course([])) == "0 due, needs -1"
}

test "a tie goes to the sentence heard longest ago, then the shortest, then the first id" {
  var state = course(["d1 k1 k2", "d1 k1", "d1 k2"])
  expect picked(state) == "s1"
  hear(edit state, "s1", 48h)
  hear(edit state, "s2", 72h)
  expect picked(state) == "s0"
  hear(edit state, "s0", 24h)
  expect picked(state) == "s2"
}

test "a sentence isn't picked twice in an hour" {
  var state = course(["d1 d2", "d1"])
  hear(edit state, "s0", 59m)
  expect picked(state) == "s1"
  hear(edit state, "s0", 1h)
  expect picked(state) == "s0"
}

test "other courses and other learners make no difference" {
  var state = course(["n1 n2"], allowance: 1)
  card = cards.review(none, :remembered, start)
  for key in [("ann", "fr-ca"), ("anna", "fr")] {
    state.cards.put((name(key.0), name(key.1), "n1"), card)
  }

  state.sentences.put(("fr-ca", "s1"), state_with(["n1"]).sentences.all().values()[0])
  expect picked(state) == "0 due, needs 2"
}

fn set_overdue(edit state: State, word: Str, by: Duration) {
  state.cards.put(("ann", "fr", word), cards.review(none, :forgotten, start - 20h - by))
}

fn set_plan(edit state: State, new_words: plans.NewWordLimit = 10) {
  settings.set_plan(edit state, ann(state), Plan { new_words, sentences: 20, starts: 0 }, start)
}

test "a wait counts in whole days, and only with a plan" {
  var state = course(["d1", "d2"])
  set_overdue(edit state, "d1", 0s)
  (overdue, has_plan) = (each(24h - 1ms, 24h), each(false, true))
  set_overdue(edit state, "d2", overdue)
  if has_plan { set_plan(edit state) }
  expect picked(state) == if has_plan and overdue == 24h { "s1" } else { "s0" }
}

test "a review comes first, however much its wait makes its new words cost" {
  var state = course(["n1", "d1 n1 n2 n3"])
  set_plan(edit state)
  set_overdue(edit state, "d1", 24h * 100_000)
  expect picked(state) == "s1"
}

test "a sentence with no new words fits a plan that's overspent" {
  var state = course(["d1 d2 n1", "d1"])
  state.days.put(("ann", "fr"), Day { until: start + 1h, new_words: 9, sentences: 3 })
  set_plan(edit state, 2)
  expect picked(state) == "s1"
}

// One of the sentences that the test below draws. Its new words are its own.
data Draft { waits: [u8?; 4], new: u8, heard_hours_ago: u8? }

test "a planned pick is the best that fits" (drafts: [Draft; 4], allowed: u8, used: u8) {
  // Small numbers make for ties, and for sentences that just fit.
  var texts = List<Text>()
  for i, draft in drafts {
    due_words = List.filled_by(4, j => if draft.waits[j] is none { "k1" } else { "d{i}x{j}" })
    texts.push((due_words + List.filled_by(draft.new % 5, j => "n{i}x{j}")).join(" "))
  }

  var state = course(texts.map(text => text[..]))
  set_plan(edit state, allowed % 8)
  state.days.put(("ann", "fr"), Day { until: start + 1h, new_words: used % 4, sentences: 1 })
  left = max(Int(allowed % 8) - used % 4, 0)

  var fitting = List<(Bool, Int, Int, Int, Int)>(), held_back = List<Int>(), due = 0
  for i, draft in drafts {
    for j, wait in draft.waits {
      if wait is some(days) {
        set_overdue(edit state, "d{i}x{j}", 24h * (days % 6) + 7h * j)
      }
    }

    hours = draft.heard_hours_ago.map(it => Int(it % 3))
    if hours is some(ago) { hear(edit state, "s{i}", 1h * ago) }
    (waits, new) = (draft.waits.filter_map(wait => wait.map(it => Int(it % 6))), Int(draft.new % 5))
    due += waits.size
    if hours == 0 or (waits.is_empty() and new == 0) { continue }
    if new > 3 or new > left {
      held_back.push(new)
      continue
    }

    score = waits.sum(wait => 2 + wait) - new * (1 + (waits.max() else 0))
    fitting.push((not waits.is_empty(), score, hours else 99, -new, -i))
  }

  expect picked(state) == match fitting.max() {
    some(best) => "s{-best.4}"
    none => "{due} due, needs {held_back.min() else -1}"
  }
}
