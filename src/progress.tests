import ./cards
import ./fixtures { ann, start, state_with }
import ./sentences { Sentence }
import ./staff

// Also adds a sentence of just that word, which is its id too.
fn add_card(edit state: State, word: Str, recall: cards.Recall) {
  staff.add_sentence(edit state, "fr", fixtures.name(word), Sentence.parse(word))
  state.cards.put(("ann", "fr", word), cards.review(none, recall, start))
}

fn listed(edit state: State, after: Str, now: Moment) -> Text {
  words(edit state, ann(state), after, now).lines()
}

test "the status counts words, and gives the soonest review" {
  var state = state_with([])
  expect status(state, ann(state), start) == "OK words=0 due=0 allowance=3"
  add_card(edit state, "chat", :remembered)
  add_card(edit state, "dort", :forgotten)
  expect status(state, ann(state), start + 20h)
    == "OK words=2 due=1 allowance=3 next=2027-01-15T20:00:00.000Z"
}

test "a word isn't listed from an hour before its review" {
  var state = state_with([])
  add_card(edit state, "chat", :remembered)
  add_card(edit state, "dort", :forgotten)
  chat = "CARD chat level=1 due=2027-01-16T20:00:00.000Z"
  expect listed(edit state, "", start + 19h)
    == "{chat}\nCARD dort level=0 due=2027-01-15T20:00:00.000Z\nOK"
  expect listed(edit state, "", start + each(19h + 1ms, 30h)) == "{chat}\nOK"
}

test "words are listed 100 at a time, and only the learner's own" {
  var state = state_with([])
  for n in 100..=200 { add_card(edit state, "w{n}", :forgotten) }
  state.cards.put(("bo", "fr", "x"), cards.review(none, :forgotten, start))

  first_page = listed(edit state, "", start)
  expect first_page.lines().size == 101 and first_page.ends_with("\nMORE")
  expect state.was_just_shown("ann", "w199", start) and state.sightings.size() == 100
  expect listed(edit state, "w199", start) == "CARD w200 level=0 due=2027-01-15T20:00:00.000Z\nOK"
}

test "a word that no sentence has takes no place on a page, and isn't a reason for another" {
  var state = state_with([])
  for n in 100..=201 { add_card(edit state, "w{n}", :forgotten) }
  for id in ["w100", "w201"] { staff.remove_sentence(edit state, "fr", fixtures.name(id)) }

  page = listed(edit state, "", start)
  expect page.starts_with("CARD w101 ") and page.lines().size == 101 and page.ends_with("\nOK")
  expect not state.was_just_shown("ann", "w100", start)
}
