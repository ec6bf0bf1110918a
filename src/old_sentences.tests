import ./attempts { fitted }
import ./cards
import ./commands
import ./corrections { Part }
import ./fixtures { ann, start, state_with }
import ./protocol
import ./sentences { all_texts, ligatures, old_sentence }
import ./staff
import ./state { State }
import ./study/offers

// Returns a state in which Ann is listening to an old sentence.
fn listening_to_old(text: Str) -> State {
  var state = state_with([])
  state.sentences.put(("fr", "s1"), old_sentence(text))
  _ = reply_to(edit state, "ALLOW 50")
  _ = commands.run(edit state, ann(state), :next(:introduction("s1")), start)
  state
}

// Runs a command of Ann's as the server would, and returns the reply.
fn reply_to(edit state: State, line: Str) -> Text {
  command = match protocol.parse_learner_request(line) {
    :attempt(attempt) => attempt.to_command(state, ann(state))
    :command(plain) => plain
    :next | :status | :today => panic("that isn't a command")
  }

  commands.run(edit state, ann(state), command, start).lines()
}

test "an old sentence keeps its words, and takes any apostrophe between them" {
  var state = listening_to_old("Je bois de l´eau.")
  expect reply_to(edit state, "ANSWER s1 Je bois de l{each("´", "'", "`", " ")}eau.").lines()[3..]
    == ["WORD 4 right l", "WORD 5 right eau", "DONE s1 Je bois de l´eau."]
}

test "an old sentence keeps the words of an abbreviation, which is right without its full stops" {
  var state = listening_to_old("I live in the U.S.A.")
  expect reply_to(edit state, "ANSWER s1 i live in the {each("USA", "U.S.A.", "u s a")}")
      .lines()[4..]
    == ["WORD 5 right u", "WORD 6 right s", "WORD 7 right a", "DONE s1 I live in the U.S.A."]
}

test "editing an old sentence to its own text joins its words" {
  var state = listening_to_old("Je bois de l´eau.")
  staff.edit_sentence(edit state, "fr", "s1", Sentence.parse("Je bois de l´eau."), start)
  expect reply_to(edit state, "ANSWER s1 je bois de l'eau").lines()[3..]
    == ["WORD 4 right l'eau", "DONE s1 Je bois de l´eau."]
}

// ADD withdraws any other text, so only an old sentence can be open with other words than its id's.
test "an unanswered sentence gives way to a review that staff have put under its id" {
  var state = listening_to_old("Je bois de l´eau.")
  state.cards.put(("ann", "fr", "l'eau"), cards.review(none, :remembered, start - 100h))
  staff.remove_sentence(edit state, "fr", "s1")
  staff.add_sentence(edit state, "fr", "s1", Sentence.parse("Je bois de l´eau."))
  expect state.exercises.get(("ann", "fr"))?.sentence.words.size == 5

  proposal = offers.propose(state, ann(state), start)
  expect commands.run(edit state, ann(state), :next(proposal), start).lines()
    == "LISTEN s1 words=4 due=1 new=3"
  expect reply_to(edit state, "ANSWER s1 je bois de l'eau").contains("\nWORD 4 right l'eau\nDONE ")
}

test "a mistake in an old sentence costs no word across an apostrophe" {
  for (attempt, ending) in [
    ("l'air et l´eua", "\nWORD 3 right l\nWORD 4 misspelled eua\nGAP s1 at=4 "),
    ("l'air et l´homme", "\nWORD 3 right l\nWORD 4 missed\nEXTRA homme\nGAP s1 at=4 "),
    ("l´aire et l´eau", "WORD 1 misspelled l'aire\nWORD 2 right et\nWORD 3 right l\n"),
    ("d´abord et l´eau", "\nWORD 4 right eau\nEXTRA d'abord\nGAP s1 at=1 words=1 "),
  ] {
    var state = listening_to_old("L'air et l´eau.")
    expect reply_to(edit state, "ANSWER s1 {attempt}").contains(ending)
  }
}

test "an omission in an old sentence leaves the other words right" {
  var state = listening_to_old("L'eau et l´eau, qu´aujourd'hui.")
  expect reply_to(edit state, "ANSWER s1 et l'eau aujourd'hui")
    .ends_with("\nGAP s1 at=1 words=1 tries=3 [___] et l´eau, ___´aujourd'hui.")
}

test "an old sentence's brackets hold as many words as they say" {
  var state = listening_to_old("Je bois de l´eau.")
  expect reply_to(edit state, "ANSWER s1 je bois de")
    .ends_with(" words=2 tries=3 Je bois de [___´___].")
  expect reply_to(edit state, "FIX s1 {each("de l´eau", "le´la´l´eau")}") fails :long
  expect reply_to(edit state, "FIX s1 l´eau").ends_with("\nDONE s1 Je bois de l´eau.")
}

test "any old sentence is right as it's written, and so is each of its parts" {
  for text in all_texts(["a", "AΣ", "'", "´", "‘a", "`\u{301}", " a'a ", " a´a "], 4) {
    sentence = old_sentence(text)
    if sentence.words.is_empty() { continue }
    expect fitted(text, sentence) == sentence.keys()
    for first in 0..sentence.words.size {
      for end in first + 1..=sentence.words.size {
        typed = text[sentence.words[first].start..sentence.words[end - 1].end]
        expect fitted(typed, sentence, Part { first, end }) == sentence.keys()[first..end]
      }
    }
  }
}

test "an old sentence with ligatures is right with them or without, in any spacing" {
  (ligature, letters, _) = ligatures[each(0..ligatures.size)]
  for text in all_texts([ligature, letters, "a", ".", "·", "´", " "], 4) {
    sentence = old_sentence(text)
    if sentence.words.is_empty() { continue }
    for attempt in [text, text.replace(ligature, letters), sentence.keys().join(" ")] {
      expect fitted(attempt, sentence) == sentence.keys()
    }
  }
}

test "an old sentence's ligature can be copied in plain letters, and typing it twice is no hedge" {
  var state = listening_to_old("La \u{fb01}n.")
  _ = reply_to(edit state, "ANSWER s1 la")
  expect reply_to(edit state, "SHOW s1") == "COPY s1 at=2 words=1 La [\u{fb01}n]."
  expect reply_to(edit state, "FIX s1 fin").ends_with("\nDONE s1 La \u{fb01}n.")
  expect fitted("la fin fin", old_sentence("La \u{fb01}n.")) == ["la", "\u{fb01}n", "\u{fb01}n"]
}
