// Random dialogues, judged from the learner's side: by what was typed, what the replies spelled
// out, and how the levels then moved.
import sim
import server/saved_state
import ./fixtures { ann, start, state_with }
import ./sentences

const texts: List<Text> = [
  "le chat",
  "le chat dort",
  "le chien et le chat",
  "où dort le chien",
  "été très chaud",
  "très très bien",
]

type Action = next | answer | fix | show | skip | allow | list_words | wait

type Observer {
  state: State,
  now: Moment = start,
  allowance: Int = 3,
  sentence: Size = 0,                     // The last one that the server named.
  met: Set<Text> = Set(),                 // The words of every sentence that was answered.
  last_shown: Map<Text, Moment> = Map(),  // When the server last spelled each word out.
}

// Types a sentence, with a mistake in about one word of four.
fn sloppy(text: Str) -> List<Text> {
  var typed = List<Text>()
  for word in text.words() {
    match Sim.below(8) {
      0 => {}
      1 => typed.push("{word}x")
      else => typed.push(word)
    }
  }

  typed
}

fn Observer.reply_to(edit self, action: Action, typed: [Text]) -> Text {
  (student, id) = (ann(@state), fixtures.name("s{@sentence}"))
  match action {
    :next => {
      proposal = study.propose(@state, student, @now)
      study.next(edit @state, student, proposal, @now)?.line()
        else panic("the proposal was refused")
    }
    :answer => study.answer(edit @state, student, id, typed, @now).lines()
    :fix => study.fix(edit @state, student, id, typed, @now).lines()
    :show => study.show(edit @state, student, id, @now).line()
    :skip => {
      study.skip(edit @state, student, id, @now)
      "OK"
    }
    :allow => {
      allowance = Sim.below(5)
      @allowance = allowance
      study.set_allowance(edit @state, student, allowance)
      "OK"
    }
    :list_words => progress.words(@state, student, "", @now)
    :wait => {
      @now += [1m, 59m, 1h, 19h + 30m, 43h + 30m, 500h][Sim.below(6)]
      "OK"
    }
  }
}

fn Observer.check_cards(self, before: State, action: Action, typed: [Text]) {
  heard = texts[@sentence].words().list()
  for (key, card) in @state.cards.all().to_list() {
    (word, old_card) = (key.2, before.cards.get(key))
    if not heard.has(word) { expect old_card == card }
    if card.level <= (old_card?.level else 0) { continue }

    expect action is :answer and typed.count(it => it == word) == heard.count(it => it == word)
    if @last_shown.get(word) is some(shown) { expect @now - shown >= 1h }
  }
}

fn Observer.read_line(edit self, line: Str) {
  match line.words().list() {
    ["LISTEN", id, _, _, new] => {
      @sentence = id[1..].to_int() else panic("that isn't a sentence's id")
      unmet = Set.of(texts[@sentence].words().map(word => Text(word))).difference(@met)
      expect unmet.size <= @allowance and new == "new={unmet.size}"
    }
    ["WORD" | "EXTRA", ..] => {}  // These quote the learner.
    else => for word in sentences.split(line) { @last_shown[word.key] = @now }
  }
}

fn Observer.act(edit self, action: Action) {
  (before, typed) = (copy @state, sloppy(texts[@sentence]))
  reply = @reply_to(action, typed) catch reason {
    expect reason is :stale
    return
  }

  var tx = saved_state.fake_tx("", @now)
  saved_state.run_rules(before, @state, edit tx)
  expect tx.broken_rule is none

  if action is :answer {
    for word in texts[@sentence].words() { @met.add(word) }
  }

  @check_cards(before, action, typed)
  for line in reply.lines() { @read_line(line) }
}

test "no dialogue earns a level by copying, or brings too many new words" {
  simulate(() => {
    var observer = Observer { state: state_with(texts.map(text => text[..])) }
    for _ in 0..60 {
      action = sim.one_of(Action.all)
      observer.act(action)
      if action is :next and Sim.below(3) > 0 { observer.act(:answer) }
    }
  })
}
