// Random dialogues, judged from the learner's side: by what was typed, what the replies spelled
// out, and how the levels then moved.
import sim
import server/saved_state
import ./fixtures { ann, start, state_with }
import ./sentences

const texts: List<Text> = [
  "le chat",
  "le chat dort",
  "le chien et le chat",
  "où dort le chien",
  "été très chaud",
  "très très bien",
]

// `propose` and `late_next` are the two halves of a NEXT from a second device.
type Action =
  | next
  | propose
  | late_next
  | answer
  | fix
  | show
  | skip
  | allow
  | list_words
  | add_or_remove
  | wait

type Stage = closed | listening | correcting

// A NEXT that's under way, and whether a review could be picked when it began.
type Pending { proposal: study.Proposal, could_review: Bool }

type Observer {
  state: State,
  now: Moment = start,
  allowance: Int = 3,
  sentence: Size = 0,                    // The last one that the server named.
  stage: Stage = :closed,                // How far the learner is with that sentence.
  closed_at: Map<Size, Moment> = Map(),  // When each was last finished or skipped.
  pending: Pending? = none,
  met: Set<Text> = Set(),                 // The words of every sentence that was answered.
  last_shown: Map<Text, Moment> = Map(),  // When the server last spelled each word out.
}

// Types a sentence, with a mistake in about one word of four.
fn sloppy(text: Str) -> List<Text> {
  var typed = List<Text>()
  for word in text.words() {
    match Sim.below(8) {
      0 => {}
      1 => typed.push("{word}x")
      else => typed.push(word)
    }
  }

  typed
}

fn Observer.reply_to(edit self, action: Action, typed: [Text]) -> Text {
  (student, id) = (ann(@state), fixtures.name("s{@sentence}"))
  match action {
    :next => {
      proposal = study.propose(@state, student, @now)
      study.next(edit @state, student, proposal, @now)?.line()
        else panic("the proposal was refused")
    }
    :propose => {
      // A reply that changes nothing is sent at once, which makes it a plain NEXT.
      proposal = study.propose(@state, student, @now)
      if proposal is not :reply(_) { @pending = Pending { proposal, could_review: @can_review() } }
      ""
    }
    :late_next => {
      pending = @pending.take() else return ""
      study.next(edit @state, student, pending.proposal, @now)?.line() else ""
    }
    :answer => study.answer(edit @state, student, id, typed, @now).lines()
    :fix => study.fix(edit @state, student, id, typed, @now).lines()
    :show => study.show(edit @state, student, id, @now).line()
    :skip => {
      study.skip(edit @state, student, id, @now)
      @close()
      "OK"
    }
    :allow => {
      allowance = Sim.below(5)
      @allowance = allowance
      study.set_allowance(edit @state, student, allowance)
      if @count_unmet(@sentence) > allowance { @stage = :closed }
      "OK"
    }
    :list_words => progress.words(edit @state, student, "", @now).lines()
    :add_or_remove => {
      number = Sim.below(texts.size)
      own_id = fixtures.name("s{number}")
      if @is_in_course(number) {
        staff.remove_sentence(edit @state, "fr", own_id)
      } else {
        staff.add_sentence(edit @state, "fr", own_id, sentences.Sentence.parse(texts[number]))
      }

      "OK"
    }
    :wait => {
      @now += [1m, 59m, 1h, 19h + 30m, 43h + 30m, 500h][Sim.below(6)]
      "OK"
    }
  }
}

fn Observer.close(edit self) {
  @stage = :closed
  @closed_at[@sentence] = @now
}

fn Observer.is_in_course(self, sentence: Size) -> Bool {
  @state.sentences.has(("fr", fixtures.name("s{sentence}")))
}

fn Observer.count_unmet(self, sentence: Size) -> Size {
  Set.of(texts[sentence].words().map(word => Text(word))).difference(@met).size
}

fn Observer.has_due_word(self, sentence: Size) -> Bool {
  texts[sentence].words().any(word => {
    @state.cards.get(("ann", "fr", word)) is some(card) and card.due <= @now
  })
}

// Whether some sentence could be picked to review a due word.
fn Observer.can_review(self) -> Bool {
  for sentence in 0..texts.size {
    is_resting = @closed_at.get(sentence) is some(closed) and @now - closed < 1h
    if is_resting or not @is_in_course(sentence) { continue }
    if @has_due_word(sentence) and @count_unmet(sentence) <= @allowance { return true }
  }

  false
}

// Judges a reply to NEXT by how things stood just before it.
fn Observer.check_next(self, reply: Str, after: State, could_review: Bool) {
  expect after.hearings.all().to_list() == @state.hearings.all().to_list()
  if @stage is :correcting {
    expect reply.starts_with("GAP s{@sentence} ") or reply.starts_with("COPY s{@sentence} ")
    return
  }

  expect after.cards.all().to_list() == @state.cards.all().to_list()
  if @stage is :listening and (@has_due_word(@sentence) or not @can_review()) {
    expect reply.starts_with("LISTEN s{@sentence} ")
  }

  offers_review = reply.starts_with("LISTEN ") and not reply.contains(" due=0 ")
  if could_review and @can_review() { expect offers_review }
}

fn Observer.check_cards(self, before: State, action: Action, typed: [Text]) {
  heard = texts[@sentence].words().list()
  for (key, card) in @state.cards.all().to_list() {
    (word, old_card) = (key.2, before.cards.get(key))
    if not heard.has(word) { expect old_card == card }
    if card.level <= (old_card?.level else 0) { continue }

    expect action is :answer and typed.count(it => it == word) == heard.count(it => it == word)
    if @last_shown.get(word) is some(shown) { expect @now - shown >= 1h }
  }
}

fn Observer.read_line(edit self, line: Str) {
  if line.starts_with("GAP ") or line.starts_with("COPY ") { @stage = :correcting }
  if line.starts_with("DONE ") { @close() }
  match line.words().list() {
    ["LISTEN", id, _, _, new] => {
      @sentence = id[1..].to_int() else panic("that isn't a sentence's id")
      @stage = :listening
      unmet = @count_unmet(@sentence)
      expect unmet <= @allowance and new == "new={unmet}"
    }
    ["WORD" | "EXTRA", ..] => {}  // These quote the learner.
    else => for word in sentences.split(line) { @last_shown[word.key] = @now }
  }
}

fn Observer.act(edit self, action: Action) {
  (before, typed) = (copy self, sloppy(texts[@sentence]))
  reply = @reply_to(action, typed) catch reason {
    expect reason is :stale
    return
  }

  var tx = saved_state.fake_tx("", @now)
  saved_state.run_rules(before.state, @state, edit tx)
  expect tx.broken_rule is none

  if action is :answer {
    for word in texts[@sentence].words() { @met.add(word) }
  }

  if action is :next { before.check_next(reply, @state, before.can_review()) }
  if action is :late_next and before.pending is some(pending) and not reply.is_empty() {
    before.check_next(reply, @state, pending.could_review)
  }

  @check_cards(before.state, action, typed)
  for line in reply.lines() { @read_line(line) }
}

test "no dialogue earns a level by copying, brings too many new words or hides a review" {
  simulate(() => {
    var observer = Observer { state: state_with(texts.map(text => text[..])) }
    for _ in 0..150 {
      action = sim.one_of(Action.all)
      observer.act(action)
      if action is :next and Sim.below(3) > 0 { observer.act(:answer) }
    }
  })
}
