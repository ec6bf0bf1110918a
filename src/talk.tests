// Random dialogues in two courses, judged from the learner's side: by what was typed, what the
// replies spelled out, and how the levels then moved.
import sim
import system { FakeDisk }
import server/saved_state
import ./cards { Card }
import ./commands { Command }
import ./fixtures { ann_pass, start, state_with }
import ./names { Course, Name }
import ./sentences

with Fs, Disk, FileInfo, FileControl = FakeDisk.new()

const texts: List<Text> = [
  "le chat",
  "le chat dort",
  "le chien et le chat",
  "où dort le chien",
  "été très chaud",
  "très très bien",
]

// `propose` and `late_next` are the two halves of a NEXT from a second device.
type Action =
  | next
  | propose
  | late_next
  | answer
  | fix
  | show
  | skip
  | allow
  | plan
  | list_words
  | add_or_remove
  | edit_text
  | reuse_id
  | wait
  | switch_course

// The others can't edit the state, so there's nothing for its rules to check. Running those is much
// of what a dialogue costs, and a simulation has only so many steps for all of its runs.
fn Action.makes_change(self) -> Bool { self is not :propose | :wait | :switch_course }

type Stage = closed | listening | correcting

// A NEXT that's under way, and whether a review could be picked when it began.
type Pending { proposal: offers.Proposal, could_review: Bool }

// A plan, whose days start on the hour.
type Limits { new_words: Int, sentences: Int, hour: Int }

// What the learner knows of one course.
type Track {
  course: Course,
  pass: Pass,  // This is kept, so that the token isn't hashed at every step.
  allowance: Int = 3,
  texts: List<Text> = texts,             // What staff last wrote for each sentence.
  sentence: Size = 0,                    // The last one that the server named.
  text: Text = texts[0],                 // The text that the learner has for it.
  stage: Stage = :closed,                // How far the learner is with that sentence.
  hidden: List<Text> = [],               // The words that its last outline left blank.
  bracketed: List<Text> = [],            // The words in that outline's brackets.
  closed_at: Map<Size, Moment> = Map(),  // When each was last finished or skipped.
  pending: Pending? = none,
  met: Set<Text> = Set(),  // The words of every sentence that was answered.
  limits: Limits? = none,
  day_ends: Moment = start,
  answers: List<Int> = [],  // How many new words each answer of the latest day brought.
}

fn Track.new(course: Course) -> Track { Track { course, pass: ann_pass(course) } }

type Observer {
  state: State,
  now: Moment = start,
  here: Track,
  elsewhere: Track,
  last_shown: Map<Text, Moment> = Map(),  // When the server last spelled each word out.
}

// Types a sentence, with a mistake in about one word of four.
fn sloppy(text: Str) -> List<Text> {
  var typed = List<Text>()
  for word in text.words() {
    match Sim.below(8) {
      0 => {}
      1 => typed.push("{word}x")
      else => typed.push(word)
    }
  }

  typed
}

fn Observer.student(self) -> Student { @here.pass.student(@state) }

fn Observer.run(edit self, command: Command) -> Text {
  commands.run(edit @state, @student(), command, @now).lines()
}

fn Observer.reply_to(edit self, action: Action, typed: [Text]) -> Text {
  (student, id) = (@student(), fixtures.name("s{@here.sentence}"))
  match action {
    :next => @run(:next(offers.propose(@state, student, @now)))
    :propose => {
      // A reply that changes nothing is sent at once, which makes it a plain NEXT.
      proposal = offers.propose(@state, student, @now)
      if proposal is not :reply(_) {
        @here.pending = Pending { proposal, could_review: @can_review() }
      }

      ""
    }
    :late_next => {
      pending = @here.pending.take() else return ""
      @run(:next(pending.proposal)) catch :busy { "" }
    }
    :answer => @run(:answer(id, typed))
    :fix => @run(:fix(id, typed))
    :show => @run(:show(id))
    :skip => {
      reply = @run(:skip(id))
      @close()
      reply
    }
    :allow => {
      allowance = Sim.below(5)
      @here.allowance = allowance
      if @count_unmet(@here.text) > allowance { @here.stage = :closed }
      @run(:allow(allowance))
    }
    :plan => {
      limits = Limits { new_words: Sim.below(6), sentences: 1 + Sim.below(4), hour: Sim.below(24) }
      is_off = Sim.below(5) == 0
      @here.limits = if is_off { none } else { limits }
      if @here.stage is :listening and not @has_room_for(@here.text) { @here.stage = :closed }
      form = "{limits.new_words} {limits.sentences} {limits.hour.zero_pad(2)}:00"
      :command(command) = protocol.parse_learner_request("PLAN {if is_off { "off" } else { form }}")
        else panic("PLAN is a command")
      @run(command)
    }
    :list_words => @run(:words(""))
    :switch_course => {
      swap(edit @here, edit @elsewhere)
      ""
    }
    :add_or_remove => {
      number = Sim.below(texts.size)
      if @is_in_course(number) {
        staff.remove_sentence(edit @state, @here.course, fixtures.name("s{number}"))
      } else {
        @add(number, copy @here.texts[number])
      }

      "OK"
    }
    :reuse_id => {
      if @is_in_course(@here.sentence) { staff.remove_sentence(edit @state, @here.course, id) }
      @add(@here.sentence, texts[Sim.below(texts.size)])
      "OK"
    }
    :edit_text => {
      @edit_text(if Sim.below(2) == 0 { @here.sentence } else { Sim.below(texts.size) })
      "OK"
    }
    :wait => {
      @now += [1m, 59m, 1h, 19h + 30m, 43h + 30m, 500h][Sim.below(6)]
      "OK"
    }
  }
}

fn Observer.add(edit self, number: Size, text: Text) {
  sentence = sentences.Sentence.parse(text)
  staff.add_sentence(edit @state, @here.course, fixtures.name("s{number}"), sentence)
  @here.texts[number] = text
  if @here.stage is :listening and @here.sentence == number and @here.text != text {
    @here.stage = :closed
  }
}

// Gives a sentence any of the texts, which may be the one that it has.
fn Observer.edit_text(edit self, number: Size) {
  (before, text) = (copy @state, texts[Sim.below(texts.size)])
  (id, sentence) = (fixtures.name("s{number}"), sentences.Sentence.parse(text))
  if not @is_in_course(number) {
    expect staff.edit_sentence(edit @state, @here.course, id, sentence, @now) fails :missing
    return
  }

  staff.edit_sentence(edit @state, @here.course, id, sentence, @now)
  expect @state.cards.all().to_list() == before.cards.all().to_list()
  @here.texts[number] = text
  if @here.stage is not :listening or @here.sentence != number { return }
  @here.text = text
  if @count_unmet(text) > @here.allowance or not @has_room_for(text) { @here.stage = :closed }
}

fn Observer.close(edit self) {
  @here.hidden = []
  @here.stage = :closed
  @here.closed_at[@here.sentence] = @now
}

fn Observer.is_in_course(self, sentence: Size) -> Bool {
  @state.sentences.has((@here.course, fixtures.name("s{sentence}")))
}

fn Observer.count_unmet(self, text: Str) -> Size {
  Set.of(text.words().map(word => Text(word))).difference(@here.met).size
}

fn Observer.has_due_word(self, text: Str) -> Bool {
  text.words().any(word => {
    @state.cards.get(("ann", @here.course, word)) is some(card) and card.due <= @now
  })
}

// The words of the sentences that are now in the course.
fn Observer.taught_words(self) -> List<Str> {
  var taught = List<Str>()
  for sentence, text in @here.texts {
    if @is_in_course(sentence) { taught.append(text.words().list()) }
  }

  taught
}

// The cards of the words that the learner has met, and that some sentence of the course still has.
fn Observer.counted_cards(self) -> List<Card> {
  taught = @taught_words()
  @here.met.keys().filter(word => taught.has(word)).map(word => {
    @state.cards.get(("ann", @here.course, word)) else panic("a card was lost")
  })
}

fn Observer.count_due(self) -> Size { @counted_cards().count(card => card.due <= @now) }

fn Observer.check_status(self) {
  counted = @counted_cards()
  due = counted.count(card => card.due <= @now)
  next = counted.map(card => card.due).min().map(soonest => " next={soonest}") else ""
  expect progress.status(@state, @student(), @now)
    == "OK words={counted.size} due={due} allowance={@here.allowance}{next}"
}

fn Observer.answers_today(self) -> List<Int> {
  if @now < @here.day_ends { @here.answers } else { [] }
}

fn Observer.is_day_spent(self) -> Bool {
  @here.limits is some(limits) and @answers_today().size >= limits.sentences
}

fn Observer.has_room_for(self, text: Str) -> Bool {
  limits = @here.limits else return true
  new = @count_unmet(text)
  not @is_day_spent() and (new == 0 or @answers_today().sum() + new <= limits.new_words)
}

fn Observer.count_answer(edit self) {
  expect @here.stage is :listening and @has_room_for(@here.text)
  if @now >= @here.day_ends {
    hours = (@now - start) / 1h + 1
    @here.day_ends = start + 1h * (hours + ((@here.limits?.hour else 0) - hours).floor_mod(24))
    @here.answers = []
  }

  @here.answers.push(@count_unmet(@here.text))
}

fn Observer.check_today(self) {
  (new, count) = (@answers_today().sum(), @answers_today().size)
  counts = @here.limits.map(it => {
    "new={new}/{it.new_words} sentences={count}/{it.sentences} starts={it.hour.zero_pad(2)}:00"
  })

  until = if count > 0 { " until={@here.day_ends}" } else { "" }
  expect progress.day_status(@state, @student(), @now)
    == "OK {counts else "new={new} sentences={count}"}{until}"
}

// Whether some sentence could be picked to review a due word.
fn Observer.can_review(self) -> Bool {
  for sentence, text in @here.texts {
    is_resting = @here.closed_at.get(sentence) is some(closed) and @now - closed < 1h
    if is_resting or not @is_in_course(sentence) or not @has_room_for(text) { continue }
    if @has_due_word(text) and @count_unmet(text) <= @here.allowance { return true }
  }

  false
}

// Judges a reply to NEXT by how things stood just before it.
fn Observer.check_next(self, reply: Str, after: State, could_review: Bool) {
  expect after.hearings.all().to_list() == @state.hearings.all().to_list()
  if @here.stage is :correcting {
    expect reply.starts_with("GAP s{@here.sentence} ")
      or reply.starts_with("COPY s{@here.sentence} ")
    return
  }

  expect after.cards.all().to_list() == @state.cards.all().to_list()
  expect reply.starts_with("REST ") == @is_day_spent()
  if @here.stage is :listening and (@has_due_word(@here.text) or not @can_review()) {
    expect reply.starts_with("LISTEN s{@here.sentence} ")
  }

  offers_review = reply.starts_with("LISTEN ") and not reply.contains(" due=0 ")
  if could_review and @can_review() { expect offers_review }
}

fn Observer.check_rules(self, before: State) {
  var tx = saved_state.fake_tx("", @now)
  saved_state.run_rules(before, @state, edit tx)
  expect tx.broken_rule is none
}

fn Observer.check_cards(self, before: State, action: Action, typed: [Text]) {
  heard = @here.text.words().list()
  for (key, card) in @state.cards.all().to_list() {
    (word, old_card) = (key.2, before.cards.get(key))
    if key.1 != @here.course or not heard.has(word) {
      expect old_card == card
      continue
    }

    level = old_card?.level else 0
    was_right = action is :answer and typed.count(it => it == word) == heard.count(it => it == word)
    was_shown = @last_shown.get(word) is some(shown) and @now - shown < 1h
    if not was_right {
      expect card.level <= level
    } else if was_shown or (old_card?.due else @now) > @now {
      expect card.level == level
    } else {
      expect card.level == min(level + 1, 8)
    }
  }
}

fn Observer.read_outline(edit self, line: Str) {
  heard = @here.text.words().list()
  outline = line.words().map(word => Text(word))
  @here.stage = :correcting
  @here.hidden = []
  @here.bracketed = []
  var is_in_brackets = false
  for i, word in outline.last_items(heard.size) {
    if word.contains("___") { @here.hidden.push(heard[i]) }
    if word.starts_with("[") { is_in_brackets = true }
    if is_in_brackets { @here.bracketed.push(heard[i]) }
    if word.ends_with("]") { is_in_brackets = false }
  }
}

fn Observer.read_line(edit self, line: Str) {
  if line.starts_with("GAP ") or line.starts_with("COPY ") { @read_outline(line) }
  if line.words().list() is ["CARD", word, ..] {
    expect not @here.hidden.has(word) and not @elsewhere.hidden.has(word)
    expect @taught_words().has(word)
  }

  if line.words().list() is ["NONE", due, ..] {
    expect due == "due={@count_due()}"
    left = @here.limits.map(it => "{max(it.new_words - @answers_today().sum(), 0)}")
    expect line.cut_text(" left=").1 == left
  }

  if line.starts_with("REST ") {
    expect line == "REST due={@count_due()} until={@here.day_ends}"
  }

  if line.starts_with("DONE ") {
    expect line == "DONE s{@here.sentence} {@here.text}"
    @close()
  }

  match line.words().list() {
    ["LISTEN", id, words, _, new] => {
      @here.sentence = id[1..].to_int() else panic("that isn't a sentence's id")
      @here.text = @here.texts[@here.sentence]
      @here.stage = :listening
      expect words == "words={@here.text.words().count()}"
      unmet = @count_unmet(@here.text)
      expect unmet <= @here.allowance and new == "new={unmet}" and @has_room_for(@here.text)
    }
    ["WORD", position, _, typed] => {
      at = position.to_int() else panic("that isn't a position")
      if @here.text.words().get(at - 1) == typed { @last_shown[typed] = @now }
    }
    ["WORD" | "EXTRA", ..] => {}
    else => for word in sentences.split(line) { @last_shown[word.key] = @now }
  }
}

fn Observer.act(edit self, action: Action) {
  (before, is_backward) = (copy self, Sim.below(5) == 0)
  retypes_part = action is :fix and Sim.below(4) > 0
  var typed = sloppy(if retypes_part { @here.bracketed.join(" ") } else { @here.text })
  if is_backward { typed.reverse() }
  is_too_long = action is :fix and @here.stage is :correcting and typed.size > @here.bracketed.size
  reply = @reply_to(action, typed) catch reason {
    expect reason == if is_too_long { :long } else { :stale }
    expect not (action is :answer and @here.stage is :listening)
    return
  }

  expect not is_too_long
  if action.makes_change() { @check_rules(before.state) }
  if action is :answer {
    @count_answer()
    for word in @here.text.words() { @here.met.add(word) }
  }

  if action is :next { before.check_next(reply, @state, before.can_review()) }
  if action is :late_next and before.here.pending is some(pending) and not reply.is_empty() {
    before.check_next(reply, @state, pending.could_review)
  }

  in_place = typed.filter(word => not (is_backward and reply.contains(" swapped {word}\n")))
  @check_cards(before.state, action, in_place)
  for line in reply.lines() { @read_line(line) }
  if action is :add_or_remove | :edit_text | :reuse_id | :wait { @check_status() }
}

fn hold_dialogue(actions: [Action], length: Int, check: fn(Observer)) {
  var observer = Observer {
    state: state_with(texts.map(text => text[..])),
    here: Track("fr"),
    elsewhere: Track("fr-ca"),
  }

  fixtures.add_course(edit observer.state, "fr-ca", texts.map(text => text[..]))
  for _ in 0..length {
    action = sim.one_of(actions)
    observer.act(action)
    if action is :switch_course { observer.act(:next) }
    if action is :next | :switch_course and Sim.below(3) > 0 { observer.act(:answer) }
    check(observer)
  }
}

test "no dialogue earns a level by copying, brings too many new words or hides a review" {
  actions = Action.all.filter(action => action is not :plan | :edit_text | :reuse_id)
  simulate(() => hold_dialogue(actions, 200, _ => {}))
}

test "no dialogue with plans goes past one, miscounts a day or hides a review that has room" {
  actions = Action.all.filter(action => action is not :edit_text | :reuse_id)
  simulate(() => hold_dialogue(actions, 150, observer => observer.check_today()))
}

test "no dialogue with edits or reused ids is graded against an old text, or goes past a limit" {
  simulate(() => hold_dialogue(Action.all, 120, observer => observer.check_today()))
}

fn enrolled(name: Name) -> Client {
  :learner(Pass(name, "fr", respond(:staff, "ENROLL {name}").trim_prefix("OK ")))
}

test "a request gives up behind a stuck one of the same learner's, and changes nothing" {
  with saved_state.Store = database.open_in("data") {
    (ann_client, bo_client) = (enrolled("ann"), enrolled("bo"))
    was_stuck = slots.run_when_free("ann", () => 1, 1s, () => {
      began = Clock.monotonic()
      expect respond(bo_client, "ALLOW 9") == "OK"
      expect respond(ann_client, "ALLOW 9") fails Rejection(:busy)
      expect 30s <= Clock.monotonic() - began < 31s
      true
    })

    expect was_stuck == true
    expect respond(ann_client, "STATUS") == "OK words=0 due=0 allowance=3"
  }
}
