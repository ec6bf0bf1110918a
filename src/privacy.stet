// Proves that no learner can see or change another's progress. Nothing calls this code.
import ./access { Student }
import ./attempts { Attempt }
import ./commands { Command }
import ./names { Course, Name, SentenceId }
import ./picking
import ./progress { Cursor }
import ./rejection { Rejection }
import ./replies { Listing, Reply }
import ./sentences { Sentence }
import ./state { agree_for, State }
import ./study/offers { Proposal }

type Outcome = replied(Reply) | rejected(Rejection)

fn outcome_of(edit state: State, student: Student, command: Command, now: Moment) -> Outcome {
  :replied(commands.run(edit state, student, command, now) catch reason {
    return :rejected(reason)
  })
}

// A command gets the same reply or rejection in two states that agree. They still agree afterwards,
// so that holds for a whole dialogue.
pub fn command_is_private(
  edit a: State,
  edit b: State,
  student: Student,
  command: Command,
  now: Moment,
) -> ProofOnly<Bool> fails nothing {
  proved require agree_for(a, b, student.name)
  claim result

  // Each of these four is too much for a search that has the other commands in view.
  if command is :next(proposal) {
    return next_is_private(edit a, edit b, student, proposal, now)
  }

  if command is :answer(id, typed) {
    return answer_is_private(edit a, edit b, student, id, typed, now)
  }

  if command is :fix(id, typed) {
    return fix_is_private(edit a, edit b, student, id, typed, now)
  }

  if command is :show(id) { return show_is_private(edit a, edit b, student, id, now) }
  proof same_view(a, b, student, now)
  first = outcome_of(edit a, student, command, now)
  second = outcome_of(edit b, student, command, now)
  proof if (command, first, second)
      is (:words(after), :replied(:listing(x)), :replied(:listing(y))) {
    same_page(old a, old b, student, (student.name, student.course, after), now, x, y)
  }

  // A step for each keeps the search short.
  prove if command is :allow(_) { identical(first, second) and agree_for(a, b, student.name) }
  prove if command is :plan(_) { identical(first, second) and agree_for(a, b, student.name) }
  prove if command is :skip(_) { identical(first, second) and agree_for(a, b, student.name) }
  proof_only(identical(first, second) and agree_for(a, b, student.name))
}

// This and the next three are one proof, for a different command each. They can't share a body,
// since a step has to hold for every input of its function, which brings all the commands back.
fn next_is_private(
  edit a: State,
  edit b: State,
  student: Student,
  proposal: Proposal,
  now: Moment,
) -> ProofOnly<Bool> fails nothing {
  proved require agree_for(a, b, student.name)
  claim result

  proof same_view(a, b, student, now)
  first = outcome_of(edit a, student, :next(proposal), now)
  second = outcome_of(edit b, student, :next(proposal), now)
  prove identical(first, second)
  prove has_same_exercise(a, b, student)
  prove agree_for(a, b, student.name)
  proof_only(identical(first, second) and agree_for(a, b, student.name))
}

fn answer_is_private(
  edit a: State,
  edit b: State,
  student: Student,
  id: SentenceId,
  typed: List<Text>,
  now: Moment,
) -> ProofOnly<Bool> fails nothing {
  proved require agree_for(a, b, student.name)
  claim result

  proof same_view(a, b, student, now)
  first = outcome_of(edit a, student, :answer(id, typed), now)
  second = outcome_of(edit b, student, :answer(id, typed), now)
  prove identical(first, second)
  prove has_same_exercise(a, b, student)
  prove agree_for(a, b, student.name)
  proof_only(identical(first, second) and agree_for(a, b, student.name))
}

fn fix_is_private(
  edit a: State,
  edit b: State,
  student: Student,
  id: SentenceId,
  typed: List<Text>,
  now: Moment,
) -> ProofOnly<Bool> fails nothing {
  proved require agree_for(a, b, student.name)
  claim result

  proof same_view(a, b, student, now)
  first = outcome_of(edit a, student, :fix(id, typed), now)
  second = outcome_of(edit b, student, :fix(id, typed), now)
  prove identical(first, second)
  prove has_same_exercise(a, b, student)
  prove agree_for(a, b, student.name)
  proof_only(identical(first, second) and agree_for(a, b, student.name))
}

fn show_is_private(
  edit a: State,
  edit b: State,
  student: Student,
  id: SentenceId,
  now: Moment,
) -> ProofOnly<Bool> fails nothing {
  proved require agree_for(a, b, student.name)
  claim result

  proof same_view(a, b, student, now)
  first = outcome_of(edit a, student, :show(id), now)
  second = outcome_of(edit b, student, :show(id), now)
  prove identical(first, second)
  prove has_same_exercise(a, b, student)
  prove agree_for(a, b, student.name)
  proof_only(identical(first, second) and agree_for(a, b, student.name))
}

spec fn has_same_exercise(a: State, b: State, student: Student) -> Bool {
  own = (student.name, student.course)
  identical(a.exercises.row(own), b.exercises.row(own))
}

// What a command looks at first is the same in both states.
proof fn same_view(a: State, b: State, student: Student, now: Moment) {
  require agree_for(a, b, student.name)

  spec name = student.name
  spec course = student.course
  claim has_same_exercise(a, b, student)
  claim every sentence: Sentence {
    a.count_new(name, course, sentence) == b.count_new(name, course, sentence)
      and a.count_due(name, course, sentence, now) == b.count_due(name, course, sentence, now)
  }
}

pub proof fn fitting_is_private(a: State, b: State, student: Student, attempt: Attempt) {
  require agree_for(a, b, student.name)
  claim if attempt.to_command(a, student) returns x and attempt.to_command(b, student) returns y {
    identical(x, y)
  }
}

pub proof fn status_is_private(a: State, b: State, student: Student, now: Moment) {
  require agree_for(a, b, student.name)
  claim if progress.status(a, student, now) returns x
      and progress.status(b, student, now) returns y {
    x == y
  }

  same_members_sorted(
    progress.counted_rows(a, student),
    progress.counted_rows(b, student),
    (p, q) => p.0 < q.0,
  )
}

pub proof fn day_status_is_private(a: State, b: State, student: Student, now: Moment) {
  require agree_for(a, b, student.name)
  claim if progress.day_status(a, student, now) returns x
      and progress.day_status(b, student, now) returns y {
    x == y
  }
}

pub proof fn proposal_is_private(a: State, b: State, student: Student, now: Moment) {
  require agree_for(a, b, student.name)
  claim if offers.propose(a, student, now) returns x and offers.propose(b, student, now) returns y {
    identical(x, y)
  }

  same_pick(a, b, student, now)
  same_review(a, b, student, now)
}

proof fn same_review(a: State, b: State, student: Student, now: Moment) {
  require agree_for(a, b, student.name)
  claim if picking.pick_review(a, student, now) returns x
      and picking.pick_review(b, student, now) returns y {
    x == y
  }

  same_pick(a, b, student, now)
}

proof fn same_pick(a: State, b: State, student: Student, now: Moment) {
  require agree_for(a, b, student.name)
  claim if picking.pick(a, student, now) returns x and picking.pick(b, student, now) returns y {
    x == y
  }

  same_cards(a, b, student.name, student.course)
  same_hearings(a, b, student.name, student.course)
}

proof fn same_cards(a: State, b: State, name: Name, course: Course) {
  require agree_for(a, b, name)
  claim if a.cards_of(name, course) returns x and b.cards_of(name, course) returns y {
    identical(x, y)
  }

  if a.cards_of(name, course) returns x and b.cards_of(name, course) returns y {
    same_members_sorted(x, y, (p, q) => p.0 < q.0)
  }
}

proof fn same_hearings(a: State, b: State, name: Name, course: Course) {
  require agree_for(a, b, name)
  claim if a.hearings_of(name, course) returns x and b.hearings_of(name, course) returns y {
    identical(x, y)
  }

  if a.hearings_of(name, course) returns x and b.hearings_of(name, course) returns y {
    same_members_sorted(x, y, (p, q) => p.0 < q.0)
  }
}

proof fn same_page(
  a: State,
  b: State,
  student: Student,
  start: Cursor,
  now: Moment,
  x: Listing,
  y: Listing,
) {
  require agree_for(a, b, student.name)
  require progress.is_page(a, student, start, now, x), progress.is_page(b, student, start, now, y)
  claim identical(x, y)

  same_start(a, student, start, now, x, y, min(x.cards.size, y.cards.size))
  no_longer(a, student, start, now, x, y)
  no_longer(a, student, start, now, y, x)
}

proof fn no_longer(
  state: State,
  student: Student,
  start: Cursor,
  now: Moment,
  x: Listing,
  y: Listing,
) {
  require progress.is_page(state, student, start, now, x),
    progress.is_page(state, student, start, now, y)
  claim x.cards.size <= y.cards.size

  if x.cards.size > y.cards.size {
    same_start(state, student, start, now, x, y, y.cards.size)
    prove any entry in y.cards { entry.0 == x.cards[y.cards.size].0 }
  }
}

proof fn same_start(
  state: State,
  student: Student,
  start: Cursor,
  now: Moment,
  x: Listing,
  y: Listing,
  n: Int,
) {
  require progress.is_page(state, student, start, now, x),
    progress.is_page(state, student, start, now, y)
  require 0 <= n <= min(x.cards.size, y.cards.size)
  claim every i in 0..n { x.cards[i] == y.cards[i] }

  if n > 0 {
    same_start(state, student, start, now, x, y, n - 1)

    // Neither page passes over the other's next word.
    prove x.cards[n - 1].0 <= y.cards[n - 1].0 and y.cards[n - 1].0 <= x.cards[n - 1].0
  }
}
