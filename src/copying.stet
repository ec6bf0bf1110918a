// Proves that a word that's copied doesn't count as remembered, over any run of commands. Nothing
// calls this code.
import ./access { Pass, Student }
import ./commands { Command }
import ./names { Course }
import ./specs
import ./state { State }

// A command from any learner, in any course, on any connection.
pub data Step { pass: Pass, command: Command, at: Moment }

// In the hour after a reply spells a word out, its level rises in none of the learner's courses.
// Nor does it fall due in the course that showed it.
pub fn shown_word_earns_nothing(
  edit state: State,
  student: Student,
  command: Command,
  shown_at: Moment,
  word: Text,
  later: [Step],
) -> ProofOnly<Bool> fails nothing {
  proved require every step in later { shown_at <= step.at < shown_at + 1h }
  claim result

  before = copy state
  reply = commands.run(edit state, student, command, shown_at) catch _ { return proof_only(true) }
  spec shown = state
  spec is_shown = commands.spells_out(before, shown, student, reply, word)
  for step in later {
    invariant if is_shown {
      specs.was_shown_since(state, student.name, word, shown_at)
        and has_earned_nothing(shown, state, student, word, shown_at)
    }

    take_step(edit state, step)
  }

  proof_only(not is_shown or has_earned_nothing(shown, state, student, word, shown_at))
}

spec fn has_earned_nothing(
  shown: State,
  state: State,
  student: Student,
  word: Text,
  shown_at: Moment,
) -> Bool {
  state.cards.row((student.name, student.course, word)) is some(card)
    and card.due >= shown_at + 1h
    and every course: Course {
      key = (student.name, course, word)
      specs.level(state, key) <= specs.level(shown, key)
    }
}

// Like the store, this drops the edits of a command that's rejected.
fn take_step(edit state: State, step: Step) {
  var draft = copy state
  student = step.pass.student(state) catch _ { return }
  _ = commands.run(edit draft, student, step.command, step.at) catch _ { return }
  state = draft
}
