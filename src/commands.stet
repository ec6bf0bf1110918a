// Every change that a learner can make. The server saves them all through `run`, so a claim there
// also covers a command that's added later.
import ./access { Student }
import ./names { Course, Name, SentenceId }
import ./progress
import ./rejection { Rejection }
import ./replies { Reply }
import ./state { Allowance, State }
import ./study { Proposal }

pub type Command =
  | allow(Allowance)
  | next(Proposal)
  | answer(id: SentenceId, typed: List<Text>)
  | fix(id: SentenceId, typed: List<Text>)
  | show(SentenceId)
  | skip(SentenceId)
  | words(after: Text)

// A proposal that's out of date is rejected as busy.
pub fn run(edit state: State, student: Student, command: Command, now: Moment) -> Reply {
  // A sentence that's been answered stays open until it's skipped or every word has been typed.
  spec own = (student.name, student.course)
  claim if succeeds
      and (old state).exercises.row(own) is some(exercise)
      and (exercise.correction is not none or command is :answer(_, _)) {
    study.is_being_corrected(state, student, exercise) or match command {
      :skip(id) => id == exercise.id
      :answer(_, typed) | :fix(_, typed) => study.finishes(exercise, typed)
      else => study.finishes(exercise, [])
    }
  }

  claim every key: (Name, Course) {
    key == own or identical(state.exercises.row(key), (old state).exercises.row(key))
  }

  match command {
    :allow(allowance) => {
      study.set_allowance(edit state, student, allowance)
      :ok
    }
    :next(proposal) => {
      prompt = study.next(edit state, student, proposal, now) else fail Rejection.busy
      :prompt(prompt)
    }
    :answer(id, typed) => :feedback(study.answer(edit state, student, id, typed, now))
    :fix(id, typed) => :feedback(study.fix(edit state, student, id, typed, now))
    :show(id) => :prompt(study.show(edit state, student, id, now))
    :skip(id) => {
      study.skip(edit state, student, id, now)
      :ok
    }
    :words(after) => :listing(progress.words(edit state, student, after, now))
  }
}
