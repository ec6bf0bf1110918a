// Who may study as which learner.
import sha256
import ./names { Course, Name }
import ./rejection { Rejection }
import ./state { Learner, State }

// What a connection signed in with. It may be wrong, or have been replaced since.
pub type Pass { pub readonly name: Name, course: Course, token_hash: [u8; 32] }

pub fn Pass.new(name: Name, course: Course, token: Str) -> Pass {
  Pass { name, course, token_hash: sha256.sha256(token) }
}

// A learner in one course. Every learner's command takes one, so each checks the token afresh.
pub check Student { pub name: Name, pub course: Course }

pub fn Pass.student(self, state: State) -> Student fails Rejection {
  // A pass works only as its own learner, and exactly while it has the hash of their token.
  claim succeeds == (state.learners.row(@name)?.token_hash == some(@token_hash))
  claim if succeeds { result.name == @name and result.course == @course }

  learner = state.learners.get(@name) else fail Rejection.denied
  if not sha256.constant_time_eq(learner.token_hash, @token_hash) { fail Rejection.denied }
  Student { name: @name, course: @course }
}

pub fn Pass.sign_in(self, state: State) fails Rejection {
  // A learner gets in exactly where there's a sentence for them, in the course or still open.
  claim succeeds
    == (state.learners.row(@name)?.token_hash == some(@token_hash)
      and (state.has_course(@course) or state.exercises.row((@name, @course)) is not none))

  _ = @student(state)
  has_open_sentence = state.exercises.has((@name, @course))
  if not (state.has_course(@course) or has_open_sentence) { fail Rejection.missing }
}

// A learner who is already enrolled keeps their progress, and their old token stops working.
pub fn enroll(edit state: State, name: Name, token: Str) {
  state.learners.put(name, Learner { token_hash: sha256.sha256(token) })
}
