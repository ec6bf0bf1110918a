// Helpers for tests that work on a State, with no server.
import ./access { Pass, Student }
import ./names { Name }
import ./sentences { Sentence }
import ./staff
import ./state { State }

pub const start = Moment.from_seconds(1_799_971_200)  // 2027-01-15T00:00:00Z

// Returns a state in which Ann is enrolled, and the course "fr" has sentences s0, s1 and so on.
pub fn state_with(texts: [Str]) -> State {
  var state = State {}
  access.enroll(edit state, "ann", "token")
  add_course(edit state, "fr", texts)
  state
}

pub fn add_course(edit state: State, course: Name, texts: [Str]) {
  for i, text in texts {
    staff.add_sentence(edit state, course, name("s{i}"), Sentence.parse(text))
  }
}

pub fn ann_pass(course: Name) -> Pass { Pass("ann", course, "token") }

pub fn ann(state: State) -> Student { ann_pass("fr").student(state) }

pub fn name(text: Str) -> Name { Name.of(text) else panic("that isn't a name") }
