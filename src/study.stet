// What a learner can do. Nothing here waits, and a command that's rejected is rolled back.
import ./access { Student }
import ./state { Allowance, Preferences, State }

pub fn set_allowance(edit state: State, student: Student, allowance: Allowance) {
  state.preferences.put((student.name, student.course), Preferences { allowance })
}
