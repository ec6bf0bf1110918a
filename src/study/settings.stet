// ALLOW and PLAN, which set how much a learner takes on.
import ../access { Student }
import ../plans { Plan }
import ../specs { open_sentence_fits, open_sentence_has_room }
import ../state { Allowance, Preferences, State }
import ./exercises { can_go_on, fits }

// A sentence that's waiting for its answer is withdrawn if it no longer fits.
pub fn set_allowance(edit state: State, student: Student, allowance: Allowance) {
  claim open_sentence_fits(state, student)

  key = (student.name, student.course)
  state.preferences.put(key, Preferences { allowance })
  if state.exercises.get(key) is some(exercise)
      and exercise.correction is none
      and not fits(state, student, exercise.sentence) {
    state.exercises.remove(key)
  }
}

// A sentence that's waiting for its answer is withdrawn if the day now has no room for it.
pub fn set_plan(edit state: State, student: Student, plan: Plan?, now: Moment) {
  claim identical(state, State { ..old state, plans: state.plans, exercises: state.exercises })

  spec own = (student.name, student.course)
  claim if open_sentence_has_room(State { ..old state, plans: state.plans }, student, now) {
    identical(state.exercises, (old state).exercises)
  } else {
    state.exercises.row(own) is none
  }

  key = (student.name, student.course)
  if plan is some(limits) { state.plans.put(key, limits) } else { state.plans.remove(key) }
  if state.exercises.get(key) is some(exercise) and not can_go_on(state, student, exercise, now) {
    state.exercises.remove(key)
  }
}
