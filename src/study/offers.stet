// NEXT, which proposes a sentence from a snapshot of the state, and then opens it in a change.
import ../access { Student }
import ../names { SentenceId }
import ../picking
import ../replies { Prompt }
import ../specs {
  has_due_word, is_day_spent, is_put_off, names_open_sentence, no_level_rises, open_sentence_fits,
  open_sentence_has_room,
}
import ../state { CardKey, Exercise, State }
import ./exercises { can_go_on, carry_on, fits, fits_day, listen_prompt }

// A prompt that spells out no word, so nothing has to be noted before it's sent.
pub type WordlessPrompt = Prompt where it is :listen(_, _, _, _) | :nothing(_, _, _) | :rest(_, _)

// What NEXT should do, going by a snapshot of the state.
pub type Proposal =
  | reply(WordlessPrompt)  // There's no review to offer, and nothing has to change.
  | resume                 // The open exercise comes before any review.
  | review(SentenceId)
  | introduction(SentenceId)  // There's no review to offer, and no exercise is open.

pub fn propose(state: State, student: Student, now: Moment) -> Proposal {
  claim if result is :reply(_) | :introduction(_) { not picking.has_review(state, student, now) }
  claim if result is :review(id) { picking.is_review(state, student, id, now) }
  claim if result is :reply(prompt) { names_open_sentence(state, student, prompt) }

  // A sentence that's being corrected comes first. Otherwise it's REST exactly if the day is spent.
  claim if state.exercises.row((student.name, student.course))?.correction is not none {
    result is :resume
  } else {
    (result is :reply(:rest(_, _))) == is_day_spent(state, student, now)
  }

  if state.exercises.get((student.name, student.course)) is some(exercise)
      and can_go_on(state, student, exercise, now) {
    if holds_its_place(state, student, exercise, now) { return :resume }
    if picking.pick_review(state, student, now) is some(id) { return :review(id) }
    return :reply(listen_prompt(state, student, exercise, now))
  }

  match picking.pick(state, student, now) {
    :review(id) => :review(id)
    :introduction(id) => :introduction(id)
    :nothing(due, allowance_needed, left) => :reply(:nothing(due, allowance_needed, left))
    :rest(due, until) => :reply(:rest(due, until))
  }
}

// Repeats the open exercise's prompt, or begins the proposed sentence, which withdraws any that's
// open. Returns none if the proposal is out of date.
pub fn next(edit state: State, student: Student, proposal: Proposal, now: Moment) -> Prompt? {
  claim if open_sentence_fits(old state, student) { open_sentence_fits(state, student) }
  claim no_level_rises(old state, state)
  claim every key: CardKey {
    state.cards.row(key) == (old state).cards.row(key) or is_put_off(old state, state, key, now)
  }

  // Only a proposal that found no review can end in a reply that offers none.
  claim if proposal is :resume | :review(_) and result is some(prompt) {
    not offers_no_review(prompt)
  }

  // A review that can still be picked gets an answer.
  claim if proposal is :review(id) and picking.is_review(old state, student, id, now) {
    result is not none
  }

  // An answered sentence stays open while it has a part to correct.
  spec key = (student.name, student.course)
  spec before = (old state).exercises.row(key)
  claim if before?.correction is some(correction) and correction.part() is not none {
    identical(state.exercises.row(key), before)
  }

  // An unanswered one that the day has room for only gives way to a review, if it has no due word.
  // Giving way leaves no trace.
  claim if before is some(open) and open.correction is none {
    identical(state, State { ..old state, exercises: state.exercises })
      and (identical(state.exercises.row(key), before)
        or not open_sentence_has_room(old state, student, now)
        or (not has_due_word(old state, student, open.sentence, now)
          and result is some(:listen(_, _, due, _))
          and due > 0))
  }

  if proposal is :reply(prompt) { return prompt }
  if state.exercises.get((student.name, student.course)) is some(exercise)
      and can_go_on(state, student, exercise, now)
      and (proposal is :introduction(_) or holds_its_place(state, student, exercise, now)) {
    return carry_on(edit state, student, exercise, now)
  }

  :review(id) | :introduction(id) = proposal else return none
  sentence = try state.sentences.get((student.course, id))
  if not (fits(state, student, sentence) and fits_day(state, student, sentence, now)) {
    return none
  }

  if picking.was_just_heard(state, student, id, now) { return none }
  if proposal is :review(_) and state.count_due(student.name, student.course, sentence, now) == 0 {
    return none
  }

  carry_on(edit state, student, Exercise { id, sentence }, now)
}

// An open exercise gives way to a review, unless it's been answered or is a review itself.
fn holds_its_place(state: State, student: Student, exercise: Exercise, now: Moment) -> Bool {
  exercise.correction is not none
    or state.count_due(student.name, student.course, exercise.sentence, now) > 0
}

// This is what makes an app end the session.
spec fn offers_no_review(prompt: Prompt) -> Bool {
  prompt is :listen(_, _, 0, _) | :nothing(_, _, _) | :rest(_, _)
}
