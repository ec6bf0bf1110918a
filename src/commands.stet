// Every change that a learner can make. The server saves them all through `run`, so a claim there
// also covers a command that's added later.
import ./access { Student }
import ./alignment
import ./names { Course, Name, SentenceId }
import ./plans { Plan }
import ./progress
import ./rejection { Rejection }
import ./replies { Reply }
import ./specs
import ./state { agree_for, Allowance, CardKey, State }
import ./study/correcting
import ./study/exercises
import ./study/grading
import ./study/offers { Proposal }
import ./study/settings

pub type Command =
  | allow(Allowance)
  | plan(Plan?)
  | next(Proposal)
  | answer(id: SentenceId, typed: List<Text>)
  | fix(id: SentenceId, typed: List<Text>)
  | show(SentenceId)
  | skip(SentenceId)
  | words(after: Text)

// Whether any line of a command's reply spells this word out, other than as a mistake.
pub spec fn spells_out(
  before: State,
  after: State,
  student: Student,
  reply: Reply,
  word: Text,
) -> Bool {
  own = (student.name, student.course)
  prompt = match reply {
    :ok => return false
    :listing(listing) => return any card in listing.cards { card.0 == word }
    :prompt(prompt) => prompt
    :feedback(feedback) if alignment.confirms(feedback.verdicts, feedback.typed, word) =>
      return true
    :feedback(feedback) => feedback.prompt
  }

  match prompt {
    :listen(_, _, _, _) | :nothing(_, _, _) | :rest(_, _) => false
    :gap(_, _, _, _) | :shown(_, _, _) =>
      after.exercises.row(own) is some(open) and open.shows(word)
    :done(_, _) =>
      before.exercises.row(own) is some(closed) and closed.sentence.vocabulary.has(word)
  }
}

// A proposal that's out of date is rejected as busy.
pub fn run(edit state: State, student: Student, command: Command, now: Moment) -> Reply {
  spec own = (student.name, student.course)

  // ---- Other learners and courses ----

  // No row of anyone else's changes.
  claim every other: Name { other == student.name or agree_for(old state, state, other) }

  // No open sentence changes but this learner's, in this course.
  claim every key: (Name, Course) {
    key == own or identical(state.exercises.row(key), (old state).exercises.row(key))
  }

  // ---- Accepting an attempt ----

  // An answer is accepted exactly when its sentence awaits one, which it then no longer does. That
  // needs room in the day, which the plan's claims show it has unless the clock is set back.
  claim if command is :answer(id, _) {
    if specs.open_sentence_has_room(old state, student, now) {
      succeeds == specs.is_listening(old state, student.name, student.course, id)
        and not specs.is_listening(state, student.name, student.course, id)
    } else {
      fails Rejection(:stale) and identical(state, old state)
    }
  }

  // A FIX is graded exactly when it has no more words than the brackets. Any other changes nothing.
  claim if command is :fix(id, typed) {
    match correcting.words_in_brackets(old state, student, id) {
      some(room) if typed.size <= room => succeeds
      some(_) => fails Rejection(:long) and identical(state, old state)
      none => fails Rejection(:stale) and identical(state, old state)
    }
  }

  // ---- The open sentence ----

  // LISTEN names the open sentence. `offers.propose` claims that of a reply that it makes itself.
  claim if succeeds and command is not :next(:reply(_)) and result is :prompt(prompt) {
    specs.names_open_sentence(state, student, prompt)
  }

  // A sentence that's been answered stays open until it's skipped or every word has been typed.
  claim if succeeds
      and (old state).exercises.row(own) is some(exercise)
      and (exercise.correction is not none or command is :answer(_, _)) {
    specs.is_being_corrected(state, student, exercise) or match command {
      :skip(id) => id == exercise.id
      :answer(_, typed) | :fix(_, typed) => specs.finishes(exercise, typed)
      else => specs.finishes(exercise, [])
    }
  }

  // Closing an answered sentence leaves a hearing, by which the store's rules tell that from a
  // withdrawal.
  claim if (old state).exercises.row(own) is some(exercise) and exercise.correction is not none {
    specs.is_being_corrected(state, student, exercise)
      or (state.exercises.row(own) is none
        and state.hearings.row((student.name, student.course, exercise.id))?.at == now)
  }

  // ---- Levels and review dates ----

  // Only ANSWER raises a level, and only one that's earned.
  claim if command is :answer(_, typed) {
    every key: CardKey {
      specs.rise_is_earned(old state, state, key, student, typed, now)
    }
  } else {
    specs.no_level_rises(old state, state)
  }

  // No card changes but those of the open sentence's words.
  claim every key: CardKey {
    state.cards.row(key) == (old state).cards.row(key)
      or ((old state).exercises.row(own) is some(open)
        and specs.is_among(key, student, open.sentence.vocabulary))
  }

  // ALLOW, PLAN, SKIP and WORDS change no card at all.
  claim if command is :allow(_) | :plan(_) | :skip(_) | :words(_) {
    identical(state.cards, (old state).cards)
  }

  // ---- Words that are shown, which copying.stet builds on ----

  // A word that's spelled out is noted as shown, and isn't due here for an hour.
  claim every word: Text {
    if succeeds and spells_out(old state, state, student, result, word) {
      specs.was_shown_since(state, student.name, word, now)
        and state.cards.row((student.name, student.course, word)) is some(card)
        and card.due >= now + 1h
    }
  }

  // No command brings a review within an hour, or removes or backdates the note of a shown word.
  claim specs.no_review_comes_near(old state, state, now)
  claim every key: (Name, Text) {
    state.sightings.row(key) == (old state).sightings.row(key)
      or state.sightings.row(key)?.at == now
  }

  // ---- The allowance ----

  // The allowance is what the learner last asked for.
  claim every key: (Name, Course) {
    state.preferences.row(key)?.allowance
      == if key == own and command is :allow(asked) {
        some(asked)
      } else {
        (old state).preferences.row(key)?.allowance
      }
  }

  // No command leaves an unanswered sentence open that has too many new words.
  claim if specs.open_sentence_fits(old state, student) { specs.open_sentence_fits(state, student) }

  // ---- The plan ----

  // The plan is what the learner last asked for.
  claim every key: (Name, Course) {
    state.plans.row(key)
      == if key == own and command is :plan(asked) { asked } else { (old state).plans.row(key) }
  }

  // An accepted answer is counted, and nothing else changes a day.
  claim every key: (Name, Course) {
    if key == own and succeeds and command is :answer(_, _) {
      grading.counts_answer(old state, state, student, now)
    } else {
      state.days.row(key) == (old state).days.row(key)
    }
  }

  // No answer takes the day past its sentences, or gives the learner a new word past its limit.
  claim if succeeds and command is :answer(_, _) and state.plans.row(own) is some(plan) {
    state.days.row(own) is some(day)
      and day.sentences <= plan.sentences
      and (day.new_words <= plan.new_words or every key: CardKey {
        state.cards.row(key) is none or (old state).cards.row(key) is not none
      })
  }

  // No command leaves an unanswered sentence open that has no room, now or at any later time.
  claim if command is :plan(_) or specs.open_sentence_has_room(old state, student, now) {
    every later: Moment {
      later < now or specs.open_sentence_has_room(state, student, later)
    }
  }

  // ---- Staff's texts ----

  // No command changes a course, or brings back a text that EDIT has replaced.
  claim identical(state.sentences, (old state).sentences)
  claim every key: (Course, SentenceId) {
    if specs.is_up_to_date(old state, key.0, key.1) { specs.is_up_to_date(state, key.0, key.1) }
  }

  // A sentence is only opened as its course now has it, so a text that ADD withdrew stays away.
  claim if state.exercises.row(own) is some(open) and open.correction is none {
    identical((old state).exercises.row(own), some(open))
      or identical(state.sentences.row((student.course, open.id)), some(open.sentence))
  }

  match command {
    :allow(allowance) => {
      settings.set_allowance(edit state, student, allowance)
      :ok
    }
    :plan(plan) => {
      settings.set_plan(edit state, student, plan, now)
      :ok
    }
    :next(proposal) => {
      prompt = offers.next(edit state, student, proposal, now) else fail Rejection.busy
      :prompt(prompt)
    }
    :answer(id, typed) => :feedback(grading.answer(edit state, student, id, typed, now))
    :fix(id, typed) => :feedback(correcting.fix(edit state, student, id, typed, now))
    :show(id) => :prompt(correcting.show(edit state, student, id, now))
    :skip(id) => {
      exercises.skip(edit state, student, id, now)
      :ok
    }
    :words(after) => :listing(progress.words(edit state, student, after, now))
  }
}
