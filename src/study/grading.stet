// ANSWER, which is the only command that can raise a level.
import ../access { Student }
import ../alignment { Verdict }
import ../cards { Recall }
import ../corrections { Correction }
import ../hedging
import ../names { SentenceId }
import ../plans
import ../rejection { Rejection }
import ../replies { Feedback }
import ../sentences { Sentence }
import ../specs {
  can_earn, finishes, is_among, is_being_corrected, level, no_review_comes_near, rise_is_earned,
  running_day, was_just_shown,
}
import ../state { CardKey, Exercise, State }
import ./exercises { carry_on, fits_day, open_exercise }

// Grades the first attempt at a sentence, counts it on the day, and reschedules each of its words.
pub fn answer(
  edit state: State,
  student: Student,
  id: SentenceId,
  typed: [Text],
  now: Moment,
) -> Feedback {
  claim every key: CardKey { rise_is_earned(old state, state, key, student, typed, now) }
  claim if succeeds and (old state).exercises.row((student.name, student.course)) is some(open) {
    is_being_corrected(state, student, open) or finishes(open, typed)
  }

  // The schedule that's saved follows from the marks that the learner is sent.
  claim if succeeds {
    (old state).exercises.row((student.name, student.course)) is some(open)
      and is_graded(old state, state, student, open.sentence, result.verdicts, typed, now)
  }

  // No omission costs another word anything, in the marks or in the schedule.
  claim if succeeds and (old state).exercises.row((student.name, student.course)) is some(open) {
    expected = open.sentence.words.map(word => word.key)
    if alignment.is_in_order(expected, typed) {
      alignment.marks_all_right(result.verdicts, expected, typed)
        and credits_correct_words(
          old state,
          state,
          student,
          open.sentence,
          result.verdicts,
          typed,
          now,
        )
    }
  }

  // An extra word costs nothing to a right word that it isn't next to.
  claim if succeeds and (old state).exercises.row((student.name, student.course)) is some(open) {
    every word in open.sentence.vocabulary {
      if is_right_and_alone(word, open.sentence, result.verdicts, typed) {
        is_credited(old state, state, (student.name, student.course, word), now)
      }
    }
  }

  exercise = open_exercise(state, student, id)
  if exercise.correction is not none { fail Rejection.stale }
  if not fits_day(state, student, exercise.sentence, now) { fail Rejection.stale }
  count_answer(edit state, student, exercise.sentence, now)
  verdicts = grade(edit state, student, exercise.sentence, typed, now)
  prove every i, word in exercise.sentence.words {
    verdicts[i].mark is not :right or typed.has(word.key)
  }

  state.record_sightings(student.name, alignment.confirmed_words(verdicts, typed), now)
  answered = Exercise { ..exercise, correction: Correction(verdicts) }
  Feedback { first: 0, verdicts, typed, prompt: carry_on(edit state, student, answered, now) }
}

// This comes before grading, after which none of the sentence's words is new.
fn count_answer(edit state: State, student: Student, sentence: Sentence, now: Moment) {
  today = state.today(student.name, student.course, now)
  day = today.after_answer(state.count_new(student.name, student.course, sentence), now)
  state.days.put((student.name, student.course), day)
}

fn grade(
  edit state: State,
  student: Student,
  sentence: Sentence,
  typed: [Text],
  now: Moment,
) -> List<Verdict> {
  claim every key: CardKey { rise_is_earned(old state, state, key, student, typed, now) }
  claim no_review_comes_near(old state, state, now)
  claim is_graded(old state, state, student, sentence, result, typed, now)
  claim identical(result, alignment.align(sentence.keys(), typed))
  claim if alignment.is_in_order(sentence.words.map(word => word.key), typed) {
    credits_correct_words(old state, state, student, sentence, result, typed, now)
  }

  expected = sentence.keys()
  verdicts = alignment.align(expected, typed)
  prove every word in sentence.vocabulary {
    if alignment.is_in_order(expected, typed) and typed.count_of(word) >= expected.count_of(word) {
      every i, verdict in verdicts { expected[i] != word or verdict.mark is :right }
    }
  } by {
    alignment.all_places_are_right(verdicts, expected, typed, word)
  }

  graded = sentence.vocabulary.map(word => {
    was_shown = state.was_just_shown(student.name, word, now)
    card = state.cards.get((student.name, student.course, word))
    cards.review(card, recall(word, expected, verdicts, typed, was_shown), now)
  })

  for i, word in sentence.vocabulary {
    state.cards.put((student.name, student.course, word), graded[i])
  }

  verdicts
}

// A word that comes twice in a sentence is judged by its worse showing.
fn recall(
  word: Text,
  expected: [Text],
  verdicts: [Verdict],
  typed: [Text],
  was_shown: Bool,
) -> Recall {
  require verdicts.size == expected.size
  claim result == worst_recall(word, expected, verdicts, typed, was_shown)
  claim (result is :remembered | :copied)
    == ((every i, key in expected { key != word or verdicts[i].mark is :right })
      and not was_hedged(word, expected, verdicts, typed))

  var worst: Recall = if was_shown { :copied } else { :remembered }
  for i, key in expected {
    if key != word { continue }
    match verdicts[i].mark {
      :right => if hedging.is_hedged(verdicts, typed, word, verdicts[i]) { worst = :slipped }
      :accent | :misspelled | :swapped => worst = :slipped
      :missed => return :forgotten
    }
  }

  worst
}

// The day has one more sentence and that sentence's new words. If none was running, it's a new one.
pub spec fn counts_answer(before: State, after: State, student: Student, now: Moment) -> Bool {
  (name, course) = (student.name, student.course)
  open = before.exercises.row((name, course)) else return false
  day = after.days.row((name, course)) else return false
  new = specs.count_new(before, name, course, open.sentence)
  if running_day(before, student, now) is some(was) {
    return day.until == was.until
      and day.sentences == was.sentences + 1
      and day.new_words == was.new_words + new
  }

  starts = before.plans.row((name, course))?.starts else 0
  day.sentences == 1
    and day.new_words == new
    and (not plans.is_in_calendar(now) or plans.is_first_after(starts, now, day.until))
}

// Each word of the sentence is scheduled by its own card, its own marks and the extra words next to
// it, and no other card changes.
spec fn is_graded(
  before: State,
  after: State,
  student: Student,
  sentence: Sentence,
  verdicts: [Verdict],
  typed: [Text],
  now: Moment,
) -> Bool {
  expected = sentence.words.map(word => word.key)
  every key: CardKey {
    if is_among(key, student, sentence.vocabulary) {
      recall = worst_recall(key.2, expected, verdicts, typed, was_just_shown(before, key, now))
      after.cards.row(key) is some(card)
        and cards.follows_schedule(before.cards.row(key), recall, now, card)
    } else {
      after.cards.row(key) == before.cards.row(key)
    }
  }
}

spec fn worst_recall(
  word: Text,
  expected: [Text],
  verdicts: [Verdict],
  typed: [Text],
  was_shown: Bool,
) -> Recall {
  if any i, verdict in verdicts { expected.get(i) == word and verdict.mark is :missed } {
    return :forgotten
  }

  if any i, verdict in verdicts { expected.get(i) == word and verdict.mark is not :right } {
    return :slipped
  }

  if was_hedged(word, expected, verdicts, typed) { return :slipped }
  if was_shown { :copied } else { :remembered }
}

spec fn was_hedged(word: Text, expected: [Text], verdicts: [Verdict], typed: [Text]) -> Bool {
  opaque
  any i, verdict in verdicts {
    expected.get(i) == word and hedging.hedges(verdicts, typed, word, verdict)
  }
}

// A word that was typed as often as the sentence has it is credited, unless it was hedged.
spec fn credits_correct_words(
  before: State,
  after: State,
  student: Student,
  sentence: Sentence,
  verdicts: [Verdict],
  typed: [Text],
  now: Moment,
) -> Bool {
  expected = sentence.words.map(word => word.key)
  every word in sentence.vocabulary {
    if typed.count_of(word) >= expected.count_of(word)
        and not was_hedged(word, expected, verdicts, typed) {
      is_credited(before, after, (student.name, student.course, word), now)
    }
  }
}

// The word goes up a level if it can earn one, and otherwise keeps its level. Its review comes no
// sooner.
spec fn is_credited(before: State, after: State, key: CardKey, now: Moment) -> Bool {
  after.cards.row(key) is some(card)
    and card.level == min(level(before, key) + Int(can_earn(before, key, now)), 8)
    and card.due >= (before.cards.row(key)?.due else now)
}

// Wherever the sentence has this word, it's right and has no extra word next to it.
spec fn is_right_and_alone(
  word: Text,
  sentence: Sentence,
  verdicts: [Verdict],
  typed: [Text],
) -> Bool {
  every i, verdict in verdicts {
    if sentence.words.get(i)?.key == word {
      verdict.mark is :right
        and every j in 0..typed.size { not hedging.is_extra_beside(verdicts, verdict, j) }
    }
  }
}
