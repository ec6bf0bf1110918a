// The terms that several modules' claims share. They read the rows and spell out the numbers for
// themselves, and mustn't call the code that they judge, or one slip would change both.
import ./access { Student }
import ./names { Course, Name, SentenceId }
import ./plans { Day }
import ./replies { Prompt }
import ./sentences { Sentence }
import ./state { CardKey, Exercise, State }

// ---- The allowance and the day ----

pub spec fn count_new(state: State, name: Name, course: Course, sentence: Sentence) -> Int {
  sentence.vocabulary.count(word => state.cards.row((name, course, word)) is none)
}

pub spec fn fits_allowance(state: State, name: Name, course: Course, sentence: Sentence) -> Bool {
  allowance = state.preferences.row((name, course))?.allowance else 3
  count_new(state, name, course, sentence) <= allowance
}

pub spec fn running_day(state: State, student: Student, now: Moment) -> Day? {
  day = try state.days.row((student.name, student.course))
  if now < day.until { day } else { none }
}

pub spec fn is_day_spent(state: State, student: Student, now: Moment) -> Bool {
  state.plans.row((student.name, student.course)) is some(plan)
    and (running_day(state, student, now)?.sentences else 0) >= plan.sentences
}

// The learner's plan, if they have one, lets them answer this sentence now.
pub spec fn has_room(state: State, student: Student, sentence: Sentence, now: Moment) -> Bool {
  plan = state.plans.row((student.name, student.course)) else return true
  new = count_new(state, student.name, student.course, sentence)
  used = running_day(state, student, now)?.new_words else 0
  not is_day_spent(state, student, now) and (new == 0 or used + new <= plan.new_words)
}

// ---- The open sentence ----

// The learner has this sentence open and unanswered.
pub spec fn is_listening(state: State, name: Name, course: Course, id: SentenceId) -> Bool {
  state.exercises.row((name, course)) is some(open) and open.id == id and open.correction is none
}

// Everyone who has yet to answer this sentence has the text that's now in the course.
pub spec fn is_up_to_date(state: State, course: Course, id: SentenceId) -> Bool {
  every name: Name {
    if is_listening(state, name, course, id) and state.exercises.row((name, course)) is some(open) {
      identical(state.sentences.row((course, id)), some(open.sentence))
    }
  }
}

// The sentence that the learner is listening to, if any, is within their allowance.
pub spec fn open_sentence_fits(state: State, student: Student) -> Bool {
  exercise = state.exercises.row((student.name, student.course)) else return true
  exercise.correction is not none
    or fits_allowance(state, student.name, student.course, exercise.sentence)
}

// The day has room for the sentence that the learner is listening to, if any.
pub spec fn open_sentence_has_room(state: State, student: Student, now: Moment) -> Bool {
  exercise = state.exercises.row((student.name, student.course)) else return true
  exercise.correction is not none or has_room(state, student, exercise.sentence, now)
}

// A LISTEN is for the open sentence, which is unanswered, so `open_sentence_fits` covers it.
pub spec fn names_open_sentence(state: State, student: Student, prompt: Prompt) -> Bool {
  :listen(id, _, _, _) = prompt else return true
  is_listening(state, student.name, student.course, id)
}

pub spec fn is_being_corrected(state: State, student: Student, exercise: Exercise) -> Bool {
  state.exercises.row((student.name, student.course)) is some(open)
    and open.id == exercise.id
    and identical(open.sentence, exercise.sentence)
    and open.correction is not none
}

// Whether `typed` has every word of the exercise that's still to be got right.
pub spec fn finishes(exercise: Exercise, typed: [Text]) -> Bool {
  words = exercise.sentence.words
  correction = exercise.correction else return every word in words { typed.has(word.key) }
  every i, slot in correction.slots {
    slot is :settled or (i < words.size and typed.has(words[i].key))
  }
}

// ---- Levels and review dates ----

pub spec fn level(state: State, key: CardKey) -> Int { state.cards.row(key)?.level else 0 }

pub spec fn is_among(key: CardKey, student: Student, words: [Text]) -> Bool {
  key.0 == student.name and key.1 == student.course and words.has(key.2)
}

pub spec fn was_shown_since(state: State, name: Name, word: Text, since: Moment) -> Bool {
  state.sightings.row((name, word)) is some(sighting) and sighting.at >= since
}

pub spec fn was_just_shown(state: State, key: CardKey, now: Moment) -> Bool {
  state.sightings.row((key.0, key.2)) is some(sighting) and now - sighting.at < 1h
}

spec fn is_due_or_new(state: State, key: CardKey, now: Moment) -> Bool {
  (state.cards.row(key)?.due else now) <= now
}

// Typing the word correctly would count as remembering it.
pub spec fn can_earn(state: State, key: CardKey, now: Moment) -> Bool {
  is_due_or_new(state, key, now) and not was_just_shown(state, key, now)
}

// A level only rises for a word of this learner's that was typed exactly, was due or new, and
// hadn't just been shown.
pub spec fn rise_is_earned(
  before: State,
  after: State,
  key: CardKey,
  student: Student,
  typed: [Text],
  now: Moment,
) -> Bool {
  (name, course, word) = key
  level(after, key) <= level(before, key)
    or (name == student.name
      and course == student.course
      and typed.has(word)
      and can_earn(before, key, now))
}

pub spec fn no_level_rises(before: State, after: State) -> Bool {
  every key: CardKey { level(after, key) <= level(before, key) }
}

// The card keeps its level, and its review is moved to an hour from now if it was any sooner.
pub spec fn is_put_off(before: State, after: State, key: CardKey, now: Moment) -> Bool {
  before.cards.row(key) is some(was)
    and after.cards.row(key) is some(card)
    and card.level == was.level
    and card.due == max(was.due, now + 1h)
}

// No card is removed, and a review that's moved ends up at least an hour away.
pub spec fn no_review_comes_near(before: State, after: State, now: Moment) -> Bool {
  every key: CardKey {
    after.cards.row(key) == before.cards.row(key)
      or (after.cards.row(key) is some(card) and card.due >= now + 1h)
  }
}

pub spec fn has_due_word(state: State, student: Student, sentence: Sentence, now: Moment) -> Bool {
  any word in sentence.vocabulary {
    state.cards.row((student.name, student.course, word)) is some(card) and card.due <= now
  }
}
