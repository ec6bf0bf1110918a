// The stored data, and the rules that every change to it has to follow.
import server/saved_state
import server/store
import ./cards { Card }
import ./corrections { Correction }
import ./names { Course, Name, SentenceId }
import ./plans { Day, Plan, Today }
import ./sentences { Sentence }

const default_allowance = 3

// How many new words one sentence may bring.
pub type Allowance = Int where 0 <= it <= sentences.max_words

// A learner, a course and a word's key.
pub type CardKey = (Name, Course, Text)

pub type HearingKey = (Name, Course, SentenceId)

pub data Learner { token_hash: [u8; 32] }
pub data Preferences { allowance: Allowance }

// The sentence that a learner is working on. It's a copy, which only EDIT replaces, and only before
// the first attempt. `correction` is none until then.
pub data Exercise { id: SentenceId, sentence: Sentence, correction: Correction? = none }

// Whether the learner still has to correct this word unaided.
pub spec fn Exercise.hides(self, word: Text) -> Bool {
  correction = @correction else return false
  any i, own in @sentence.words { own.key == word and correction.slots.get(i) == some(:hidden) }
}

pub fn Exercise.hidden_words(self) -> List<Text> {
  claim every word: Text { result.has(word) == @hides(word) }

  correction = @correction else return []
  var hidden = List<Text>()
  for i, word in @sentence.words {
    if correction.slots[i] is :hidden { hidden.push(word.key) }
  }

  hidden
}

// Whether the exercise's prompt spells this word out.
pub spec fn Exercise.shows(self, word: Text) -> Bool {
  correction = @correction else return false
  any i, own in @sentence.words { own.key == word and correction.slots.get(i) != some(:hidden) }
}

pub fn Exercise.visible_words(self) -> List<Text> {
  claim every word: Text { result.has(word) == @shows(word) }

  correction = @correction else return []
  var visible = List<Text>()
  for i, word in @sentence.words {
    if correction.slots[i] is not :hidden { visible.push(word.key) }
  }

  visible
}

// When a reply last spelled a word out to a learner.
pub data Sighting { at: Moment }

// When a learner last finished or skipped a sentence.
pub data Hearing { at: Moment }

pub data SentenceIndexes { word: store.Index<(Course, Text)> }

pub SentenceIndexes is store.Indexes<(Course, SentenceId), Sentence> {
  fn add_keys(edit self, key: (Course, SentenceId), sentence: Sentence) {
    claim every entry: (Course, Text) {
      @word.has(entry)
        == ((old self).word.has(entry) or (entry.0 == key.0 and sentence.vocabulary.has(entry.1)))
    }

    for word in sentence.vocabulary { @word.add((key.0, word)) }
  }
}

pub type Sentences = store.Table<(Course, SentenceId), Sentence, store.InMemory, SentenceIndexes>

// `listening` has the exercises that are unanswered.
pub data ExerciseIndexes { listening: store.Index<(Course, SentenceId)> }

pub ExerciseIndexes is store.Indexes<(Name, Course), Exercise> {
  fn add_keys(edit self, key: (Name, Course), exercise: Exercise) {
    if exercise.correction is none { @listening.add((key.1, exercise.id)) }
  }
}

pub type Exercises = store.Table<(Name, Course), Exercise, store.InMemory, ExerciseIndexes>

pub data State {
  sentences: Sentences = store.Table(),
  learners: store.Table<Name, Learner> = store.Table(),
  preferences: store.Table<(Name, Course), Preferences> = store.Table(),
  // A word is new to a learner until it has a card.
  cards: store.Table<CardKey, Card> = store.Table(),
  // The open exercise is stored, so that reconnecting doesn't start it afresh.
  exercises: Exercises = store.Table(),
  hearings: store.Table<HearingKey, Hearing> = store.Table(),
  // A word that's seen in one course can be copied in any, so this isn't kept by course.
  sightings: store.Table<(Name, Text), Sighting> = store.Table(),
  plans: store.Table<(Name, Course), Plan> = store.Table(),
  // The latest day on which the learner answered, which may have ended.
  days: store.Table<(Name, Course), Day> = store.Table(),
}

pub State is store.Tables

pub const database = saved_state.Database<State>.new()

pub State is saved_state.Stored {
  // This runs after every change, and nothing is saved if a rule is broken.
  fn rules(before: State, after: State, edit tx: saved_state.Tx) {
    levels_are_earned = after.cards.all_changes(before.cards, (key, old_card, new_card) => {
      (new_card?.level else 0) <= (old_card?.level else 0)
        or (is_first_attempt_at(key, before, after)
          and (old_card?.due else tx.now) <= tx.now
          and not (before.sightings.get((key.0, key.2)) is some(seen) and tx.now - seen.at < 1h))
    })

    kept_levels_are_earned = tx.keeps_rule(
      "a level only rises at a first attempt, for a due word that wasn't just shown",
      levels_are_earned,
    )
    proved require kept_levels_are_earned

    cards_stay = after.cards.all_changes(before.cards, (_, _, new_card) => {
      new_card is some(card) and card.due >= tx.now + 1h
    })

    kept_cards_stay = tx.keeps_rule("no card is removed, or moved to within an hour", cards_stay)
    proved require kept_cards_stay

    sightings_stay =
      after.sightings.all_changes(before.sightings, (_, _, seen) => seen?.at == tx.now)
    kept_sightings_stay = tx.keeps_rule("no sighting is removed or backdated", sightings_stay)
    proved require kept_sightings_stay

    answers_stay = after.exercises.all_changes(
      before.exercises,
      (key, old_exercise, new_exercise) => {
        answered = old_exercise else return true
        if answered.correction is none { return true }

        // Finishing or skipping a sentence leaves a hearing, and withdrawing it doesn't.
        open =
          new_exercise else return after.hearings.get((key.0, key.1, answered.id))?.at == tx.now
        open.id == answered.id and open.correction is not none
      },
    )

    kept_answers_stay =
      tx.keeps_rule("an answered sentence isn't withdrawn or reopened", answers_stay)
    proved require kept_answers_stay

    within_allowance = after.cards.all_changes(before.cards, ((name, course, _), _, _) => {
      added = after.cards.count_under((name, course)) - before.cards.count_under((name, course))
      added <= before.allowance(name, course)
    })

    tx.guard_rule("no change brings more new words than the learner allows", within_allowance)
  }
}

// Whether a change is the first attempt at a sentence that has this card's word.
fn is_first_attempt_at(card: CardKey, before: State, after: State) -> Bool {
  (name, course, word) = card
  was_listening = before.exercises.get((name, course)) is some(exercise)
    and exercise.correction is none
    and exercise.sentence.vocabulary.has(word)
  is_listening = after.exercises.get((name, course)) is some(current) and current.correction is none
  was_listening and not is_listening
}

// The two states have the same courses, and the same rows for this learner. All of the other
// learners' rows may differ.
pub spec fn agree_for(a: State, b: State, name: Name) -> Bool {
  identical(a.sentences, b.sentences)
    and identical(a.learners.row(name), b.learners.row(name))
    and (every key: (Name, Course) {
      if key.0 == name {
        identical(a.preferences.row(key), b.preferences.row(key))
          and identical(a.exercises.row(key), b.exercises.row(key))
          and a.plans.row(key) == b.plans.row(key)
          and a.days.row(key) == b.days.row(key)
      }
    })
    and (every key: CardKey {
      if key.0 == name { a.cards.row(key) == b.cards.row(key) }
    })
    and (every key: HearingKey {
      if key.0 == name { a.hearings.row(key) == b.hearings.row(key) }
    })
    and every key: (Name, Text) {
      if key.0 == name { a.sightings.row(key) == b.sightings.row(key) }
    }
}

// Some sentence that's now in the course has this word.
pub spec fn is_taught(sentences: Sentences, course: Course, word: Text) -> Bool {
  any id: SentenceId {
    sentences.row((course, id)) is some(sentence) and sentence.vocabulary.has(word)
  }
}

pub fn teaches(sentences: Sentences, course: Course, word: Text) -> Bool {
  claim result == is_taught(sentences, course, word)

  sentences.count_by(it => it.word, (course, word)) > 0
}

pub fn State.has_course(self, course: Course) -> Bool { @sentences.count_under(course) > 0 }

pub fn State.allowance(self, name: Name, course: Course) -> Allowance {
  @preferences.get((name, course))?.allowance else default_allowance
}

pub fn State.today(self, name: Name, course: Course, now: Moment) -> Today {
  Today(@plans.get((name, course)), @days.get((name, course)), now)
}

pub fn State.count_new(self, name: Name, course: Course, sentence: Sentence) -> Size {
  sentence.vocabulary.count(word => not @cards.has((name, course, word)))
}

pub fn State.count_due(self, name: Name, course: Course, sentence: Sentence, now: Moment) -> Size {
  sentence.vocabulary.count(
    word => @cards.get((name, course, word)) is some(card) and card.is_due(now)
  )
}

pub fn State.cards_of(self, name: Name, course: Course) -> List<(CardKey, Card)> {
  claim every i in 1..result.size { result[i - 1].0 < result[i].0 }
  claim every (key, card) in result {
    key.0 == name and key.1 == course and @cards.row(key) == some(card)
  }

  claim every key: CardKey {
    if key.0 == name and key.1 == course and @cards.row(key) is some(card) {
      result.has((key, card))
    }
  }

  @cards.all().under((name, course)).to_list()
}

pub fn State.hearings_of(self, name: Name, course: Course) -> List<(HearingKey, Hearing)> {
  claim every i in 1..result.size { result[i - 1].0 < result[i].0 }
  claim every (key, hearing) in result {
    key.0 == name and key.1 == course and @hearings.row(key) == some(hearing)
  }

  claim every key: HearingKey {
    if key.0 == name and key.1 == course and @hearings.row(key) is some(hearing) {
      result.has((key, hearing))
    }
  }

  @hearings.all().under((name, course)).to_list()
}

pub fn State.was_just_shown(self, name: Name, word: Str, now: Moment) -> Bool {
  @sightings.get((name, word)) is some(sighting) and now - sighting.at < cards.copy_window
}

// Notes that a reply spells these words out.
pub fn State.record_sightings(edit self, name: Name, words: [Text], now: Moment) {
  claim every key: (Name, Text) {
    is_seen = key.0 == name and words.has(key.1)
    @sightings.row(key)
      == if is_seen { some(Sighting { at: now }) } else { (old self).sightings.row(key) }
  }

  for word in words { @sightings.put((name, word), Sighting { at: now }) }
}
