// The commands that report a learner's schedule.
import server/store
import ./access { Student }
import ./cards { Card }
import ./names { Course, Name }
import ./replies { Listing }
import ./state { CardKey, is_taught, State, teaches }

const words_per_page = 100

pub type Cursor = store.Prefix<CardKey>

pub fn status(state: State, student: Student, now: Moment) -> Text {
  cards = counted_cards(state, student)
  due = cards.count(card => card.is_due(now))
  allowance = state.allowance(student.name, student.course)
  counts = "OK words={cards.size} due={due} allowance={allowance}"
  soonest = cards.min_by(card => card.due) else return counts
  "{counts} next={soonest.due}"
}

pub fn day_status(state: State, student: Student, now: Moment) -> Text {
  today = state.today(student.name, student.course, now)
  (new, sentences) = (today.new_words_used(), today.sentences_used())
  counts = if today.plan is some(plan) {
    starts = "{(plan.starts / 60).zero_pad(2)}:{(plan.starts % 60).zero_pad(2)}"
    "OK new={new}/{plan.new_words} sentences={sentences}/{plan.sentences} starts={starts}"
  } else {
    "OK new={new} sentences={sentences}"
  }

  day = today.day else return counts
  "{counts} until={day.until}"
}

// A card is left out while no sentence has its word, since nothing could review it.
spec fn is_counted(state: State, student: Student, key: CardKey) -> Bool {
  key.0 == student.name and key.1 == student.course and is_taught(state.sentences, key.1, key.2)
}

pub spec fn counted_rows(state: State, student: Student) -> [(CardKey, Card)] {
  claim result.strictly_sorted((p, q) => p.0 < q.0)
  claim every (key, card) in result {
    is_counted(state, student, key) and state.cards.row(key) == some(card)
  }

  claim every key: CardKey {
    if is_counted(state, student, key) and state.cards.row(key) is some(card) {
      result.has((key, card))
    }
  }

  state.cards.entries().filter(row => is_counted(state, student, row.0))
}

// This is `values()` as a loop, whose order a proof can follow. `State.cards_of` would copy each
// key too, which takes several times as long.
fn counted_cards(state: State, student: Student) -> List<Card> {
  spec rows = counted_rows(state, student)
  claim identical(result, rows.map(row => row.1))

  var cards = List<Card>()
  for row in state.cards.all().under((student.name, student.course)) {
    invariant every i, card in cards { card == rows[i].1 }
    invariant every i, entry in rows { _rest.rows_left().has(entry.0) == (i >= cards.size) }

    if not teaches(state.sentences, student.course, row.key().2) { continue }
    prove rows.has((row.key(), row.value()))
    prove row.key() <= rows[cards.size].0
    cards.push(row.value())
  }

  cards
}

// This is a change, since a word that's listed in one course could be copied into another.
pub fn words(edit state: State, student: Student, after: Str, now: Moment) -> Listing {
  // No word is listed that the learner still has to correct unaided, in any course.
  claim every course: Course {
    if (old state).exercises.row((student.name, course)) is some(exercise) {
      every (word, _) in result.cards { not exercise.hides(word) }
    }
  }

  listing = page_after(state, student, (student.name, student.course, after), now)
  state.record_sightings(student.name, listing.cards.map(((word, _)) => word), now)
  listing
}

// The learner has this word, which counts and comes after `start`.
pub spec fn is_ahead(state: State, student: Student, start: Cursor, word: Text) -> Bool {
  key = (student.name, student.course, word)
  state.cards.row(key) is not none
    and is_counted(state, student, key)
    and not start.follows(key)
    and not start.covers(key)
}

// A word that's due, nearly due, or hidden by a gap in any course is left out, or the learner could
// copy it from the list.
pub spec fn may_list(state: State, student: Student, word: Text, now: Moment) -> Bool {
  state.cards.row((student.name, student.course, word)) is some(card)
    and card.due >= now + 1h
    and not is_hidden(state, student.name, word)
}

spec fn is_hidden(state: State, name: Name, word: Text) -> Bool {
  any course: Course {
    state.exercises.row((name, course)) is some(open) and open.hides(word)
  }
}

fn hidden_words(state: State, name: Name) -> List<Text> {
  claim every word: Text { result.has(word) == is_hidden(state, name, word) }

  var hidden = List<Text>()
  for row in state.exercises.all().under(name) {
    invariant every word in hidden { is_hidden(state, name, word) }
    invariant every course: Course {
      if state.exercises.row((name, course)) is some(open)
          and not _rest.rows_left().has((name, course)) {
        every word: Text { hidden.has(word) or not open.hides(word) }
      }
    }

    prove identical(state.exercises.row((name, row.key().1)), some(row.value()))
    hidden.append(row.value().hidden_words())
  }

  hidden
}

// These cards may all be listed, and are in the order of their words' bytes.
pub spec fn lists_in_order(
  state: State,
  student: Student,
  start: Cursor,
  now: Moment,
  cards: [(Text, Card)],
) -> Bool {
  (every i in 1..cards.size { cards[i - 1].0 < cards[i].0 }) and every (word, card) in cards {
    is_ahead(state, student, start, word)
      and may_list(state, student, word, now)
      and state.cards.row((student.name, student.course, word)) == some(card)
  }
}

// The page has the first 100 words that may be listed.
pub spec fn is_page(
  state: State,
  student: Student,
  start: Cursor,
  now: Moment,
  page: Listing,
) -> Bool {
  cards = page.cards
  cards.size <= 100
    and lists_in_order(state, student, start, now, cards)
    and (every word: Text {
      if is_ahead(state, student, start, word) and may_list(state, student, word, now) {
        (any entry in cards { entry.0 == word }) or (cards.size == 100 and cards[99].0 < word)
      }
    })
    and page.has_more
      == (cards.size == 100
        and any word: Text { is_ahead(state, student, start, word) and cards[99].0 < word })
}

pub fn page_after(state: State, student: Student, start: Cursor, now: Moment) -> Listing {
  claim is_page(state, student, start, now, result)

  var cards = List<(Text, Card)>()
  hidden = hidden_words(state, student.name)
  for row in state.cards.all().under((student.name, student.course)).after(start) {
    invariant cards.size <= 100 and lists_in_order(state, student, start, now, cards)
    invariant every key: CardKey {
      if _rest.rows_left().has(key) {
        key.0 == student.name
          and key.1 == student.course
          and (is_ahead(state, student, start, key.2) or not is_counted(state, student, key))
          and every entry in cards { entry.0 < key.2 }
      }
    }

    invariant every word: Text {
      if is_ahead(state, student, start, word)
          and not _rest.rows_left().has((student.name, student.course, word)) {
        (if may_list(state, student, word, now) {
          any entry in cards { entry.0 == word }
        })
          and (if cards.size == 100 { word <= cards[99].0 })
          and every key: CardKey {
            if _rest.rows_left().has(key) { word < key.2 }
          }
      }
    }

    (card, is_full) = (row.value(), cards.size == words_per_page)
    if not (is_full or card.may_be_shown(now)) { continue }
    word = row.key().2
    if not teaches(state.sentences, student.course, word) { continue }
    if is_full { return Listing { cards, has_more: true } }
    if not hidden.has(word) { cards.push((word, card)) }
  }

  Listing { cards, has_more: false }
}
