// The commands that report a learner's schedule.
import ./access { Student }
import ./cards { Card }
import ./names { Course }
import ./replies { Listing }
import ./state { State }

const words_per_page = 100

pub fn status(state: State, student: Student, now: Moment) -> Text {
  cards = state.cards_of(student.name, student.course).map(((_, card)) => card)
  due = cards.count(card => card.is_due(now))
  allowance = state.allowance(student.name, student.course)
  counts = "OK words={cards.size} due={due} allowance={allowance}"
  soonest = cards.min_by(card => card.due) else return counts
  "{counts} next={soonest.due}"
}

// This is a change, since a word that's listed in one course could be copied into another.
pub fn words(edit state: State, student: Student, after: Str, now: Moment) -> Listing {
  // No word is listed that the learner still has to correct unaided, in any course.
  claim every course: Course {
    if (old state).exercises.row((student.name, course)) is some(exercise) {
      every (word, _) in result.cards { not exercise.has_hidden(word) }
    }
  }

  listing = page_after(state, student, after, now)
  state.record_sightings(student.name, listing.cards.map(((word, _)) => word), now)
  listing
}

// Lists words in the order of their bytes. One that's due, nearly due, or hidden by a gap in any
// course is left out, or the learner could copy it from here.
fn page_after(state: State, student: Student, after: Str, now: Moment) -> Listing {
  claim every (word, card) in result.cards {
    state.cards.row((student.name, student.course, word)) == some(card) and card.due >= now + 1h
  }

  var cards = List<(Text, Card)>()
  open = state.exercises.all().under(student.name).values()
  own_cards = state.cards.all().under((student.name, student.course))
  for row in own_cards.after((student.name, student.course, after)) {
    if cards.size == words_per_page { return Listing { cards, has_more: true } }
    card = row.value()
    if not card.may_be_shown(now) { continue }
    word = row.key().2
    if not open.any(exercise => exercise.hides(word)) { cards.push((word, card)) }
  }

  Listing { cards, has_more: false }
}
