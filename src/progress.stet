// The commands that only read a learner's schedule. Each returns its reply.
import ./access { Student }
import ./state { State }

const words_per_page = 100

pub fn status(state: State, student: Student, now: Moment) -> Text {
  cards = state.cards.all().under((student.name, student.course)).values()
  due = cards.count(card => card.is_due(now))
  allowance = state.allowance(student.name, student.course)
  counts = "OK words={cards.size} due={due} allowance={allowance}"
  soonest = cards.min_by(card => card.due) else return counts
  "{counts} next={soonest.due}"
}

// Lists words in the order of their bytes. One that's due, nearly due, or hidden by a gap in any
// course is left out, or the learner could copy it from here.
pub fn words(state: State, student: Student, after: Str, now: Moment) -> Text {
  var lines = "", count = 0
  open = state.exercises.all().under(student.name).values()
  own_cards = state.cards.all().under((student.name, student.course))
  for row in own_cards.after((student.name, student.course, after)) {
    if count == words_per_page { return "{lines}MORE" }
    (word, card) = (row.key().2, row.value())
    if not card.may_be_shown(now) or open.any(exercise => exercise.hides(word)) { continue }
    lines.add("CARD {word} level={card.level} due={card.due}\n")
    count += 1
  }

  "{lines}OK"
}
