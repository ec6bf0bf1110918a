// Proves that no learner can see another's progress. Nothing calls this code.
import ./access { Student }
import ./names { Course, Name }
import ./picking
import ./progress
import ./state { CardKey, HearingKey, State }
import ./study

// The two states have the same courses, and the same rows for this learner. All of the other
// learners' rows may differ.
spec fn agree_for(a: State, b: State, name: Name) -> Bool {
  identical(a.sentences, b.sentences)
    and identical(a.learners.row(name), b.learners.row(name))
    and (every key: (Name, Course) {
      if key.0 == name {
        identical(a.preferences.row(key), b.preferences.row(key))
          and identical(a.exercises.row(key), b.exercises.row(key))
      }
    })
    and (every key: CardKey {
      if key.0 == name { a.cards.row(key) == b.cards.row(key) }
    })
    and (every key: HearingKey {
      if key.0 == name { a.hearings.row(key) == b.hearings.row(key) }
    })
    and every key: (Name, Text) {
      if key.0 == name { a.sightings.row(key) == b.sightings.row(key) }
    }
}

pub proof fn status_is_private(a: State, b: State, student: Student, now: Moment) {
  require agree_for(a, b, student.name)
  claim if progress.status(a, student, now) returns x
      and progress.status(b, student, now) returns y {
    x == y
  }

  same_cards(a, b, student.name, student.course)
}

pub proof fn proposal_is_private(a: State, b: State, student: Student, now: Moment) {
  require agree_for(a, b, student.name)
  claim if study.propose(a, student, now) returns x and study.propose(b, student, now) returns y {
    identical(x, y)
  }

  same_pick(a, b, student, now)
  same_review(a, b, student, now)
}

proof fn same_review(a: State, b: State, student: Student, now: Moment) {
  require agree_for(a, b, student.name)
  claim if picking.pick_review(a, student, now) returns x
      and picking.pick_review(b, student, now) returns y {
    x == y
  }

  same_pick(a, b, student, now)
}

proof fn same_pick(a: State, b: State, student: Student, now: Moment) {
  require agree_for(a, b, student.name)
  claim if picking.pick(a, student, now) returns x and picking.pick(b, student, now) returns y {
    x == y
  }

  same_cards(a, b, student.name, student.course)
  same_hearings(a, b, student.name, student.course)
}

proof fn same_cards(a: State, b: State, name: Name, course: Course) {
  require agree_for(a, b, name)
  claim if a.cards_of(name, course) returns x and b.cards_of(name, course) returns y {
    identical(x, y)
  }

  if a.cards_of(name, course) returns x and b.cards_of(name, course) returns y {
    same_members_sorted(x, y, (p, q) => p.0 < q.0)
  }
}

proof fn same_hearings(a: State, b: State, name: Name, course: Course) {
  require agree_for(a, b, name)
  claim if a.hearings_of(name, course) returns x and b.hearings_of(name, course) returns y {
    identical(x, y)
  }

  if a.hearings_of(name, course) returns x and b.hearings_of(name, course) returns y {
    same_members_sorted(x, y, (p, q) => p.0 < q.0)
  }
}
