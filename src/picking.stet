// Picks a learner's next sentence. This only proposes one, from a snapshot of the state, since it
// reads the whole course and other learners' changes shouldn't wait for that.
import ./access { Student }
import ./cards { Card }
import ./names { Course, SentenceId }
import ./plans { Day, Today }
import ./specs { fits_allowance, has_due_word, has_room, is_day_spent, running_day }
import ./state { Allowance, CardKey, Hearing, HearingKey, is_taught, Sentences, State, teaches }

// A review is a sentence with a due word, and an introduction is picked only if there's no review.
// `allowance_needed` is the fewest new words in a sentence that's only held back for having too
// many.
pub type Pick =
  | review(SentenceId)
  | introduction(SentenceId)
  | nothing(due: Size, allowance_needed: Size?, new_words_left: Size?)
  | rest(due: Size, until: Moment)

// A sentence that was finished or skipped isn't picked again for this long.
const repeat_delay = 1h

// A sentence's due and new words, and how many days the due ones have waited.
type Tally { due: Size = 0, new: Size = 0, total_wait: Size = 0, longest_wait: Size = 0 }

// A due word is worth two points and a new one costs one. With a plan, the waits add to both, so
// that a short day goes to the oldest reviews, and they don't bring more new words with them.
fn Tally.score(self, has_plan: Bool) -> Int {
  if not has_plan { return 2 * @due - @new }
  2 * @due + @total_wait - @new * (1 + @longest_wait)
}

// The highest rank wins. Any review comes before a sentence that has none, and then the score
// decides. Ties go to the sentence that was heard longest ago, so that learners meet a word in
// several, and then to the shortest.
type Rank = (Bool, Int, Duration, Int)

fn rank(tally: Tally, has_plan: Bool, since_heard: Duration, length: Size) -> Rank {
  (tally.due > 0, tally.score(has_plan), since_heard, -length)
}

// The course has this sentence, which has a due word, is within the allowance and the day's plan,
// and isn't resting.
pub spec fn is_review(state: State, student: Student, id: SentenceId, now: Moment) -> Bool {
  (name, course) = (student.name, student.course)
  sentence = state.sentences.row((course, id)) else return false
  has_due_word(state, student, sentence, now)
    and fits_allowance(state, name, course, sentence)
    and has_room(state, student, sentence, now)
    and not (state.hearings.row((name, course, id)) is some(hearing) and now - hearing.at < 1h)
}

pub spec fn has_review(state: State, student: Student, now: Moment) -> Bool {
  any id: SentenceId { is_review(state, student, id, now) }
}

type Review = not_due | due(wait: Size)

// All that a pick may know of the learner. `reviews` has each word that they've met.
type Profile {
  allowance: Allowance,
  today: Today,
  reviews: Map<Text, Review>,
  heard_at: Map<SentenceId, Moment>,
}

// This is `is_review`, going by a profile.
spec fn Profile.can_review(
  self,
  sentences: Sentences,
  course: Course,
  id: SentenceId,
  now: Moment,
) -> Bool {
  sentence = sentences.row((course, id)) else return false
  new = sentence.vocabulary.count(word => not @reviews.has(word))
  (any word in sentence.vocabulary { @reviews.get(word) is some(:due(_)) })
    and new <= @allowance
    and @today.has_room_for(new)
    and not (@heard_at.get(id) is some(at) and now - at < 1h)
}

pub fn pick(state: State, student: Student, now: Moment) -> Pick {
  claim if result is :review(id) {
    is_review(state, student, id, now)
  } else {
    not has_review(state, student, now)
  }

  // REST comes exactly when the day's sentences are used up, and gives the day's end.
  claim (result is :rest(_, _)) == is_day_spent(state, student, now)
  claim if result is :rest(_, until) { running_day(state, student, now)?.until == until }

  // NONE and REST count a review only if the course has a sentence for it.
  claim if result is :nothing(due, _, _) | :rest(due, _) {
    (due > 0) == any word: Text {
      state.cards.row((student.name, student.course, word)) is some(card)
        and card.due <= now
        and is_taught(state.sentences, student.course, word)
    }
  }

  (name, course) = (student.name, student.course)
  profile = Profile {
    allowance: state.allowance(name, course),
    today: state.today(name, course, now),
    reviews: known_words(state.cards_of(name, course), now),
    heard_at: heard_sentences(state.hearings_of(name, course)),
  }

  prove every word: Text {
    profile.reviews.get(word)
      == state.cards.row((name, course, word)).map(card => review_of(card, now))
  }

  prove every id: SentenceId {
    profile.heard_at.get(id) == state.hearings.row((name, course, id))?.at
  }

  // So the profile finds the same reviews as the state.
  prove every id: SentenceId {
    profile.can_review(state.sentences, course, id, now) == is_review(state, student, id, now)
  }

  profile.pick(state.sentences, course, now)
}

fn Profile.pick(self, sentences: Sentences, course: Course, now: Moment) -> Pick {
  claim if result is :review(id) {
    @can_review(sentences, course, id, now)
  } else {
    every id: SentenceId { not @can_review(sentences, course, id, now) }
  }

  claim if result is :nothing(count, _, _) | :rest(count, _) {
    count
      == @reviews.count((word, review) => review is :due(_) and is_taught(sentences, course, word))
  }

  claim (if result is :rest(_, until) { some(until) } else { none }) == @today.rests_until()

  if @today.rests_until() is some(until) { return :rest(@count_due(sentences, course), until) }

  left = @today.new_words_left()
  max_new = min(@allowance, left else @allowance)
  var best: (Rank, SentenceId)? = none, allowance_needed: Size? = none
  for row in sentences.all().under(course) {
    invariant if best is some((highest, id)) and highest.0 {
      @can_review(sentences, course, id, now)
    } else {
      every id: SentenceId {
        if @can_review(sentences, course, id, now) { _rest.rows_left().has((course, id)) }
      }
    }

    (id, sentence) = (row.key().1, row.value())
    tally = tally_words(sentence.vocabulary, @reviews)
    if tally.due == 0 and tally.new == 0 { continue }
    since_heard = time_since(@heard_at.get(id), now)
    if is_too_soon(since_heard) { continue }
    if tally.new > max_new {
      allowance_needed = min(tally.new, allowance_needed else tally.new)
      continue
    }

    candidate = rank(tally, @today.plan is not none, since_heard, sentence.words.size)
    if best is some((highest, _)) and highest >= candidate { continue }
    best = (candidate, id)
  }

  (highest, id) = best else return :nothing(@count_due(sentences, course), allowance_needed, left)
  if highest.0 { :review(id) } else { :introduction(id) }
}

fn Profile.count_due(self, sentences: Sentences, course: Course) -> Size {
  @reviews.count((word, review) => review is :due(_) and teaches(sentences, course, word))
}

// Returns what `pick` does, if that's a review. It doesn't read the course when no word is due.
pub fn pick_review(state: State, student: Student, now: Moment) -> SentenceId? {
  claim if result is some(id) {
    is_review(state, student, id, now)
      and pick(state, student, now) returns _
      and pick(state, student, now) == :review(id)
  } else {
    not has_review(state, student, now)
  }

  own_cards = state.cards.all().under((student.name, student.course)).values()
  if not own_cards.any(card => card.is_due(now)) { return none }
  if pick(state, student, now) is :review(id) { id } else { none }
}

pub fn was_just_heard(state: State, student: Student, id: SentenceId, now: Moment) -> Bool {
  is_too_soon(time_since(state.hearings.get((student.name, student.course, id))?.at, now))
}

fn is_too_soon(since_heard: Duration) -> Bool { since_heard < repeat_delay }

fn time_since(heard_at: Moment?, now: Moment) -> Duration {
  if heard_at is some(at) { now - at } else { forever }
}

fn known_words(cards: [(CardKey, Card)], now: Moment) -> Map<Text, Review> {
  Map.of(cards, ((key, card)) => (key.2, review_of(card, now)))
}

fn review_of(card: Card, now: Moment) -> Review {
  if card.wait(now) is some(days) { :due(days) } else { :not_due }
}

fn heard_sentences(hearings: [(HearingKey, Hearing)]) -> Map<SentenceId, Moment> {
  Map.of(hearings, ((key, hearing)) => (key.2, hearing.at))
}

fn tally_words(vocabulary: [Text], reviews: Map<Text, Review>) -> Tally {
  claim (result.due > 0) == any word in vocabulary { reviews.get(word) is some(:due(_)) }
  claim result.new == vocabulary.count(word => not reviews.has(word))

  var tally = Tally {}
  for word in vocabulary {
    match reviews.get(word) {
      some(:due(wait)) => {
        tally.due += 1
        tally.total_wait += wait
        tally.longest_wait = max(tally.longest_wait, wait)
      }
      some(:not_due) => {}
      none => tally.new += 1
    }
  }

  tally
}
