// One learner's schedule for one word. Other modules can't write a card's fields.
import server/store

const max_level = 8

// For this long after a learner has seen a word, typing it is copying and not remembering.
pub const copy_window = 1h

// Reviews fall due a little early, so that someone who studies at about the same time each day
// finds them waiting, in any time zone.
const head_start = 4h

// Each level doubles the interval, from one day to 256.
pub type Level = Int where 0 <= it <= max_level

pub type Card { pub readonly level: Level, pub readonly due: Moment }

pub Card is store.Row
pub Card is Equal

// A copied word was right, but had just been shown. A slip is a word that was caught, but with the
// wrong spelling, accent or place, or hedged with another spelling.
pub type Recall = remembered | copied | slipped | forgotten

pub fn Card.is_due(self, now: Moment) -> Bool { @due <= now }

// How many whole 24-hour periods have passed since the review date. This is none until then.
pub fn Card.wait(self, now: Moment) -> Size? {
  if @is_due(now) { (now - @due) / 24h } else { none }
}

// Whether the word can be spelled out now without giving away a review.
pub fn Card.may_be_shown(self, now: Moment) -> Bool { @due >= now + copy_window }

// README.md's table, for the level and the date that a word has after a first attempt.
pub spec fn follows_schedule(before: Card?, recall: Recall, now: Moment, after: Card) -> Bool {
  (level, due) = (before?.level else 0, before?.due else now)
  match recall {
    :remembered if due <= now =>
      after.level == min(level + 1, 8) and after.due == now + (24h * (1 << after.level) - 4h)
    :remembered | :copied => after.level == level and after.due == max(due, now + 1h)
    :slipped => after.level == max(level - 1, 0) and after.due == now + 20h
    :forgotten => after.level == 0 and after.due == now + 20h
  }
}

// Returns a word's card after a first attempt at a sentence. `card` is none for a new word.
pub fn review(card: Card?, recall: Recall, now: Moment) -> Card {
  claim follows_schedule(card, recall, now, result)

  // Whatever the table says, the reply to an attempt may show any of its words.
  claim result.due >= now + 1h

  before = card else Card { level: 0, due: now }
  match recall {
    :remembered if before.is_due(now) => {
      next: Level = min(before.level + 1, max_level)
      Card { level: next, due: now + interval(next) }
    }
    :remembered | :copied => before.after_showing(now)
    :slipped => Card { level: max(before.level - 1, 0), due: now + interval(0) }
    :forgotten => Card { level: 0, due: now + interval(0) }
  }
}

// Puts off the word's review until the learner can no longer copy it from the screen.
pub fn Card.after_showing(self, now: Moment) -> Card {
  claim result.level == @level and result.due >= @due and result.due >= now + 1h

  if @may_be_shown(now) { self } else { Card { level: @level, due: now + copy_window } }
}

fn interval(level: Level) -> Duration { 24h * (1 << level) - head_start }
