// A learner's daily plan in one course, and what a day has used of it.
import time

pub type NewWordLimit = Int where 0 <= it <= 1_000
pub type SentenceLimit = Int where 1 <= it <= 1_000

// A time of day, in minutes after midnight UTC.
pub type StartTime = Int where 0 <= it < 24 * 60

pub data Plan { new_words: NewWordLimit, sentences: SentenceLimit, starts: StartTime }

// A day begins with an answer, and counts each one that comes before `until`.
pub data Day { until: Moment, new_words: Size, sentences: Size }

// How a learner's day stands at one moment. `day` is none while no day is running.
pub data Today { plan: Plan?, day: Day? }

pub fn Today.new(plan: Plan?, latest: Day?, now: Moment) -> Today {
  Today { plan, day: if latest is some(day) and now < day.until { day } else { none } }
}

pub fn Today.new_words_used(self) -> Size { @day?.new_words else 0 }

pub fn Today.sentences_used(self) -> Size { @day?.sentences else 0 }

// Returns none with no plan. A plan that was lowered may be overspent, which leaves 0.
pub fn Today.new_words_left(self) -> Size? {
  @plan.map(plan => max(plan.new_words - @new_words_used(), 0))
}

// Returns the day's end, if its sentences are used up.
pub fn Today.rests_until(self) -> Moment? {
  (plan, day) = (try @plan, try @day)
  if day.sentences >= plan.sentences { day.until } else { none }
}

// Whether one more sentence may be answered, if it has this many new words.
pub fn Today.has_room_for(self, new_words: Size) -> Bool {
  left = @new_words_left() else return true
  new_words <= left and @rests_until() is none
}

// Returns the day with one more answer counted, which begins it if none is running.
pub fn Today.after_answer(self, new_words: Size, now: Moment) -> Day {
  Day {
    until: @day?.until else next_start(@plan?.starts else 0, now),
    new_words: @new_words_used() + new_words,
    sentences: @sentences_used() + 1,
  }
}

// This leaves out dates that are thousands of years off, where a Moment's arithmetic is clamped.
pub spec fn is_in_calendar(now: Moment) -> Bool { time.min_millis <= now.ms() <= time.max_millis }

// `end` is the first moment after `now` at which the clock shows this time.
pub spec fn is_first_after(starts: Int, now: Moment, end: Moment) -> Bool {
  now < end <= now + 24h and end.micros().floor_mod(24h.micros()) == starts * 1m.micros()
}

fn next_start(starts: StartTime, now: Moment) -> Moment {
  claim if is_in_calendar(now) { is_first_after(starts, now, result) }

  on_this_date = now.round_down(24h) + 1m * starts
  if on_this_date > now { on_this_date } else { on_this_date + 24h }
}
