// A learner's daily plan in one course, and what a day has used of it.

// A day begins with an answer, and counts each one that comes before `until`.
pub data Day { until: Moment, new_words: Size, sentences: Size }

// How a learner's day stands at one moment. `day` is none while no day is running.
pub data Today { day: Day? }

pub fn Today.new(latest: Day?, now: Moment) -> Today {
  Today { day: if latest is some(day) and now < day.until { day } else { none } }
}

pub fn Today.new_words_used(self) -> Size { @day?.new_words else 0 }

pub fn Today.sentences_used(self) -> Size { @day?.sentences else 0 }

// Returns the day with one more answer counted, which begins it if none is running.
pub fn Today.after_answer(self, new_words: Size, now: Moment) -> Day {
  Day {
    until: @day?.until else (now.round_down(24h) + 24h),
    new_words: @new_words_used() + new_words,
    sentences: @sentences_used() + 1,
  }
}
