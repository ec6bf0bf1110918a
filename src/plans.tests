import ./fixtures { start }

fn starting_at(starts: StartTime) -> Plan { Plan { new_words: 5, sentences: 20, starts } }

test "a day ends at the first start that's later than its first answer" {
  for (answered, ends) in [(0s, 3h), (3h - 1ms, 3h), (3h, 27h), (24h - 1ms, 27h)] {
    now = start + answered
    expect Today(starting_at(180), none, now).after_answer(0, now).until == start + ends
  }

  expect Today(none, none, start).after_answer(0, start).until == start + 24h
}

test "a running day keeps its end under any plan, and its counts until that instant" {
  day = Day { until: start + 1h, new_words: 4, sentences: 2 }
  (plan, now) = (each(none, some(starting_at(0)), some(starting_at(600))), day.until - 1ms)
  expect Today(plan, day, now).after_answer(1, now) == Day { ..day, new_words: 5, sentences: 3 }
  expect Today(plan, day, day.until).day is none
}
