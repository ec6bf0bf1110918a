const start = Moment.from_seconds(1_800_000_000)

test "each review that's remembered doubles the interval, up to 256 days" {
  var card: Card? = none, now = start
  for days in [2, 4, 8, 16, 32, 64, 128, 256, 256] {
    next = review(card, :remembered, now)
    expect next.due == now + 24h * days - 4h
    card = next
    now = next.due
  }
}

test "a slip costs one level and a forgotten word all of them, and both come back the next day" {
  card = Card { level: 5, due: each(start, start + 240h) }
  expect review(card, :slipped, start) == Card { level: 4, due: start + 20h }
  expect review(card, :forgotten, start) == Card { level: 0, due: start + 20h }
  expect review(none, each(Recall.slipped, :forgotten), start).level == 0
}

test "a word that's right before it's due stays as it was" {
  card = Card { level: 3, due: start + 2h }
  expect review(card, :remembered, start) == card
}

test "a word that's copied keeps its level, and comes back once it can't be" {
  expect review(Card { level: 3, due: start }, :copied, start) == Card { level: 3, due: start + 1h }
  expect review(none, :copied, start) == Card { level: 0, due: start + 1h }
}

test "a word that's shown isn't due for an hour" {
  shown = Card { level: 3, due: start + each(-24h, 0s, 59m) }.after_showing(start)
  expect shown == Card { level: 3, due: start + 1h }
  expect review(shown, :remembered, start + 1h - 1ms).level == 3
  expect review(shown, :remembered, start + 1h).level == 4
}
