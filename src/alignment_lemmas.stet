// The lemmas behind the claims of `align`.
part of alignment

spec fn count_rights(verdicts: [Verdict]) -> Int {
  verdicts.count(verdict => verdict.mark is :right)
}

// The verdicts stand for different typed words, from left to right.
spec fn keeps_order(verdicts: [Verdict]) -> Bool {
  every later in 0..verdicts.size {
    every earlier in 0..later {
      if verdicts[earlier].typed_at is some(j) and verdicts[later].typed_at is some(k) { j < k }
    }
  }
}

// `pairs` has an entry for any two words, and finds those that are the same.
spec fn is_comparison(pairs: [List<Likeness>], expected: [Text], typed: [Text]) -> Bool {
  pairs.size == expected.size and every i, row in pairs {
    row.size == typed.size and every j, pair in row { (pair is :same) == (expected[i] == typed[j]) }
  }
}

// `scores` has an entry for any two words, which is `right_score` if they're the same, plus a
// bonus.
spec fn favors_rights(scores: [List<Int>], expected: [Text], typed: [Text]) -> Bool {
  scores.size == expected.size and every i, row in scores {
    row.size == typed.size and every j, score in row {
      if expected[i] == typed[j] {
        0 <= score - right_score(expected.size) <= max_bonus
      } else {
        score <= max_bonus
      }
    }
  }
}

// Each entry of `best` is the best of pairing two words and passing over either.
spec fn is_score_table(best: [List<Int>], scores: [List<Int>], typed_count: Int) -> Bool {
  best.size == scores.size + 1
    and (every row in best { row.size == typed_count + 1 and row[typed_count] == 0 })
    and (every j in 0..=typed_count { best[scores.size][j] == 0 })
    and every i in 0..scores.size {
      every j in 0..typed_count { is_best_at(best, scores, i, j) }
    }
}

spec fn is_best_at(best: [List<Int>], scores: [List<Int>], i: Int, j: Int) -> Bool {
  0 <= i < scores.size
    and i + 1 < best.size
    and 0 <= j < scores[i].size
    and j + 1 < best[i].size
    and j + 1 < best[i + 1].size
    and best[i][j] == max(scores[i][j] + best[i + 1][j + 1], max(best[i + 1][j], best[i][j + 1]))
}

proof fn best_score_is_enough(
  expected: [Text],
  typed: [Text],
  scores: [List<Int>],
  best: [List<Int>],
  i: Int,
  j: Int,
) {
  require favors_rights(scores, expected, typed), is_score_table(best, scores, typed.size)
  require 0 <= i <= expected.size, 0 <= j <= typed.size
  claim best[i][j] >= right_score(expected.size) * longest_match(expected[i..], typed[j..])
  decreases expected.size + typed.size - i - j

  if i < expected.size and j < typed.size {
    best_score_is_enough(expected, typed, scores, best, i + 1, j + 1)
    best_score_is_enough(expected, typed, scores, best, i + 1, j)
    best_score_is_enough(expected, typed, scores, best, i, j + 1)
  }
}

// Dropping the first word of either list, or of both, shortens the match by one at most.
proof fn drop_first(a: [Text], b: [Text]) {
  require a.size > 0, b.size > 0
  claim longest_match(a, b) <= 1 + longest_match(a[1..], b[1..])
  decreases a.size + b.size

  if a.size > 1 { drop_first(a[1..], b) }
  if b.size > 1 { drop_first(a, b[1..]) }
}

proof fn drop_last(a: [Text], b: [Text]) {
  require a.size > 0, b.size > 0
  claim longest_match(a, b) <= 1 + longest_match(a[..a.size - 1], b[..b.size - 1])
  decreases a.size + b.size

  if a.size > 1 and b.size > 1 {
    drop_last(a[1..], b)
    drop_last(a, b[1..])
    drop_last(a[1..], b[1..])
  }
}

proof fn drop_ends(a: [Text], b: [Text], head: Int, tail: Int) {
  require head >= 0, tail >= 0, head + tail <= min(a.size, b.size)
  claim longest_match(a, b)
    <= head + tail + longest_match(a[head..a.size - tail], b[head..b.size - tail])
  decreases head + tail

  if head > 0 {
    drop_first(a, b)
    drop_ends(a[1..], b[1..], head - 1, tail)
  } else if tail > 0 {
    drop_last(a, b)
    drop_ends(a[..a.size - 1], b[..b.size - 1], head, tail - 1)
  }
}

// Each of the first `n` verdicts that's right takes a known word from before `end`. So there are
// fewer of them than of those words if none takes the one at `spare`.
proof fn rights_use_up_words(
  verdicts: [Verdict],
  expected: [Text],
  typed: [Text],
  n: Int,
  end: Int,
  spare: Int,
) {
  require caught_were_typed(verdicts, expected, typed), keeps_order(verdicts)
  require 0 <= n <= verdicts.size, 0 <= end <= typed.size
  require 0 <= spare < typed.size, expected.has(typed[spare])
  require every i in 0..n {
    if verdicts[i].mark is :right and verdicts[i].typed_at is some(j) { j < end }
  }

  claim is_marked_right(verdicts, spare)
    or count_rights(verdicts[..n]) + Int(spare < end) <= count_known(expected, typed[..end])
  decreases n + end

  if n > 0 and verdicts[n - 1].mark is not :right {
    rights_use_up_words(verdicts, expected, typed, n - 1, end, spare)
  } else if n > 0 and verdicts[n - 1].typed_at is some(j) and j == end - 1 {
    rights_use_up_words(verdicts, expected, typed, n - 1, end - 1, spare)
  } else if end > 0 {
    rights_use_up_words(verdicts, expected, typed, n, end - 1, spare)
  }
}

proof fn match_is_known(a: [Text], b: [Text], vocabulary: [Text]) {
  require every word in a { vocabulary.has(word) }
  claim longest_match(a, b) <= count_known(vocabulary, b)
  decreases a.size + b.size

  if a.size > 0 and b.size > 0 {
    match_is_known(a[1..], b[1..], vocabulary)
    match_is_known(a[1..], b, vocabulary)
    match_is_known(a, b[1..], vocabulary)
  }
}

proof fn known_to_fewer(few: [Text], many: [Text], typed: [Text]) {
  require every word in few { many.has(word) }
  claim count_known(few, typed) <= count_known(many, typed)
  claim if count_known(few, typed) == count_known(many, typed) {
    every word in typed {
      if many.has(word) { few.has(word) }
    }
  }

  if typed.size > 0 { known_to_fewer(few, many, typed[..typed.size - 1]) }
}

// An attempt that's in order stays so without the words that it begins and ends with correctly.
proof fn middle_is_in_order(expected: [Text], typed: [Text], head: Int, tail: Int) {
  require head >= 0, tail >= 0, head + tail <= min(expected.size, typed.size)
  require is_in_order(expected, typed), ends_alike(expected, typed, tail)
  require every i in 0..head { expected[i] == typed[i] }

  spec expected_middle = expected[head..expected.size - tail]
  spec typed_middle = typed[head..typed.size - tail]
  claim is_in_order(expected_middle, typed_middle)
  claim every word in typed_middle {
    if expected.has(word) { expected_middle.has(word) }
  }

  drop_ends(expected, typed, head, tail)
  match_is_known(expected_middle, typed_middle, expected_middle)
  known_to_fewer(expected_middle, expected, typed_middle)
  prove count_known(expected, typed[..head]) == head

  prove count_known(expected, typed[typed.size - tail..]) == tail
}

// This shows what `is_in_order` takes in. `sources` has the place in the sentence that each typed
// word came from, or none for a mistake that isn't one of its words. Any places may be left out.
pub proof fn omissions_keep_order(expected: [Text], typed: [Text], sources: [Size?]) {
  require sources.size == typed.size
  require every j, word in typed {
    if sources[j] is some(i) { expected.get(i) == word } else { not expected.has(word) }
  }

  require every k in 0..typed.size {
    every j in 0..k {
      if sources[j] is some(earlier) and sources[k] is some(later) { earlier < later }
    }
  }

  claim is_in_order(expected, typed)

  sources_match(expected, typed, sources, 0, 0)
}

proof fn sources_match(expected: [Text], typed: [Text], sources: [Size?], first: Int, start: Int) {
  require sources.size == typed.size, 0 <= first <= expected.size, 0 <= start <= typed.size
  require every j in start..typed.size {
    if sources[j] is some(i) {
      i >= first and expected.get(i) == typed[j]
    } else {
      not expected.has(typed[j])
    }
  }

  require every k in 0..typed.size {
    every j in 0..k {
      if sources[j] is some(earlier) and sources[k] is some(later) { earlier < later }
    }
  }

  claim longest_match(expected[first..], typed[start..]) >= count_known(expected, typed[start..])
  decreases expected.size + typed.size - first - start

  if start < typed.size {
    match sources[start] {
      none => sources_match(expected, typed, sources, first, start + 1)
      some(i) => sources_match(
        expected,
        typed,
        sources,
        first + 1,
        if i == first { start + 1 } else { start },
      )
    }
  }
}

// A word that was typed as often as the sentence has it is right in every place.
pub proof fn all_places_are_right(
  verdicts: [Verdict],
  expected: [Text],
  typed: [Text],
  word: Text,
) {
  require verdicts.size == expected.size
  require caught_were_typed(verdicts, expected, typed), marks_all_right(verdicts, expected, typed)
  require typed.count_of(word) >= expected.count_of(word)
  claim every i, verdict in verdicts { expected[i] != word or verdict.mark is :right }

  prove every i, verdict in verdicts { expected[i] != word or verdict.mark is :right } by {
    if expected[i] == word and verdict.mark is not :right {
      each_copy_has_a_place(verdicts, expected, typed, word, typed.size)
      wrong_place_is_left_over(verdicts, expected, word, typed.size, expected.size, i)
    }
  }
}

// How many of the first `n` places have `word`, and were typed right before `end`.
spec fn count_places(verdicts: [Verdict], expected: [Text], word: Text, end: Int, n: Int) -> Int {
  claim result >= 0

  if n <= 0 or n > verdicts.size or n > expected.size { return 0 }
  last = verdicts[n - 1]
  is_counted =
    expected[n - 1] == word and last.mark is :right and last.typed_at is some(j) and j < end
  count_places(verdicts, expected, word, end, n - 1) + Int(is_counted)
}

proof fn each_copy_has_a_place(
  verdicts: [Verdict],
  expected: [Text],
  typed: [Text],
  word: Text,
  end: Int,
) {
  require verdicts.size == expected.size, expected.has(word), 0 <= end <= typed.size
  require caught_were_typed(verdicts, expected, typed), marks_all_right(verdicts, expected, typed)
  claim typed[..end].count_of(word) <= count_places(verdicts, expected, word, end, expected.size)

  if end > 0 {
    each_copy_has_a_place(verdicts, expected, typed, word, end - 1)
    next_copy_adds_a_place(verdicts, expected, word, end - 1, expected.size)
  }
}

proof fn next_copy_adds_a_place(
  verdicts: [Verdict],
  expected: [Text],
  word: Text,
  end: Int,
  n: Int,
) {
  require verdicts.size == expected.size, 0 <= n <= expected.size

  spec has_place = any i in 0..n {
    expected[i] == word
      and verdicts[i].mark is :right
      and verdicts[i].typed_at is some(j)
      and j == end
  }

  claim count_places(verdicts, expected, word, end, n) + Int(has_place)
    <= count_places(verdicts, expected, word, end + 1, n)

  if n > 0 { next_copy_adds_a_place(verdicts, expected, word, end, n - 1) }
}

proof fn wrong_place_is_left_over(
  verdicts: [Verdict],
  expected: [Text],
  word: Text,
  end: Int,
  n: Int,
  wrong: Int,
) {
  require verdicts.size == expected.size, 0 <= n <= expected.size, 0 <= wrong < expected.size
  require expected[wrong] == word, verdicts[wrong].mark is not :right
  claim count_places(verdicts, expected, word, end, n) + Int(wrong < n)
    <= expected[..n].count_of(word)

  if n > 0 {
    wrong_place_is_left_over(verdicts, expected, word, end, n - 1, wrong)
  }
}
