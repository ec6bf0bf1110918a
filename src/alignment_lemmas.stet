// The lemmas behind the claims of `align`.
part of alignment

spec fn count_rights(verdicts: [Verdict]) -> Int {
  verdicts.count(verdict => verdict.mark is :right)
}

// Each entry of `best` is the best of pairing two words and passing over either.
spec fn is_score_table(best: [List<Int>], pairs: [List<Likeness>], typed_count: Int) -> Bool {
  best.size == pairs.size + 1
    and (every row in best { row.size == typed_count + 1 and row[typed_count] == 0 })
    and (every j in 0..=typed_count { best[pairs.size][j] == 0 })
    and every i in 0..pairs.size {
      every j in 0..typed_count { is_best_at(best, pairs, i, j) }
    }
}

spec fn is_best_at(best: [List<Int>], pairs: [List<Likeness>], i: Int, j: Int) -> Bool {
  0 <= i < pairs.size <= 1 << 48
    and i + 1 < best.size
    and 0 <= j < pairs[i].size
    and j + 1 < best[i].size
    and j + 1 < best[i + 1].size
    and best[i][j] == max(
      score(pairs[i][j], pairs.size) + best[i + 1][j + 1],
      max(best[i + 1][j], best[i][j + 1]),
    )
}

proof fn best_score_is_enough(
  expected: [Text],
  typed: [Text],
  pairs: [List<Likeness>],
  best: [List<Int>],
  i: Int,
  j: Int,
) {
  require pairs.size == expected.size, is_score_table(best, pairs, typed.size)
  require every row in pairs { row.size == typed.size }
  require every p, word in expected {
    every q, attempt in typed {
      if word == attempt { pairs[p][q] is :same }
    }
  }

  require 0 <= i <= expected.size, 0 <= j <= typed.size
  claim best[i][j] >= (3 * expected.size + 1) * longest_match(expected[i..], typed[j..])
  decreases expected.size + typed.size - i - j

  if i < expected.size and j < typed.size {
    best_score_is_enough(expected, typed, pairs, best, i + 1, j + 1)
    best_score_is_enough(expected, typed, pairs, best, i + 1, j)
    best_score_is_enough(expected, typed, pairs, best, i, j + 1)
    prove is_best_at(best, pairs, i, j)
    prove expected[i..][1..] == expected[i + 1..] and typed[j..][1..] == typed[j + 1..]
  }
}

// Dropping the first word of either list, or of both, shortens the match by one at most.
proof fn drop_first(a: [Text], b: [Text]) {
  require a.size > 0, b.size > 0
  claim longest_match(a, b) <= 1 + longest_match(a[1..], b[1..])
  decreases a.size + b.size

  if a.size > 1 { drop_first(a[1..], b) }
  if b.size > 1 { drop_first(a, b[1..]) }
}

proof fn drop_last(a: [Text], b: [Text]) {
  require a.size > 0, b.size > 0
  claim longest_match(a, b) <= 1 + longest_match(a[..a.size - 1], b[..b.size - 1])
  decreases a.size + b.size

  if a.size > 1 and b.size > 1 {
    drop_last(a[1..], b)
    drop_last(a, b[1..])
    drop_last(a[1..], b[1..])
    prove a[1..][..a.size - 2] == a[..a.size - 1][1..]
      and b[1..][..b.size - 2] == b[..b.size - 1][1..]
  }
}

proof fn drop_ends(a: [Text], b: [Text], head: Int, tail: Int) {
  require head >= 0, tail >= 0, head + tail <= min(a.size, b.size)
  claim longest_match(a, b)
    <= head + tail + longest_match(a[head..a.size - tail], b[head..b.size - tail])
  decreases head + tail

  if head > 0 {
    drop_first(a, b)
    drop_ends(a[1..], b[1..], head - 1, tail)
  } else if tail > 0 {
    drop_last(a, b)
    drop_ends(a[..a.size - 1], b[..b.size - 1], head, tail - 1)
  }
}
