// When two words trade places, the words between them are still right, such as "et" in "blanc et
// noir" for "noir et blanc". Each of those three is in order by itself, but only "et" is in its
// place. An alignment could lose that mark at two points, and asks this module at each:
// - As it chooses which words are in order, `Places.trade_around` says which to prefer.
// - As it looks for neighbors that were swapped, `is_between` says which only seem to be.
import ./alignment { Verdict }
import ./likeness { Likeness }

// Each word is given as the first place that it has in the sentence, so that copies are equal. A
// typed word has none if it stands for no word of the sentence.
pub type Places { expected: List<Size>, typed: List<Size?> }

// Entry [i][j] of `pairs` compares word i of the sentence with word j of the attempt.
pub fn Places.new(expected: [Text], typed_count: Size, pairs: [List<Likeness>]) -> Places {
  Places {
    expected: List.filled_by(expected.size, i => expected[..i].find(expected[i]) else i),
    typed: List.filled_by(typed_count, j => likeliest_place(expected, pairs, j)),
  }
}

// The first word of the sentence that typed word j could stand for, if it were out of order.
fn likeliest_place(expected: [Text], pairs: [List<Likeness>], j: Size) -> Size? {
  for wanted in [Likeness.same, :accent, :misspelled] {
    for i, word in expected {
      if pairs[i][j] == wanted and likeness.counts_out_of_order(word, wanted) { return i }
    }
  }

  none
}

// Whether typed word j would leave word i in its place, though some words have crossed it. That's
// so if as many have gone from before it to after it as the other way.
pub fn Places.trade_around(self, i: Size, j: Size) -> Bool {
  // For each word, how many more copies the sentence has than the attempt, on that side.
  var before = List.filled(@expected.size, 0), after = List.filled(@expected.size, 0)
  for word in @expected[..i] { before[word] += 1 }
  for word in @expected[i + 1..] { after[word] += 1 }
  for at, typed in @typed {
    word = typed else continue
    if at < j { before[word] -= 1 } else if at > j { after[word] -= 1 }
  }

  moved = count_moved(before, after)
  moved > 0 and moved == count_moved(after, before)
}

// Counts the copies that are lacking on one side and left over on the other.
fn count_moved(source: [Int], target: [Int]) -> Int {
  var moved = 0
  for word, lacking in source { moved += max(min(lacking, -target[word]), 0) }
  moved
}

// Whether the words on either side of word i were each typed on the other side of it.
pub fn is_between(verdicts: [Verdict], i: Size) -> Bool {
  verdicts.get(i - 1)?.typed_at is some(before)
    and verdicts[i].typed_at is some(at)
    and verdicts.get(i + 1)?.typed_at is some(after)
    and after < at < before
}
