// Finds the words that others traded places around, such as "et" in "blanc et noir" for "noir et
// blanc". Each of those three is in order by itself, but only "et" is in its place.

// Each word is given as the first place that it has in the sentence, so that copies are equal. A
// typed word has none if it stands for no word of the sentence.
pub data Places { expected: List<Size>, typed: List<Size?> }

// Whether typed word j would leave word i in its place, though some words have crossed it. That's
// so if as many have gone from before it to after it as the other way.
pub fn Places.trade_around(self, i: Size, j: Size) -> Bool {
  // For each word, how many more copies the sentence has than the attempt, on that side.
  var before = List.filled(@expected.size, 0), after = List.filled(@expected.size, 0)
  for word in @expected[..i] { before[word] += 1 }
  for word in @expected[i + 1..] { after[word] += 1 }
  for at, typed in @typed {
    word = typed else continue
    if at < j { before[word] -= 1 } else if at > j { after[word] -= 1 }
  }

  moved = count_moved(before, after)
  moved > 0 and moved == count_moved(after, before)
}

// Counts the copies that are lacking on one side and left over on the other.
fn count_moved(source: [Int], target: [Int]) -> Int {
  var moved = 0
  for word, lacking in source { moved += max(min(lacking, -target[word]), 0) }
  moved
}
