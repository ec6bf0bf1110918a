// How close a typed word is to a word of the sentence.
import text_search

pub type Likeness = same | accent | misspelled | unrelated

const max_typos = 3

// Too many shorter words are one typo apart, so a stray "de" says nothing about "le".
const min_letters_for_stray_typo = 4

// Both are keys (see sentences.Word). A word with both a typo and a wrong accent is misspelled.
pub fn compare(expected: Str, typed: Str) -> Likeness {
  claim (result is :same) == (expected == typed)

  if expected == typed { return :same }
  expected_letters = text_search.fold(expected).char_list()
  typed_letters = text_search.fold(typed).char_list()
  if expected_letters == typed_letters { return :accent }
  if is_misspelling(expected_letters, typed_letters) { :misspelled } else { :unrelated }
}

// Whether a typed word that's this close can stand for `expected`, though it's in another place.
pub fn counts_out_of_order(expected: Str, pair: Likeness) -> Bool {
  match pair {
    :same | :accent => true
    :misspelled => expected.char_count() >= min_letters_for_stray_typo
    :unrelated => false
  }
}

// A word may have one typo from two letters on, two from five, and three from eight.
fn is_misspelling(a: [Char], b: [Char]) -> Bool {
  allowed = min((max(a.size, b.size) + 1) / 3, max_typos)
  (a.size - b.size).abs() <= allowed and count_typos(a, b) <= allowed
}

// A typo adds, drops or replaces a letter, or swaps two neighbors.
fn count_typos(a: [Char], b: [Char]) -> Int {
  // Each row has the typos between one prefix of `a` and every prefix of `b`.
  var row: List<Int> = List.filled_by(b.size + 1, j => j)
  var previous = copy row, before_previous = copy row
  for i in 0..a.size {
    swap(edit before_previous, edit previous)
    swap(edit previous, edit row)
    row[0] = i + 1
    for j in 0..b.size {
      replaced = previous[j] + if a[i] == b[j] { 0 } else { 1 }
      row[j + 1] = min(replaced, min(previous[j + 1], row[j]) + 1)
      if i > 0 and j > 0 and a[i] == b[j - 1] and a[i - 1] == b[j] {
        row[j + 1] = min(row[j + 1], before_previous[j - 1] + 1)
      }
    }
  }

  row[b.size]
}
