// Lines an attempt up with a sentence. Both are lists of keys (see sentences.Word).
part alignment_lemmas

import ./likeness { Likeness }
import ./trades

pub type Mark = right | accent | misspelled | swapped | missed

// What became of one word of the sentence. `typed_at` is the attempt's word that stands for it.
pub data Verdict { mark: Mark, typed_at: Size? }

const missed = Verdict { mark: :missed, typed_at: none }

// Returns a verdict for each word of `expected`.
pub fn align(expected: [Text], typed: [Text]) -> List<Verdict> {
  claim result.size == expected.size

  // A word is only right or swapped if it was typed exactly.
  claim caught_were_typed(result, expected, typed)

  // The correct words that end an attempt are right, whatever went wrong before them.
  claim every n in 1..=min(expected.size, typed.size) {
    if ends_alike(expected, typed, n) { result[expected.size - n].mark is :right }
  }

  // If one word is left out, one word is missed and all the others are right. Of two equal words in
  // a row, the missed one is the first.
  claim every omitted in 0..expected.size {
    if is_without(typed, expected, omitted) {
      any gap in 0..=omitted {
        expected[gap] == expected[omitted] and every i, verdict in result {
          verdict.mark == if i == gap { :missed } else { :right }
        }
      }
    }
  }

  // Whatever went wrong, as many words are right or swapped as were typed in order.
  claim count_caught(result) >= longest_match(expected, typed)

  // However many words are left out, misspelled or added, each word of the sentence that was typed
  // is right, so long as those are in order.
  claim if is_in_order(expected, typed) { marks_all_right(result, expected, typed) }

  tail = count_common_end(expected, typed)
  (expected_end, typed_end) = (expected.size - tail, typed.size - tail)
  head = count_common_start(expected[..expected_end], typed[..typed_end])
  middle = align_middle(expected[head..expected_end], typed[head..typed_end])
  verdicts = List.filled_by(expected.size, i => {
    if i < head { return Verdict { mark: :right, typed_at: i } }
    if i >= expected_end {
      return Verdict { mark: :right, typed_at: typed_end + i - expected_end }
    }

    Verdict { mark: middle[i - head].mark, typed_at: middle[i - head].typed_at.map(j => head + j) }
  })

  proof drop_ends(expected, typed, head, tail)

  // The common start and end are all right, so they make up for what the middle can't match.
  prove count_caught(verdicts[..head]) == head
  prove count_caught(verdicts[expected_end..]) == tail
  prove count_caught(verdicts[head..expected_end]) == count_caught(middle)
  prove if is_in_order(expected, typed) { marks_all_right(verdicts, expected, typed) } by {
    middle_is_in_order(expected, typed, head, tail)
    prove every j in 0..head { is_marked_right(verdicts, j) }

    prove every j in typed_end..typed.size { is_marked_right(verdicts, j) } by {
      prove verdicts[expected_end + j - typed_end].mark is :right
    }
  }

  verdicts
}

spec fn caught_were_typed(verdicts: [Verdict], expected: [Text], typed: [Text]) -> Bool {
  verdicts.size <= expected.size and every i, verdict in verdicts {
    if verdict.mark is :right | :swapped {
      verdict.typed_at is some(j) and j < typed.size and typed[j] == expected[i]
    }
  }
}

// The most words that both lists have in the same order.
pub spec fn longest_match(a: [Text], b: [Text]) -> Int {
  claim 0 <= result <= min(a.size, b.size)
  decreases a.size + b.size

  if a.is_empty() or b.is_empty() { return 0 }
  paired = Int(a[0] == b[0]) + longest_match(a[1..], b[1..])
  max(paired, max(longest_match(a[1..], b), longest_match(a, b[1..])))
}

// Those typed words that the sentence has are all in its order, with none too many.
pub spec fn is_in_order(expected: [Text], typed: [Text]) -> Bool {
  longest_match(expected, typed) >= count_known(expected, typed)
}

spec fn count_known(expected: [Text], typed: [Text]) -> Int {
  typed.count(word => expected.has(word))
}

// Every typed word that the sentence has is marked right.
pub spec fn marks_all_right(verdicts: [Verdict], expected: [Text], typed: [Text]) -> Bool {
  every j, word in typed {
    if expected.has(word) { is_marked_right(verdicts, j) }
  }
}

spec fn is_marked_right(verdicts: [Verdict], typed_at: Int) -> Bool {
  any verdict in verdicts {
    verdict.mark is :right and verdict.typed_at is some(j) and j == typed_at
  }
}

spec fn count_caught(verdicts: [Verdict]) -> Int {
  verdicts.count(verdict => verdict.mark is :right | :swapped)
}

spec fn ends_alike(a: [Text], b: [Text], n: Int) -> Bool {
  n <= min(a.size, b.size) and every back in 1..=n { a[a.size - back] == b[b.size - back] }
}

spec fn is_without(typed: [Text], expected: [Text], omitted: Int) -> Bool {
  typed.size == expected.size - 1 and every j, word in typed {
    word == expected[if j < omitted { j } else { j + 1 }]
  }
}

// Whether the verdicts say that this typed word is spelled as the sentence has it.
pub spec fn confirms(verdicts: [Verdict], typed: [Text], word: Text) -> Bool {
  any verdict in verdicts {
    verdict.mark is :right | :swapped and verdict.typed_at is some(j) and typed.get(j) == word
  }
}

pub fn confirmed_words(verdicts: [Verdict], typed: [Text]) -> List<Text> {
  claim every word: Text { result.has(word) == confirms(verdicts, typed, word) }

  var confirmed = List<Text>()
  for verdict in verdicts {
    if verdict.mark is :right | :swapped and verdict.typed_at is some(j) {
      confirmed.push(typed[j])
    }
  }

  confirmed
}

// Returns the typed words that stand for no word of the sentence.
pub fn extra_words(verdicts: [Verdict], typed: [Text]) -> List<Text> {
  var extras = List<Text>()
  for j, word in typed {
    if is_extra(verdicts, j) { extras.push(word) }
  }

  extras
}

pub fn is_extra(verdicts: [Verdict], typed_at: Size) -> Bool {
  not verdicts.any(verdict => verdict.typed_at == typed_at)
}

fn count_common_start(a: [Text], b: [Text]) -> Size {
  claim result <= min(a.size, b.size) and every i in 0..result { a[i] == b[i] }
  claim result == min(a.size, b.size) or a[result] != b[result]

  var count: Size = 0
  while count < min(a.size, b.size) and a[count] == b[count] { count += 1 }
  count
}

fn count_common_end(a: [Text], b: [Text]) -> Size {
  claim ends_alike(a, b, result)
  claim result == min(a.size, b.size) or a[a.size - 1 - result] != b[b.size - 1 - result]

  var count: Size = 0
  while count < min(a.size, b.size) and a[a.size - 1 - count] == b[b.size - 1 - count] {
    count += 1
  }

  count
}

fn align_middle(expected: [Text], typed: [Text]) -> List<Verdict> {
  claim result.size == expected.size and caught_were_typed(result, expected, typed)
  claim if typed.is_empty() {
    every verdict in result { verdict.mark is :missed }
  }

  claim count_caught(result) >= longest_match(expected, typed)
  claim if is_in_order(expected, typed) { marks_all_right(result, expected, typed) }

  pairs = compare_all(expected, typed)
  var verdicts = align_in_order(expected, typed, pairs)
  prove if is_in_order(expected, typed) { marks_all_right(verdicts, expected, typed) } by {
    prove every j, word in typed {
      if expected.has(word) { is_marked_right(verdicts, j) }
    } by {
      rights_use_up_words(verdicts, expected, typed, verdicts.size, typed.size, j)
    }
  }

  // The order of these matters:
  // - An exact copy is a likelier story than a wrong accent, and that than a misspelling, so the
  //   three passes that look for a moved word take the typed words that are left in that order.
  // - Neighbors come after moved words, since one of the two has to be marked swapped already.
  // - Neighbors come before slips, so that a word that only a moved slip stands for is still missed
  //   then. It may really have been left out, which mustn't cost the word beside it its mark.
  mark_moved_words(edit verdicts, expected, typed)
  mark_swapped_neighbors(edit verdicts)
  mark_moved_slips(edit verdicts, expected, pairs, :accent)
  mark_moved_slips(edit verdicts, expected, pairs, :misspelled)
  verdicts
}

// Entry [i][j] compares word i of the sentence with word j of the attempt.
fn compare_all(expected: [Text], typed: [Text]) -> List<List<Likeness>> {
  claim is_comparison(result, expected, typed)

  expected.map(word => typed.map(attempt => likeness.compare(word, attempt)))
}

spec fn adds_no_rights(before: [Verdict], after: [Verdict]) -> Bool {
  after.size == before.size
    and every i, verdict in after { verdict.mark is not :right or verdict == before[i] }
}

// Finds the words that were typed exactly, but in the wrong place. That's a likelier story than a
// misspelling, so "de … le" for "le … de" is a swap. It isn't likelier than a wrong accent.
fn mark_moved_words(edit verdicts: List<Verdict>, expected: [Text], typed: [Text]) {
  claim adds_no_rights(old verdicts, verdicts)
  claim if caught_were_typed(old verdicts, expected, typed) {
    caught_were_typed(verdicts, expected, typed)
  }

  claim if typed.is_empty() { verdicts == old verdicts }
  claim every i, verdict in old verdicts { verdict.mark is not :right or verdicts[i] == verdict }
  claim if keeps_order(old verdicts) and marks_all_right(old verdicts, expected, typed) {
    verdicts == old verdicts
  }

  for i, word in expected {
    if verdicts[i].mark is not :missed | :misspelled { continue }
    for j, attempt in typed {
      if attempt != word { continue }
      if verdicts.find_where(verdict => verdict.typed_at == j) is some(holder) {
        if verdicts[holder].mark is not :misspelled { continue }
        verdicts[holder] = missed
      }

      verdicts[i] = Verdict { mark: :swapped, typed_at: j }
      break
    }
  }
}

// When two neighbors trade places, one of them is still in order, but both are to blame.
fn mark_swapped_neighbors(edit verdicts: List<Verdict>) {
  claim adds_no_rights(old verdicts, verdicts)
  claim every i, verdict in old verdicts {
    verdicts[i] == verdict
      or (verdict.mark is :right and verdicts[i] == Verdict { ..verdict, mark: :swapped })
  }

  claim count_caught(verdicts) == count_caught(old verdicts)
  claim if every verdict in old verdicts { verdict.mark is not :swapped } {
    verdicts == old verdicts
  }

  for i in 1..verdicts.size {
    (first, second) = (verdicts[i - 1], verdicts[i])
    if (first.mark, second.mark) is not (:swapped, :right) | (:right, :swapped) { continue }
    if first.typed_at != second.typed_at.map(j => j + 1) { continue }

    // "b a" for "a b c" may also be an omitted a and a misheard c, which mustn't cost b its mark.
    // The same goes for "c b".
    if verdicts.get(i - 2)?.mark == :missed or verdicts.get(i + 1)?.mark == :missed { continue }
    if trades.is_between(verdicts, if first.mark is :right { i - 1 } else { i }) { continue }
    verdicts[i - 1].mark = :swapped
    verdicts[i].mark = :swapped
  }
}

type Slip = Likeness where it is :accent | :misspelled

// Finds the words that were typed with this slip, and in the wrong place too.
fn mark_moved_slips(
  edit verdicts: List<Verdict>,
  expected: [Text],
  pairs: [List<Likeness>],
  slip: Slip,
) {
  claim verdicts.size == (old verdicts).size and every i, verdict in old verdicts {
    verdicts[i] == verdict
      or (verdict.mark is :missed and verdicts[i].mark is :accent | :misspelled)
  }

  claim if every row in pairs { row.is_empty() } { verdicts == old verdicts }

  for i, word in expected {
    if verdicts[i].mark is not :missed { continue }
    if not likeness.counts_out_of_order(word, slip) { continue }
    for j, pair in pairs[i] {
      if pair == slip and is_extra(verdicts, j) {
        verdicts[i] = Verdict { mark: mark_for(slip), typed_at: j }
        break
      }
    }
  }
}

// Pairs words without changing their order. It finds as many right words as it can. Among the ways
// to do that, it prefers the words that others traded places around, and then near misses.
fn align_in_order(expected: [Text], typed: [Text], pairs: [List<Likeness>]) -> List<Verdict> {
  proved require is_comparison(pairs, expected, typed)
  claim result.size == expected.size and caught_were_typed(result, expected, typed)
  claim if typed.is_empty() {
    every verdict in result { verdict.mark is :missed }
  }

  claim count_rights(result) >= longest_match(expected, typed)
  claim keeps_order(result) and every verdict in result { verdict.mark is not :swapped }

  scores = score_all(expected, typed, pairs)
  best = best_scores(scores, typed.size)
  proof best_score_is_enough(expected, typed, scores, best, 0, 0)
  var verdicts = List<Verdict>(), next: Size = 0
  for i in 0..expected.size {
    // The typed words are taken from left to right, and none from `next` on is taken yet.
    invariant next <= typed.size and keeps_order(verdicts)
    invariant every verdict in verdicts {
      if verdict.typed_at is some(j) { j < next }
    }

    // The first i words have scored their rights, and at most one bonus each.
    invariant best[0][0]
      <= right_score(expected.size) * count_rights(verdicts) + max_bonus * i + best[i][next]

    // In a tie this word is the missed one, so that the words after it keep their marks.
    if best[i][next] == best[i + 1][next] {
      verdicts.push(missed)
      continue
    }

    spec rest = best[i][next]
    while best[i][next] != scores[i][next] + best[i + 1][next + 1] {
      invariant next < typed.size and best[i][next] == rest and rest > best[i + 1][next]

      next += 1
    }

    verdicts.push(Verdict { mark: mark_for(pairs[i][next]), typed_at: next })
    next += 1
  }

  verdicts
}

// Entry [i][j] is the best score for the sentence from word i on and the attempt from word j on.
fn best_scores(scores: [List<Int>], typed_count: Size) -> List<List<Int>> {
  proved require every row in scores { row.size == typed_count }
  claim is_score_table(result, scores, typed_count)

  var best = List.filled(scores.size + 1, List.filled(typed_count + 1, 0))
  for i in reverse 0..scores.size {
    for j in reverse 0..typed_count {
      paired = scores[i][j] + best[i + 1][j + 1]
      best[i][j] = max(paired, max(best[i + 1][j], best[i][j + 1]))
    }
  }

  best
}

// Entry [i][j] is the score for pairing word i of the sentence with word j of the attempt.
fn score_all(expected: [Text], typed: [Text], pairs: [List<Likeness>]) -> List<List<Int>> {
  proved require is_comparison(pairs, expected, typed)
  claim favors_rights(result, expected, typed)

  places = trades.Places(expected, typed.size, pairs)
  List.filled_by(expected.size, i => List.filled_by(typed.size, j => {
    score(pairs[i][j], pairs[i][j] is :same and places.trade_around(i, j), expected.size)
  }))
}

// A pair scores `right_score` if its word is right, and a *bonus* of up to this much. Bonuses only
// choose between alignments that have equally many right words.
const max_bonus = 4

// Each word of the sentence is in one pair at most, so all of an alignment's bonuses come to less
// than this. They can never make up for a right word, which `align_in_order` proves.
fn right_score(word_count: Size) -> Int { max_bonus * word_count + 1 }

// The bonus for a word inside a trade beats a wrong accent's, which beats a misspelling's.
// Unrelated words score less than leaving both unpaired.
table score(pair: Likeness, is_inside_trade: Bool, word_count: Size) -> Int {
  :same       | true  | _ => right_score(word_count) + max_bonus
  :same       | false | _ => right_score(word_count)
  :accent     | _     | _ => 3
  :misspelled | _     | _ => 2
  :unrelated  | _     | _ => -1
}

table mark_for(pair: Likeness) -> Mark {
  :same       => :right
  :accent     => :accent
  :misspelled => :misspelled
  :unrelated  => :missed
}
