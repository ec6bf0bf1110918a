// A word is *hedged* if it's right, but an extra word next to it is another way to spell it. That
// changes its schedule and not its mark, so it's looked for once the attempt has been aligned.
import ./alignment { Verdict }
import ./likeness

// Beside a shorter word, one that's a typo away is likely to be a word in its own right, as "ne" is
// in "je ne dors pas".
const min_letters_for_typo = 4

pub fn is_hedged(verdicts: [Verdict], typed: [Text], word: Text, verdict: Verdict) -> Bool {
  claim result == hedges(verdicts, typed, word, verdict)

  if verdict.mark is not :right { return false }
  at = verdict.typed_at else return false
  for j, other in typed {
    if (j - at).abs() != 1 or not alignment.is_extra(verdicts, j) { continue }
    pair = likeness.compare(word, other)
    if pair is :accent { return true }
    if pair is :misspelled and word.char_count() >= min_letters_for_typo { return true }
  }

  false
}

pub spec fn hedges(verdicts: [Verdict], typed: [Text], word: Text, verdict: Verdict) -> Bool {
  verdict.mark is :right and any j, other in typed {
    is_extra_beside(verdicts, verdict, j) and match likeness.compare(word, other) {
      :accent => true
      :misspelled => word.char_count() >= 4
      :same | :unrelated => false
    }
  }
}

// Typed word j stands for no word of the sentence, and is next to the one that this verdict is for.
pub spec fn is_extra_beside(verdicts: [Verdict], verdict: Verdict, j: Int) -> Bool {
  verdict.typed_at is some(at)
    and (j == at - 1 or j == at + 1)
    and every other in verdicts { not (other.typed_at is some(taken) and taken == j) }
}
