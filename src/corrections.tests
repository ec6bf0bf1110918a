// Each + is a word that was right, and each - one that was missed.
fn verdicts(marks: Str) -> List<Verdict> {
  marks.bytes.map(c => Verdict { mark: if c == '+' { :right } else { :missed }, typed_at: none })
}

fn Correction.current(self) -> Part { @part() else panic("every word is settled") }

fn Correction.retype(edit self, marks: Str) { @record_try(@current(), verdicts(marks)) }

fn Correction.drawn(self) -> Text {
  @outline(Sentence.parse("« Un, deux, trois, quatre, cinq ! »"), @current())
}

test "parts are retyped in order, and shrink as their words are settled" {
  var correction = Correction(verdicts("---+-"))
  expect correction.drawn() == "« [___, ___, ___], quatre, ___ ! »"
  correction.retype("-+-")
  expect correction.drawn() == "« [___], deux, ___, quatre, ___ ! »"
  for _ in 0..2 { correction.retype("+") }
  expect correction.drawn() == "« Un, deux, trois, quatre, [___] ! »"
  correction.retype("+")
  expect correction.part() is none
}

test "showing a part leaves the later ones hidden" {
  var correction = Correction(verdicts("--++-"))
  correction.show(correction.current())
  expect correction.drawn() == "« [Un, deux], trois, quatre, ___ ! »"
  correction.retype("+-")
  expect correction.is_shown(correction.current())
  correction.retype("+")
  expect not correction.is_shown(correction.current())
}

test "only a try that settles nothing in a hidden part is used up" {
  var correction = Correction(verdicts("--+++"))
  for _ in 0..2 { correction.retype("--") }
  expect correction.tries_left() == 1
  correction.retype("+-")
  expect correction.tries_left() == 3

  correction.retype("-")
  correction.show(correction.current())
  correction.retype("-")
  expect correction.tries_left() == 3
}
