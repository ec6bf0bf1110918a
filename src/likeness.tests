test "a missing, extra or different accent is told from a misspelling" {
  expect compare("élève", "élève") == :same
  expect compare("élève", each("eleve", "èléve", "élèvé")) == :accent
  expect compare("élève", each("élèv", "elevve")) == :misspelled
  for (expected, typed) in [
    ("à", "a"),
    ("niño", "nino"),
    ("łódź", "lodz"),
    ("cœur", "coeur"),
    ("straße", "strasse"),
    ("καλημέρα", "καλημερα"),
  ] {
    expect compare(expected, typed) == :accent
  }
}

test "a longer word may have more typos" {
  expect compare("a", "y") == :unrelated
  expect compare("le", each("la", "l", "les", "el")) == :misspelled
  expect compare("chat", each("chta", "cat", "chot")) == :misspelled
  expect compare("chat", "cher") == :unrelated
  expect compare("chien", "shian") == :misspelled
  expect compare("poisson", "boizon") == :unrelated
  expect compare("beaucoup", "baucu") == :misspelled
  expect compare("extraordinairement", "ekstrordinèremen") == :unrelated
}

// Tries every way to edit `a` into `b`.
fn slow_count_typos(a: [Char], b: [Char]) -> Int {
  if a.is_empty() or b.is_empty() { return a.size + b.size }
  var counts: List<Int> = [
    slow_count_typos(a[1..], b) + 1,
    slow_count_typos(a, b[1..]) + 1,
    slow_count_typos(a[1..], b[1..]) + if a[0] == b[0] { 0 } else { 1 },
  ]
  if a.size > 1 and b.size > 1 and a[0] == b[1] and a[1] == b[0] {
    counts.push(slow_count_typos(a[2..], b[2..]) + 1)
  }

  counts.sorted()[0]
}

type Letter = a | b | c

fn spell(letters: [Letter]) -> List<Char> {
  letters.first_items(6).map(letter => Char(letter.name[0]))
}

test "typos are counted as a full search counts them" (a: List<Letter>, b: List<Letter>) {
  expect count_typos(spell(a), spell(b)) == slow_count_typos(spell(a), spell(b))
}
