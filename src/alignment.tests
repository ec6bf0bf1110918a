fn words(text: Str) -> List<Text> { text.words().map(word => Text(word)) }

// Shows the sentence with each mistake after its word, and then each extra word after a plus.
fn marked(sentence: Str, attempt: Str) -> Text {
  (expected, typed) = (words(sentence), words(attempt))
  verdicts = align(expected, typed)
  var shown = List<Text>()
  for i, word in expected {
    mark = verdicts[i].mark
    shown.push(if mark is :right { word } else { "{word}:{mark.name}" })
  }

  (shown + extra_words(verdicts, typed).map(word => "+{word}")).join(" ")
}

test "an omitted word leaves the others right" {
  expect marked("le chat noir dort", "le chat noir dort") == "le chat noir dort"
  expect marked("le chat noir dort", "chat noir dort") == "le:missed chat noir dort"
  expect marked("le chat noir dort", "le chat noir") == "le chat noir dort:missed"
  expect marked("le chat et le chien", "chat et le chien") == "le:missed chat et le chien"
  expect marked("nous nous levons", "nous levons") == "nous:missed nous levons"
  expect marked("le chat", "") == "le:missed chat:missed"
}

test "each kind of mistake is told from the others" {
  expect marked("il a pensé à son vieux chat", "il pensé a son vieu chat hier")
    == "il a:missed pensé à:accent son vieux:misspelled chat +hier"
  expect marked("le chat dort", "le poisson dort") == "le chat:missed dort +poisson"
}

test "a near miss beside an omission goes to the word that it's most like" {
  expect marked("ces thés été", "ete") == "ces:missed thés:missed été:accent"
  expect marked("mère mare", "mere") == "mère:accent mare:missed"
}

test "near misses never take the place of a right word" {
  expect marked("un été très sûr oui", "oui ete tres sur non")
    == "un:missed été:accent très:accent sûr:accent oui +non"
}

test "words in the wrong order are swapped, and not missed or misspelled" {
  expect marked("le chat noir dort", "le noir chat dort") == "le chat:swapped noir:swapped dort"
  expect marked("hier il a plu", "il a plu hier") == "hier:swapped il a plu"
  expect marked("le gros chat de", "de gros chat le") == "le:swapped gros chat de:swapped"
  expect marked("le chat noir dort", "noir chat dort") == "le:missed chat:swapped noir dort"
}

test "an omitted word that turns up as a later mistake doesn't make a swap of a right word" {
  expect marked("il a pensé à toi", "il pensé a toi") == "il a:missed pensé à:accent toi"
  expect marked("le chat du roi", "chat le roi") == "le:swapped chat du:missed roi"
}

test "a wrong accent or a misspelling isn't a missed word, though it's out of order" {
  expect marked("un café noir", "un noir cafe") == "un café:accent noir"
  expect marked("le chat noir", "le noir chta") == "le chat:misspelled noir"

  // These only seem out of order, because the a that was typed for à is taken for the omitted one.
  expect marked("il a déjà été à paris", "il deja ete a paris")
    == "il a déjà:accent été:accent à:missed paris"
}

test "a stray word goes to the word that it's most like, but misspells no short one" {
  expect marked("mare mère dort", "dort mere") == "mare:missed mère:accent dort"
  expect marked("les chats dorment", "chats dorment des") == "les:missed chats dorment +des"
}

// These words are like each other in every way that `likeness` knows.
const lookalikes: List<Text> = ["le", "la", "là", "chat"]

// Returns every list of up to `max_size` lookalikes.
fn all_lists(max_size: Int) -> List<List<Text>> {
  var lists: List<List<Text>> = [[]]
  if max_size == 0 { return lists }
  for rest in all_lists(max_size - 1) {
    for word in lookalikes { lists.push(rest + [word]) }
  }

  lists
}

// Returns the most words that both lists have in the same order, by trying every way.
fn most_in_order(a: [Text], b: [Text]) -> Int {
  if a.is_empty() or b.is_empty() { return 0 }
  if a[0] == b[0] { return 1 + most_in_order(a[1..], b[1..]) }
  max(most_in_order(a[1..], b), most_in_order(a, b[1..]))
}

fn count_traded_neighbors(verdicts: [Verdict]) -> Int {
  var count = 0
  for i in 1..verdicts.size {
    (first, second) = (verdicts[i - 1], verdicts[i])
    are_swapped = first.mark is :swapped and second.mark is :swapped
    if are_swapped and first.typed_at == second.typed_at.map(j => j + 1) { count += 1 }
  }

  count
}

test "as many words are in order as can be, and no typed word stands for two" {
  lists = all_lists(4)
  for expected in lists {
    for typed in lists {
      most = most_in_order(expected, typed)
      in_order = align_in_order(expected, typed, compare_all(expected, typed))
      expect in_order.count(verdict => verdict.mark is :right) == most

      // Only a swap of two neighbors may cost a word that was in order its mark.
      verdicts = align(expected, typed)
      right = verdicts.count(verdict => verdict.mark is :right)
      expect right <= most <= right + count_traded_neighbors(verdicts)

      used = verdicts.filter_map(verdict => verdict.typed_at)
      expect Set.of(used).size == used.size
      expect verdicts.all(verdict => (verdict.mark is :missed) == (verdict.typed_at is none))
    }
  }
}

fn all_orders(typed: [Text]) -> List<List<Text>> {
  if typed.is_empty() { return [[]] }
  var orders = List<List<Text>>()
  for rest in all_orders(typed[1..]) {
    for at in 0..=rest.size { orders.push(rest[..at] + typed[..1] + rest[at..]) }
  }

  orders
}

test "only a word that was left out is missed, whatever the order and the slips" {
  expected = words("café très fort à")
  ways = [
    each(("café", Mark.right), ("cafe", :accent), ("caffé", :misspelled), ("", :missed)),
    each(("très", Mark.right), ("trés", :accent), ("trè", :misspelled), ("", :missed)),
    each(("fort", Mark.right), ("fôrt", :accent), ("frot", :misspelled), ("euh", :missed)),
    each(("à", Mark.right), ("a", :accent), ("", :missed)),
  ]
  for typed in all_orders(ways.flat_map(way => words(way.0))) {
    marks = align(expected, typed).map(it => if it.mark is :swapped { Mark.right } else { it.mark })
    expect marks == ways.map(way => way.1)
  }
}

test "an omitted word and one other mistake leave every other word right" {
  expected = words("la le de là chat chats")
  for omitted in 0..expected.size {
    for wrong in 0..expected.size {
      for replacement in expected + ["lé", "chien"] {
        var typed = copy expected
        typed[wrong] = replacement
        _ = typed.remove(omitted)

        // A replacement that is a word of the sentence may be taken for that word instead.
        marks = align(expected, typed).map(verdict => verdict.mark)
        expect marks.count(mark => mark is not :right) <= 2
        if expected.has(replacement) { continue }
        for i, mark in marks { expect mark is :right or i == omitted or i == wrong }
      }
    }
  }
}

// Returns the sentence's places in the order that they're typed, if two trade and one is left out.
fn trade(size: Size, first: Size, last: Size, omitted: Size?) -> List<Size> {
  var places: List<Size> = List.filled_by(size, i => i)
  places.swap(first, last)
  places.filter(i => i != omitted)
}

// Tries every trade around some word, alone and with each other word left out.
fn for_each_trade(size: Size, check: fn(Size, Size, List<Size>)) {
  for last in 2..size {
    for first in 0..last - 1 {
      check(first, last, trade(size, first, last, none))
      for omitted in 0..size {
        if omitted == first or omitted == last { continue }
        if last - first == 2 and omitted == first + 1 { continue }
        check(first, last, trade(size, first, last, omitted))
      }
    }
  }
}

test "a trade costs just its two words and any that's left out, however alike the words are" {
  for expected in all_orders(words("la là le chat chats dort")) {
    for_each_trade(expected.size, (first, last, places) => {
      for i, verdict in align(expected, places.map(place => expected[place])) {
        expect (verdict.mark is :right) == (i != first and i != last and places.has(i))
      }
    })
  }
}

test "a slip or an extra word in a trade costs no other word" {
  expected = words("voici café très noir avec thé glacé")
  for_each_trade(expected.size, (first, last, places) => {
    typed = places.map(place => expected[place])
    for at, place in places {
      with_extra = typed[..at] + ["euh"] + typed[at..]
      with_slip = typed[..at] + ["{typed[at]}x"] + typed[at + 1..]
      attempts: List<(List<Text>, Size?)> = [(with_extra, none), (with_slip, place)]
      for (attempt, slipped) in attempts {
        if not places.any(i => first < i < last and i != slipped) { continue }
        for i, verdict in align(expected, attempt) {
          is_correct = i != first and i != last and i != slipped and places.has(i)
          expect (verdict.mark is :right) == is_correct
        }
      }
    }
  })
}

test "a repeated word only sways a trade if it was traded, or puts more words in order" {
  for expected in all_lists(6) {
    for_each_trade(expected.size, (first, last, places) => {
      typed = places.map(place => expected[place])
      ends = [expected[first], expected[last]]
      if ends.any(word => expected.count(it => it == word) > 1) { return }
      if most_in_order(expected, typed) > typed.size - 2 { return }

      // The mark may go to another copy of the word than the one that was meant.
      rights = align(expected, typed).filter(verdict => verdict.mark is :right)
      expect rights.filter_map(verdict => verdict.typed_at).map(j => typed[j])
        == typed.filter(word => not ends.has(word))
    })
  }
}

test "neighbors that trade places are both swapped, whatever else moves" {
  expect marked("un deux trois quatre", "quatre trois deux un")
    == "un:swapped deux:swapped trois:swapped quatre:swapped"
  expect marked("hier le chat noir dort ici", "le noir chat dort ici hier")
    == "hier:swapped le chat:swapped noir:swapped dort ici"
}

test "a neighbor keeps its mark beside a word that only a moved slip stands for" {
  expect marked("un café très fort", "cafe un fort très") == "un café:accent très:swapped fort"
}

test "a moved word goes to its exact copy before one that differs by accent" {
  expect marked("a à un chat dort", "un chat dort à") == "a:missed à:swapped un chat dort"
}
