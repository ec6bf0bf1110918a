// Nobody can hear whether a sentence has "J.K.", which is one word, or "J. K.", which is two. So an
// attempt's pieces (see sentences.Spelling) are grouped into words as the sentence has them.
import ./sentences { Spelling }

// One way to read the attempt, from some piece on. A `leftover` is a piece that isn't a word of the
// sentence. It has to take the place of one, so that "1,000" isn't read as "1" and an extra word.
type Kind = known | unknown | leftover

data Reading { word: Spelling, kind: Kind }

// The best way to go on. It takes the reading at that index, or none if a word of the sentence is
// left out, and `next` is the sentence's word after that.
data Step { cost: Cost, reading: Size?, next: Size }

data Cost { rights: Int = 0, strays: Int = 0, words: Int = 0 }

// The most words that are right wins, then the fewest that the sentence lacks, then the fewest.
fn Cost.rank(self) -> (Int, Int, Int) { (-@rights, @strays, @words) }

pub fn regroup(typed: [Spelling], expected: [Spelling]) -> List<Spelling> {
  readings = all_readings(typed, expected)

  // Entry [i][at] is for the sentence from word i on, and the attempt from that piece on.
  finish: Step? = Step { cost: Cost {}, reading: none, next: expected.size }
  var best = List.filled(expected.size + 1, List.filled(readings.size + 1, finish))
  for i in reverse 0..expected.size + 1 {
    for at in reverse 0..readings.size {
      best[i][at] = best_step(best, expected, readings[at], i, at)
    }
  }

  var words = List<Spelling>(), i: Size = 0, at: Size = 0
  while at < readings.size {
    step = best[i][at] else panic("an attempt can always be read as it was typed")
    if step.reading is some(index) {
      word = readings[at][index].word
      words.push(word)
      at += word.pieces.size
    }

    i = step.next
  }

  words
}

// Returns the readings that begin at each piece, starting with the word as it was typed.
fn all_readings(typed: [Spelling], expected: [Spelling]) -> List<List<Reading>> {
  pieces = typed.flat_map(word => word.pieces)
  var readings = List<List<Reading>>()
  for word in typed {
    for k, piece in word.pieces {
      at = readings.size  // This piece's place in `pieces`, since each before it has one entry.
      var here = List<Reading>()
      is_known = expected.any(own => own.key == word.key)
      if k == 0 {
        here.push(Reading { word, kind: if is_known { :known } else { :unknown } })
      }

      for own in expected {
        if pieces[at..].first_items(own.pieces.size) == own.pieces {
          here.push_unique(Reading { word: own, kind: :known })
        }
      }

      here.push(Reading { word: Spelling { key: piece, pieces: [piece] }, kind: :leftover })
      readings.push(here)
    }
  }

  readings
}

// Returns none if the sentence has too few words left for the leftovers.
fn best_step(
  best: [List<Step?>],
  expected: [Spelling],
  readings: [Reading],
  i: Size,
  at: Size,
) -> Step? {
  var steps = List<Step>()
  for index, reading in readings {
    is_right = expected.get(i)?.key == reading.word.key
    next = if is_right or reading.kind is :leftover { i + 1 } else { i }
    if next > expected.size { continue }
    rest = best[next][at + reading.word.pieces.size]?.cost else continue
    cost = Cost {
      rights: rest.rights + Int(is_right),
      strays: rest.strays + Int(reading.kind is not :known),
      words: rest.words + 1,
    }

    steps.push(Step { cost, reading: index, next })
  }

  if i < expected.size and best[i + 1][at] is some(rest) {
    steps.push(Step { cost: rest.cost, reading: none, next: i + 1 })
  }

  steps.min_by(step => step.cost.rank())
}
