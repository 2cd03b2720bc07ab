// The arithmetic that turns estimates into a pass mark. It's exact, up to the one rounding at the
// end.
import ./facts
import ./rows { Count, Points }

pub type Tenths = Decimal(1)

// A middle estimate may fall halfway between two counts.
pub type Middle = Tenths where 0 <= it <= 100

// Three decimal places hold any number of points times a middle estimate out of a hundred.
pub type ExactPoints = Decimal(3)

// A question, as far as the pass mark is concerned.
pub data Weighted { points: Points, middle: Middle }

// The estimate that counts for a judge.
pub fn standing(first: Count, revised: Count?) -> Count {
  claim if revised is some(count) { result == count } else { result == first }

  revised else first
}

pub fn middle(counts: [Count]) -> Middle {
  require not counts.is_empty()
  spec ordered = counts.sorted()
  spec half = counts.size / 2
  claim if counts.size % 2 == 1 {
    result.units == 10 * ordered[half]
  } else {
    2 * result.units == 10 * (ordered[half - 1] + ordered[half])
  }

  // However extreme a minority is, it can't pull the middle past the rest of the panel.
  claim 2 * counts.count(count => 10 * count < result.units) <= counts.size
  claim 2 * counts.count(count => 10 * count > result.units) <= counts.size

  sorted = counts.sorted()
  Tenths.units(5 * (sorted[(sorted.size - 1) / 2] + sorted[sorted.size / 2]))
}

// The points that a barely qualified candidate is expected to get from a question.
pub fn Weighted.expected(self) -> ExactPoints { ExactPoints.units(@points * @middle.units) }

pub fn exact_total(questions: [Weighted]) -> ExactPoints {
  questions.sum(question => question.expected())
}

pub fn pass_mark(questions: [Weighted]) -> Int {
  // It's the lowest whole number that reaches the unrounded sum, which is in thousandths here.
  spec sum = questions.sum(question => question.points * question.middle.units)
  claim (result - 1) * 1_000 < sum <= result * 1_000

  // A candidate with full marks always passes.
  claim 0 <= result <= questions.sum(question => question.points)

  exact_total(questions).units.ceil_div(1_000)
}

// A question, and one judge's estimate for it.
pub data Estimated { points: Points, count: Count }

// The pass mark that one judge's estimates would give alone.
pub fn own_mark(questions: [Estimated]) -> Int {
  claim result == (questions.sum(question => question.points * question.count) + 99) / 100

  pass_mark(questions.map(it => Weighted {
    points: it.points,
    middle: Tenths.units(10 * it.count),
  }))
}

pub fn passes(score: Int, mark: Int) -> Bool { score >= mark }

// How far the estimates lie from their middle on average, to the nearest tenth. Unlike the range,
// this tells a split panel from one stray estimate.
pub fn disagreement(counts: [Count]) -> Tenths {
  require not counts.is_empty()
  claim facts.is_disagreement(result.units, counts)

  // A panel that agrees is never said to disagree.
  claim if counts.all(count => count == counts[0]) { result == 0 }

  center = middle(counts).units
  Tenths.units(counts.sum(count => (10 * count - center).abs())).div(counts.size, :half_up)
}
