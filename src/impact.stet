// How many candidates the marks would pass. This is given their scores, but not who they are.
import ./access { Scores }
import ./scoring { Tenths }

// `share` is a percentage of those who sat.
pub data Passing { mark: Int, count: Int, share: Tenths }

// One bar of the chart, which counts the scores from `lowest` to `highest`.
pub data Bar { lowest: Int, highest: Int, count: Int }

pub data Impact {
  sat: Int,
  absent: Int,
  entered: Moment,
  at_mark: Passing,
  at_first_mark: Passing,
  at_own_marks: List<Passing>,
  nearby: List<Passing>,
  bars: List<Bar>,
}

// The marks that one reader is shown, on a paper that's worth this many points.
pub data Marks { pass_mark: Int, first_pass_mark: Int, own_marks: List<Int>, worth: Int }

pub fn work_out(scores: Scores, marks: Marks) -> Impact {
  claim result.is_true_for(scores.sat, marks)
  claim result.absent == scores.absent and result.entered == scores.entered

  lowest = max(0, marks.pass_mark - nearby_reach)
  highest = min(marks.worth, marks.pass_mark + nearby_reach)
  Impact {
    sat: scores.sat.size,
    absent: scores.absent,
    entered: scores.entered,
    at_mark: passing(scores.sat, marks.pass_mark),
    at_first_mark: passing(scores.sat, marks.first_pass_mark),
    at_own_marks: marks.own_marks.map(mark => passing(scores.sat, mark)),
    nearby: List.filled_by(highest - lowest + 1, i => passing(scores.sat, lowest + i)),
    bars: bars(scores.sat, marks.pass_mark, marks.worth),
  }
}

const nearby_reach = 3

fn passing(scores: [Int], mark: Int) -> Passing {
  require not scores.is_empty()
  claim result.mark == mark and result.is_true_for(scores)

  count = scores.count(score => scoring.passes(score, mark))
  Passing { mark, count, share: Tenths.units(1_000 * count).div(scores.size, :half_up) }
}

// About this many bars fit across a phone.
const usual_bar_count = 20

// The bars are laid out both ways from the mark, so those at the ends may cover fewer scores.
fn bars(scores: [Int], mark: Int, worth: Int) -> List<Bar> {
  require 0 <= mark <= worth and worth > 0
  claim is_chart(result, scores, mark, worth)

  width = worth.ceil_div(usual_bar_count)
  failing = mark.ceil_div(width)
  List.filled_by(failing + (worth - mark) / width + 1, i => {
    start = mark + (i - failing) * width
    (lowest, highest) = (max(0, start), min(worth, start + width - 1))
    Bar { lowest, highest, count: scores.count(score => lowest <= score <= highest) }
  })
}

// ## What it means for these to be right

// `scores` are those of everyone who sat, in any order.
pub spec fn Impact.is_true_for(self, scores: [Int], marks: Marks) -> Bool {
  mark = marks.pass_mark
  @sat == scores.size
    and @at_mark.mark == mark
    and @at_mark.is_true_for(scores)
    and @at_first_mark.mark == marks.first_pass_mark
    and @at_first_mark.is_true_for(scores)
    and @at_own_marks.map(it => it.mark) == marks.own_marks
    and (every it in @at_own_marks { it.is_true_for(scores) })
    and @nearby.size == min(marks.worth, mark + 3) - max(0, mark - 3) + 1
    and (every i, it in @nearby { it.mark == max(0, mark - 3) + i and it.is_true_for(scores) })
    and is_chart(@bars, scores, mark, marks.worth)
}

// The share is to the nearest tenth of a percent, and a half goes up.
spec fn Passing.is_true_for(self, scores: [Int]) -> Bool {
  @count == scores.count(score => score >= @mark)
    and (2 * @share.units - 1) * scores.size
      <= 2_000 * @count
      < (2 * @share.units + 1) * scores.size
}

// Each score from 0 to the paper's worth is in just one bar, and no bar mixes passes with fails.
spec fn is_chart(shown: [Bar], scores: [Int], mark: Int, worth: Int) -> Bool {
  1 <= shown.size <= 22
    and shown[0].lowest == 0
    and shown[shown.size - 1].highest == worth
    and (every i in 1..shown.size { shown[i].lowest == shown[i - 1].highest + 1 })
    and every bar in shown {
      bar.lowest <= bar.highest
        and (bar.highest < mark or bar.lowest >= mark)
        and bar.count == scores.count(score => bar.lowest <= score <= bar.highest)
    }
}

// What's true of the scores in one order is true of them in any other.
pub proof fn order_is_ignored(figures: Impact, one: [Int], other: [Int], marks: Marks) {
  require is_permutation(one, other) and figures.is_true_for(one, marks)
  claim figures.is_true_for(other, marks)
}
