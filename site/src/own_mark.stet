// Where one judge's estimates alone would put the pass mark, and how many that would pass.
import ../../src/impact { Impact, Passing }
import ../../src/report { Report }
import ./words

// Returns none if the paper has no scores, or if the judge has no own mark.
pub fn passing_at(impact: Impact?, own_mark: Int?) -> Passing? {
  (try impact).at_own_marks.first_where(it => it.mark == own_mark)
}

// For a judge. A printout gets handed round, so it leaves this out.
pub view OwnMark(results: Report) {
  if results.own_mark is some(mark) {
    <p class="own-mark screen-only" role="status">
      "Your own mark is " <b>"{mark}"</b>
      if passing_at(results.impact, mark) is some(passed) {
        ", which would pass {words.passing(passed)}"
      }
      "."
    </p>
  }
}
