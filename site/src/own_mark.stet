// For a judge: where their estimates alone would put the pass mark.
import ../../src/report { Report }

// A printout gets handed round, so it leaves this out.
pub view OwnMark(results: Report) {
  if results.own_mark is some(mark) {
    <p class="own-mark screen-only" role="status">"Your own mark is " <b>"{mark}"</b> "."</p>
  }
}
