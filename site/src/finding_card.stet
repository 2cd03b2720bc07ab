// What the panel has said about one question.
import locale
import ../../src/report { Finding, Opinion }
import ./parts { QuestionHeading }
import ./spread { Spread }

// The children go under the spread.
pub view FindingCard(finding: Finding, is_disputed: Bool, children: view()) {
  <li class="card">
    <div class="stack">
      <QuestionHeading number={finding.number} wording={finding.wording}/>
      <Reasons finding={finding}/>
    </div>
    <div class="stack">
      <Figures finding={finding} is_disputed={is_disputed}/>
      <Spread finding={finding} has_labels/>
      children()
    </div>
  </li>
}

pub view Figures(finding: Finding, is_disputed: Bool = false) {
  <p class="figures">
    <span>"Middle " <b>{locale.number(finding.middle)}</b></span>
    <span>"Range " <b>"{finding.lowest}–{finding.highest}"</b></span>
    <span class.warning={is_disputed}>"Disagreement " <b>"{finding.disagreement}"</b></span>
  </p>
}

pub view Reasons(finding: Finding) {
  <ul class="reasons">
    for i, opinion in finding.opinions key i {
      if not opinion.first.reason.is_blank() {
        <li>
          <q class="as-typed">{opinion.first.reason}</q>
          <small>"{who(opinion)} said {opinion.first.count}"</small>
        </li>
      }
      if opinion.revised is some(revised) and not revised.reason.is_blank() {
        <li>
          <q class="as-typed">{revised.reason}</q>
          <small>"{who(opinion)} revised to {revised.count}"</small>
        </li>
      }
    }
  </ul>
}

pub fn who(opinion: Opinion) -> Text {
  if opinion.is_mine { "You" } else { opinion.judge else "A judge" }
}
