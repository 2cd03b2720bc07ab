// What the panel has said about one question.
import locale
import ../../src/report { Finding, Opinion }
import ./naming { Judge }
import ./parts { QuestionHeading }
import ./spread { Spread }

// The children go under the spread.
pub view FindingCard(finding: Finding, is_disputed: Bool, children: view()) {
  <li class="card">
    <div class="stack">
      <QuestionHeading number={finding.number} wording={finding.wording}/>
      <Reasons finding={finding}/>
    </div>
    <div class="stack">
      <Figures finding={finding} is_disputed={is_disputed}/>
      <Spread finding={finding} has_labels/>
      children()
    </div>
  </li>
}

pub view Figures(finding: Finding, is_disputed: Bool = false) {
  <p class="figures">
    <span>"Middle " <b>{locale.number(finding.middle)}</b></span>
    <span>"Range " <b>"{finding.lowest}–{finding.highest}"</b></span>
    <span class.warning={is_disputed}>"Disagreement " <b>"{finding.disagreement}"</b></span>
  </p>
}

pub view Reasons(finding: Finding, judges: List<Judge> = []) {
  <ul class="reasons">
    for i, opinion in finding.opinions key i {
      if not opinion.first.reason.is_blank() {
        <li>
          <q class="as-typed">{opinion.first.reason}</q>
          <small><Who opinion={opinion} judges={judges}/>" said {opinion.first.count}"</small>
        </li>
      }
      if opinion.revised is some(revised) and not revised.reason.is_blank() {
        <li>
          <q class="as-typed">{revised.reason}</q>
          <small><Who opinion={opinion} judges={judges}/>" revised to {revised.count}"</small>
        </li>
      }
    }
  </ul>
}

// A printout gets handed round, so a judge's name and address are only for the screen.
pub view Who(opinion: Opinion, judges: List<Judge>, has_address: Bool = false) {
  if opinion.is_mine {
    "You"
  } else if judges.first_where(it => it.id == opinion.judge_id) is some(judge) {
    <span class="screen-only">
      if has_address {
        {judge.name} <small class="address">" {judge.email}"</small>
      } else {
        {judge.label}
      }
    </span>
    <span class="print-only">"A judge"</span>
  } else {
    "A judge"
  }
}
