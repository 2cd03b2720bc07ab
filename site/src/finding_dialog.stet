// Each estimate that was given for one question, and why.
import widgets/dialog
import ../../src/report { Finding }
import ./finding_card { Figures, Reasons, Who }
import ./naming { Judge }
import ./parts { QuestionHeading }
import ./spread { Spread }

pub view FindingDialog(finding: Finding, judges: List<Judge>, on.close) {
  <dialog.Dialog aria-label="Question {finding.number}" on.close={on.close()}>
    <div class="stack">
      <QuestionHeading number={finding.number} wording={finding.wording}/>
      <Figures finding={finding}/>
      <Spread finding={finding} has_labels/>
      <ul class="opinions">
        for i, opinion in finding.opinions key i {
          <li>
            <span><Who opinion={opinion} judges={judges} has_address/>" "</span>
            if opinion.revised is not none { <span class="muted">"{opinion.first.count} → "</span> }
            <b>"{opinion.count}"</b>
          </li>
        }
      </ul>
      <Reasons finding={finding} judges={judges}/>
      <button on.click={on.close()}>"Close"</button>
    </div>
  </dialog.Dialog>
}
