// A judge's own estimate for a question in round two, and the dialog that revises it.
import icons { Icon }
import widgets/dialog
import ../../src/estimates { Entry }
import ../../src/report { Finding }
import ./finding_card { Figures }
import ./layout { Field }
import ./parts { QuestionHeading }
import ./spread { Spread }

pub view Revision(paper_id: Text, finding: Finding, entry: Entry) {
  var is_revising = false

  <div class="own row" tabindex="-1">
    match (entry.first, entry.revised) {
      (none, _) => <p class="muted">"You gave no estimate in round one."</p>
      (some(first), some(revised)) => {
        <p>"You revised {first.count} to " <b>"{revised.count}"</b></p>
        <span class="badge success end"><Icon name={icons.lock}/>"Final"</span>
        if not revised.reason.is_blank() { <q class="as-typed muted">{revised.reason}</q> }
      }
      (some(first), none) => {
        <p>"You said " <b>"{first.count}"</b></p>
        <button
          class="small end"
          aria-label="Revise question {finding.number}"
          on.click={@is_revising = true}
        >
          "Revise"
        </button>
      }
    }
  </div>
  if @is_revising and entry.first is some(first) {
    <RevisionDialog
      paper_id={paper_id}
      finding={finding}
      first={first.count}
      on.close={@is_revising = false}
    />
  }
}

view RevisionDialog(paper_id: Text, finding: Finding, first: Int, on.close) {
  <dialog.Dialog aria-label="Revise your estimate" on.close={on.close()}>
    <form
      key={finding.id}
      on.submit={
        await Server.estimates.revise(finding.id, paper_id, form)
        on.close()
      }
    >
      <h2>"Revise your estimate of {first}"</h2>
      <QuestionHeading number={finding.number} wording={finding.wording}/>
      <Figures finding={finding}/>
      <Spread finding={finding} has_labels/>
      <Field
        label="Your revised estimate"
        name="count"
        inputmode="numeric"
        placeholder="0 to 100"
        autocomplete="off"
        required
        autofocus
      />
      <div>
        <label>
          "What changed your mind?" <textarea name="reason" placeholder="Optional"></textarea>
        </label>
      </div>
      <p class="muted">
        "You can only revise this once. Nobody else sees it until the chair closes round two."
      </p>
      <footer>
        <button type="button" on.click={on.close()}>"Cancel"</button>
        <button class="primary">"Make it final"</button>
      </footer>
    </form>
  </dialog.Dialog>
}
