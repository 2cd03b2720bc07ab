// Where the chair gets a paper ready for its panel.
import calls
import icons { Icon }
import router
import widgets/dialog
import ../../src/papers { Summary }
import ../../src/questions { Question }
import ../../src/panel { Judge }
import ./panel_card { PanelCard }
import ./paper_forms { DetailsDialog }
import ./question_list { QuestionList }

pub view DraftView(paper: Summary, listed: List<Question>, judges: List<Judge>) {
  <div class="with-sidebar">
    <QuestionList paper_id={paper.id} saved={listed}/>
    <aside class="stack">
      <PanelCard paper={paper} judges={judges}/>
      <DetailsCard paper={paper}/>
    </aside>
  </div>
}

view DetailsCard(paper: Summary) {
  live decision = calls.deciding_on(paper)
  var is_editing = false

  action delete() {
    skip if running

    detail = "Its questions will go with it, and this can't be undone."
    if await dialog.confirm(
      "Delete this draft?",
      detail: detail,
      accept: "Delete",
      is_destructive: true,
    ) {
      await Server.papers.delete(@decision.seen)
      router.push("/")
    }
  }

  <div class="card stack">
    <h3>"The barely qualified candidate"</h3>
    if paper.details.profile.is_blank() {
      <p class="muted">"Describe this candidate, so that every judge pictures the same one."</p>
    } else {
      <p class="as-typed">{paper.details.profile}</p>
    }
    <div class="row">
      <button class="small" on.click={@is_editing = true}>
        <Icon name={icons.pencil}/>"Edit details"
      </button>
      <button class="ghost small end" on.click={delete()}>"Delete draft"</button>
    </div>
  </div>
  if @is_editing {
    <DetailsDialog paper={paper} on.close={@is_editing = false}/>
  }
}
