// Where the chair gets a paper ready for its panel.
import calls
import icons { Icon }
import router
import widgets/dialog
import ../../src/papers { Summary }
import ../../src/questions { Question }
import ../../src/rounds
import ./naming { Judge }
import ./panel_card { PanelCard }
import ./paper_forms { DetailsDialog }
import ./parts { Banner }
import ./question_list { QuestionList }

pub view DraftView(paper: Summary, listed: List<Question>, judges: List<Judge>) {
  live decision = calls.deciding_on(listed)
  live is_ready = not listed.is_empty() and not judges.is_empty()

  action open() {
    skip if running

    detail =
      "The panel will see the paper, and its details, questions and points can't be changed again."
    if await dialog.confirm("Open round one?", detail: detail, accept: "Open the round") {
      await Server.rounds.open_first(paper.id, @decision.seen)
    }
  }

  <Banner
    title={if @is_ready { "Ready when you are" } else { "List the questions, and choose a panel" }}
    detail="Only you can see this paper until you open round one."
  >
    <button class="primary" disabled={not @is_ready} on.click={open()}>"Open round one"</button>
  </Banner>
  <div class="with-sidebar">
    <QuestionList paper_id={paper.id} saved={listed}/>
    <aside class="stack">
      <PanelCard paper={paper} judges={judges}/>
      <DetailsCard paper={paper}/>
    </aside>
  </div>
}

view DetailsCard(paper: Summary) {
  live decision = calls.deciding_on(paper)
  var is_editing = false

  action delete() {
    skip if running

    detail = "Its questions will go with it, and this can't be undone."
    if await dialog.confirm(
      "Delete this draft?",
      detail: detail,
      accept: "Delete",
      is_destructive: true,
    ) {
      await Server.papers.delete(@decision.seen)
      router.push("/")
    }
  }

  <div class="card stack">
    <h3>"The barely qualified candidate"</h3>
    if paper.details.profile.is_blank() {
      <p class="muted">"Describe this candidate, so that every judge pictures the same one."</p>
    } else {
      <p class="as-typed">{paper.details.profile}</p>
    }
    <div class="row">
      <button class="small" on.click={@is_editing = true}>
        <Icon name={icons.pencil}/>"Edit details"
      </button>
      <button class="ghost small end" on.click={delete()}>"Delete draft"</button>
    </div>
  </div>
  if @is_editing {
    <DetailsDialog paper={paper} on.close={@is_editing = false}/>
  }
}
