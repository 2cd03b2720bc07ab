// The first screen lists the papers that someone chairs or judges.
import icons { Icon }
import ../../src/account
import ../../src/papers { Outcome, Summary }
import ./layout { Shell }
import ./paper_forms { NewPaperDialog }
import ./stages { StageBadge }
import ./words

table Group | heading: Str {
  my_turn   | "Waiting for you"
  under_way | "Under way"
  closed    | "Closed"
}

fn group_of(paper: Summary) -> Group {
  if paper.is_my_turn { return :my_turn }
  if paper.stage is :finished | :withdrawn { :closed } else { :under_way }
}

view PapersScreen() at "/" in Shell {
  live listed = await Server.papers.list()
  live is_chair = await Server.account.is_chair()
  var is_adding = false

  <title>"Your papers"</title>
  <header>
    <h1>"Your papers"</h1>
    if @is_chair {
      <button class="primary" on.click={@is_adding = true}>
        <Icon name={icons.plus}/>"New paper"
      </button>
    }
  </header>
  if @listed.is_empty() { <NoPapers is_chair={@is_chair}/> }
  for group in Group.all key group {
    in_group = @listed.filter(it => group_of(it.paper) == group)
    if in_group.is_empty() { continue }
    <h2>{group.heading}</h2>
    <ul class="papers">
      for listing in in_group key listing.paper.id {
        <li><PaperCard paper={listing.paper} outcome={listing.outcome}/></li>
      }
    </ul>
  }
  if @is_adding { <NewPaperDialog on.close={@is_adding = false}/> }
}

view PaperCard(paper: Summary, outcome: Outcome?) {
  <a class="card" href="/papers/{paper.id}">
    <div class="row">
      <StageBadge stage={paper.stage}/>
      <small class="muted end">
        if paper.is_chair { "You chair this" } else { "Chaired by {paper.chair}" }
      </small>
    </div>
    <h3>{paper.details.title}</h3>
    if outcome is some(mark) {
      <p class="outcome">
        "Pass mark " <b>"{mark.pass_mark}"</b> " of {words.points(mark.total_points)}"
      </p>
    }
    <p class="muted">
      "{paper.question_count.with_noun("question", "questions")} · "
      {paper.judge_count.with_noun("judge", "judges")}
    </p>
    <small class="muted">{stages.latest_event(paper)}</small>
  </a>
}

view NoPapers(is_chair: Bool) {
  <div class="empty">
    <Icon name={icons.files}/>
    <h2>"You have no papers yet."</h2>
    if is_chair {
      <p>"Start one, list its questions, and choose the judges who will set its pass mark."</p>
    } else {
      <p>"A paper appears here when its chair has put you on the panel and opened round one."</p>
    }
  </div>
}
