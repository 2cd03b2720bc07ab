// Where a judge sees the spread from round one, and revises their estimates if they wish.
import widgets/tabs
import ../../src/estimates { Entry }
import ../../src/report { Finding, Report }
import ./finding_card { FindingCard }
import ./impact_view { ImpactView }
import ./own_mark { OwnMark }
import ./parts { Banner, Profile }
import ../../src/papers { Summary }
import ./revising { Revision }
import ./spread { Legend }

table Order | label: Str {
  paper     | "In order"
  disputed  | "Most disputed"
  furthest  | "Furthest from you"
}

pub view RevisionSheet(paper: Summary, results: Report, entries: List<Entry>) {
  var order = Order.paper

  <Banner
    title="Round one puts the pass mark at {results.pass_mark} of {results.total_points}"
    detail="Compare your estimates with the panel's. You may revise each one once, and any that you leave will stand. A question's disagreement is how far its estimates lie from the middle, on average."
  />
  if results.impact is some(impact) { <ImpactView impact={impact} is_final={false} can_fold/> }
  <Profile text={paper.details.profile}/>
  <div class="row apart">
    <tabs.Tabs
      id="order"
      aria-label="Order of the questions"
      items={Order.all}
      selected={@order}
      on.select={@order = value}
    >
      view label(choice) { {choice.label} }
    </tabs.Tabs>
    <Legend has_mine/>
  </div>
  <tabs.Panel id="order">
    <ul class="cards">
      for finding in results.findings.sorted_by(it => sort_key(it, @order)) {
        entry = entries.first_where(it => it.question_id == finding.id) else continue
        <FindingCard
          finding={finding}
          is_disputed={results.most_disputed.any(it => it.id == finding.id)}
        >
          <Revision paper_id={paper.id} finding={finding} entry={entry}/>
        </FindingCard>
      }
    </ul>
  </tabs.Panel>
  <div class="bottom-bar">
    <b>"{entries.count(it => it.revised is not none)} revised"</b>
    <OwnMark results={results}/>
    if paper.is_my_turn {
      <button class="primary end" on.click={await Server.estimates.set_done(paper.id, true)}>
        "Tell the chair I'm done"
      </button>
    } else {
      <span class="success end" role="status">"The chair knows that you're done."</span>
      <button class="ghost" on.click={await Server.estimates.set_done(paper.id, false)}>
        "I need more time"
      </button>
    }
  </div>
}

fn sort_key(finding: Finding, order: Order) -> Int {
  match order {
    :paper => finding.number
    :disputed => -finding.disagreement.units
    :furthest => {
      mine = finding.opinions.first_where(it => it.is_mine) else return 0
      -(10 * mine.count - finding.middle.units).abs()
    }
  }
}
