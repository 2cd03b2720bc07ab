// Where a judge sees the spread from round one, and revises their estimates if they wish.
import widgets/tabs
import ../../src/report { Finding, Report }
import ./finding_card { FindingCard }
import ./parts { Banner, Profile }
import ../../src/papers { Summary }
import ./spread { Legend }

table Order | label: Str {
  paper     | "In order"
  disputed  | "Most disputed"
  furthest  | "Furthest from you"
}

pub view RevisionSheet(paper: Summary, results: Report) {
  var order = Order.paper

  <Banner
    title="Round one puts the pass mark at {results.pass_mark} of {results.total_points}"
    detail="Compare your estimates with the panel's. You may revise each one once, and any that you leave will stand."
  />
  <Profile text={paper.details.profile}/>
  <div class="row apart">
    <tabs.Tabs
      id="order"
      aria-label="Order of the questions"
      items={Order.all}
      selected={@order}
      on.select={@order = value}
    >
      view label(choice) { {choice.label} }
    </tabs.Tabs>
    <Legend has_mine/>
  </div>
  <tabs.Panel id="order">
    <ul class="cards">
      for finding in results.findings.sorted_by(it => sort_key(it, @order)) {
        <FindingCard
          finding={finding}
          is_disputed={results.most_disputed.any(it => it.id == finding.id)}
        />
      }
    </ul>
  </tabs.Panel>
}

fn sort_key(finding: Finding, order: Order) -> Int {
  match order {
    :paper => finding.number
    :disputed => -finding.disagreement.units
    :furthest => {
      mine = finding.opinions.first_where(it => it.is_mine) else return 0
      -(10 * mine.count - finding.middle.units).abs()
    }
  }
}
