// Runs two generated papers through the server side by side, and compares their whole reports with
// a plain model. The model shares no code with the server or with its claims.
import calls { Edit, Seen }
import server/scenarios { TestClient }
import ./board { close_round_one, draft_of, invited, open_round_one }
import ./candidates
import ./estimates { ShownEstimate }
import ./impact { Impact, Passing }
import ./main { play }
import ./panel
import ./papers
import ./questions
import ./report { Finding, Opinion, Report }
import ./rounds
import ./rows { Count, Details, Points, Wording }
import ./scoring { Tenths }

const judge_names: List<Text> = ["Ann", "Bo", "Cy", "Di", "Ed", "Flo"]

// With so few reasons, opinions often tie.
type Why = blank | early | late
data Given { count: Count, why: Why }
data Said { first: Given, revised: Given? }

// `said` has a place for each judge. Round one can't close unless one of them estimates.
data Item { points: Points, said: [Said?; 6] } where said.any(it => it is not none)
type Plan = List<Item> where 1 <= it.size <= 7

test "two papers' reports match a plain model in each round" (one: Plan, other: Plan)
    with scenarios {
  set_time_limit(10m)
  play(() => check_papers([one, other]))
}

test "so do those of a full panel, with more disputes and ties than can be named" with scenarios {
  set_time_limit(5m)
  plan = List.filled_by(7, i => {
    var said: [Said?; 6] = [none; 6]
    for seat in 0..said.size {
      said[seat] = Said {
        first: Given { count: 25 * ((i + seat) % 3), why: :early },
        revised: if seat < i { Given { count: 99, why: Why.all[seat / 2] } } else { none },
      }
    }

    Item { points: 1 + i % 2, said }
  })

  play(() => check_papers([plan, plan.reversed()]))
}

// ## The server

data Room { chair: TestClient, judges: List<(TestClient, Text)> }

fn check_papers(plans: [Plan]) {
  room = Room { chair: invited("Chair", :chair).0, judges: judge_names.map(name => invited(name)) }
  ids = plans.map(plan => room.run_round_one(plan))
  for i, plan in plans { room.revise(ids[i], plan) }

  // Only the first paper has scores.
  room.enter_scores(ids[0], scores_for(plans[0]))

  // One paper finishes at a time, so each is also read while the other is at another stage.
  for finished in 0..=plans.size {
    if finished > 0 {
      room.chair.send(Server.rounds.close_second(ids[finished - 1]))
    }

    for i, plan in plans {
      room.check(ids[i], plan, is_finished: i < finished, has_scores: i == 0)
    }
  }
}

// Returns the paper's id.
fn Room.run_round_one(self, plan: [Item]) -> Text {
  // The questions are added backward and then moved, so that their order isn't that of their ids.
  wordings =
    List.filled_by(plan.size, i => Wording { text: "Item {i + 1}", points: plan[i].points })
  id = draft_of(@chair, wordings.reversed())
  listed = @chair.send(Server.questions.list(id)).reversed()
  for question in listed { @chair.send(Server.questions.move(id, question.id, none)) }

  for (_, judge_id) in @judges { @chair.send(Server.panel.add(id, judge_id)) }
  open_round_one(@chair, id)
  for i, item in plan {
    for seat, (judge, _) in @judges {
      first = (item.said[seat] else continue).first.estimate()
      judge.send(Server.estimates.set(listed[i].id, id, first.count))
      _ = judge.send(Server.estimates.explain(listed[i].id, id, Edit.of("", first.reason)))
    }
  }

  close_round_one(@chair, id)
  id
}

fn Room.revise(self, id: Str, plan: [Item]) {
  listed = @chair.send(Server.questions.list(id))
  for i, item in plan {
    for seat, (judge, _) in @judges {
      revised = item.said[seat]?.revision() else continue
      judge.send(Server.estimates.revise(listed[i].id, id, revised.count, revised.reason))
    }
  }
}

fn Room.enter_scores(self, id: Str, scores: [Int?]) {
  var pasted = ""
  for i, score in scores {
    pasted.add("K{i}, {score.map(it => "{it}") else "absent"}\n")
  }

  @chair.send(Server.candidates.enter(id, Seen.of(none), pasted))
}

fn Room.check(self, id: Str, plan: List<Item>, is_finished: Bool, has_scores: Bool) {
  shown = if is_finished { copy plan } else { unrevised(plan) }
  for reader in [none, some(0), some(3)] {
    person = if reader is some(seat) { @judges[seat].0 } else { @chair }
    report = person.send(Server.report.get(id)) else panic("round one has closed")
    check_report(report, shown, @judges.map(it => it.1), reader)
    expect report.own_mark == if reader is some(seat) { own_mark(plan, seat) } else { none }
    expect (report.impact is not none) == has_scores
    if report.impact is some(figures) {
      own_marks = if reader is none {
        report.judges.filter_map(it => it.own_mark)
      } else {
        [report.own_mark].filter_map(it => it)
      }

      check_impact(figures, shown, scores_for(plan), own_marks)
    }

    listings = person.send(Server.papers.list()).filter(it => it.paper.id == id)
    outcome = papers.Outcome { pass_mark: report.pass_mark, total_points: report.total_points }
    expect listings.map(it => it.outcome) == [if is_finished { some(outcome) } else { none }]
  }
}

// `reader` is a judge's place on the panel, or none for the chair.
fn check_report(report: Report, plan: [Item], judge_ids: [Text], reader: Int?) {
  expect report.findings.size == plan.size
  for i, finding in report.findings {
    expect finding.number == i + 1
    expect finding.wording == Wording { text: "Item {i + 1}", points: plan[i].points }
    check_finding(finding, plan[i], judge_ids, reader)
  }

  expect report.most_disputed == most_disputed(plan).map(i => report.findings[i])
  expect report.total_points == plan.sum(it => it.points)
  expect report.exact_total.units == thousandths(plan)
  expect report.pass_mark == whole_points(thousandths(plan))
  expect report.first_pass_mark == whole_points(thousandths(unrevised(plan)))

  expect report.judges.size == if reader is none { judge_names.size } else { 0 }
  for seat, judge in report.judges.sorted_by(it => judge_ids.find(it.id) else -1) {
    expect judge.id == judge_ids[seat]
    expect judge.estimated == plan.count(item => item.said[seat] is not none)
    expect judge.revised == plan.count(item => item.said[seat]?.revision() is not none)
    expect judge.own_mark == own_mark(plan, seat)
  }
}

fn check_finding(finding: Finding, item: Item, judge_ids: [Text], reader: Int?) {
  counts = item.counts()
  expect finding.opinions.map(it => Int(it.count)) == counts
  expect finding.lowest == counts.first() and finding.highest == counts.last()
  expect finding.middle.units == item.middle()
  expect finding.first_middle.units == unrevised([item])[0].middle()
  expect finding.expected.units == thousandths([item])
  expect finding.disagreement.units == item.disagreement()

  var unmatched = copy finding.opinions
  for seat, entry in item.said {
    said = entry else continue
    opinion = Opinion {
      judge_id: if reader is none { judge_ids[seat] } else { none },
      is_mine: reader == seat,
      first: said.first.estimate(),
      revised: said.revision(),
      count: said.standing(),
    }

    expect unmatched.has(opinion)
    if unmatched.find(opinion) is some(at) { unmatched.remove(at) }
  }
}

fn check_impact(figures: Impact, plan: [Item], scores: [Int?], own_marks: [Int]) {
  (sat, worth) = (scores.filter_map(it => it), plan.sum(it => it.points))
  mark = whole_points(thousandths(plan))
  expect figures.sat == sat.size and figures.absent == scores.size - sat.size
  expect figures.at_mark == passing(sat, mark)
  expect figures.at_first_mark == passing(sat, whole_points(thousandths(unrevised(plan))))
  expect figures.at_own_marks == own_marks.map(it => passing(sat, it))
  nearby = [-3, -2, -1, 0, 1, 2, 3].map(step => mark + step).filter(it => 0 <= it <= worth)
  expect figures.nearby == nearby.map(it => passing(sat, it))

  passing_bars = figures.bars.filter(bar => bar.highest >= mark)
  expect passing_bars.sum(bar => bar.count) == figures.at_mark.count
  expect figures.bars.sum(bar => bar.count) == sat.size
}

// ## The model

// Two are absent, and the rest score at the ends of the paper and all round both of its marks.
fn scores_for(plan: [Item]) -> List<Int?> {
  worth = plan.sum(it => it.points)
  marks = [thousandths(plan), thousandths(unrevised(plan))].map(whole_points)
  near = marks.flat_map(mark => [2, -1, 0, 4, -3, 0, 1].map(step => mark + step))
  [none, some(worth), some(0), none] + near.filter(it => 0 <= it <= worth).map(it => some(it))
}

// The share counts up for as long as the next tenth is at least as near.
fn passing(scores: [Int], mark: Int) -> Passing {
  count = scores.size - scores.count(score => score < mark)
  var tenths = 0
  while ((tenths + 1) * scores.size - 1_000 * count).abs()
      <= (tenths * scores.size - 1_000 * count).abs() {
    tenths += 1
  }

  Passing { mark, count, share: Tenths.units(tenths) }
}

fn Given.estimate(self) -> ShownEstimate {
  ShownEstimate {
    count: @count,
    reason: if @why is :blank { "" } else { "It's taught {@why.name}." },
  }
}

// A judge whose second thought is the same number doesn't revise.
fn Said.revision(self) -> ShownEstimate? {
  if @revised?.count == @first.count { none } else { @revised?.estimate() }
}

fn Said.standing(self) -> Int { @revised?.count else @first.count }

fn unrevised(plan: [Item]) -> List<Item> {
  plan.map(item => {
    var said = item.said
    for edit entry in said { entry = entry.map(it => Said { ..it, revised: none }) }
    Item { ..item, said }
  })
}

// From low to high.
fn Item.counts(self) -> List<Int> { @said.filter_map(it => it?.standing()).sorted() }

// In tenths. It crosses out the highest and lowest estimates until one or two are left.
fn Item.middle(self) -> Int {
  var left = @counts()
  while left.size > 2 { _ = (left.remove(0), left.pop()) }
  10 * left.sum() / left.size
}

// In tenths. It counts up for as long as the next tenth is at least as near to the average.
fn Item.disagreement(self) -> Int {
  (counts, middle) = (@counts(), @middle())
  distance = counts.sum(count => (10 * count - middle).abs())
  var tenths = 0
  while ((tenths + 1) * counts.size - distance).abs() <= (tenths * counts.size - distance).abs() {
    tenths += 1
  }

  tenths
}

// Picks the place of the worst question that's left, three times.
fn most_disputed(plan: [Item]) -> List<Int> {
  var named = List<Int>()
  for _ in 0..3 {
    var worst: Int? = none, to_beat = (-1, 0)
    for i, item in plan {
      weight = (item.disagreement(), Int(item.points))
      if Set.of(item.counts()).size > 1 and not named.has(i) and weight > to_beat {
        worst = i
        to_beat = weight
      }
    }

    named.push(worst else break)
  }

  named
}

fn own_mark(plan: [Item], seat: Int) -> Int? {
  added = plan.filter_map(item => item.said[seat].map(it => 10 * item.points * it.standing()))
  if added.size == plan.size { whole_points(added.sum()) } else { none }
}

fn thousandths(plan: [Item]) -> Int { plan.sum(item => item.points * item.middle()) }

fn whole_points(exact: Int) -> Int {
  var mark = 0
  while mark * 1_000 < exact { mark += 1 }
  mark
}
