// What the panel has said, in the rounds that have closed, and the pass mark that it comes to.
part report_spec

import server/backend { User }
import ./access { Viewer }
import ./estimates { ShownEstimate }
import ./facts
import ./impact { Impact, Marks }
import ./questions { Question }
import ./rows { Count, Estimate, Stage, Wording }
import ./scoring { Estimated, ExactPoints, Middle, Tenths, Weighted }
import ./state { EstimateKey, State }

// One judge's view of one question. Only the chair is given their id, and panel.stet has the name
// and address for it. `count` is the estimate that stands.
pub data Opinion {
  judge_id: Text?,
  is_mine: Bool,
  first: ShownEstimate,
  revised: ShownEstimate?,
  count: Count,
}

pub data Finding {
  key id: Text,
  number: Int,
  wording: Wording,
  opinions: List<Opinion>,
  lowest: Count,
  highest: Count,
  first_middle: Middle,
  middle: Middle,
  expected: ExactPoints,
  disagreement: Tenths,
}

// `own_mark` is the pass mark that a judge's estimates would give alone, if they gave them all.
pub data JudgeRecord { key id: Text, estimated: Int, revised: Int, own_mark: Int? }

pub data Report {
  judges: List<JudgeRecord>,  // This is empty for anyone but the chair.
  findings: List<Finding>,
  most_disputed: List<Finding>,
  total_points: Int,
  exact_total: ExactPoints,
  pass_mark: Int,
  first_pass_mark: Int,

  // Only `get` fills these in, so that they don't slow the list of papers.
  own_mark: Int? = none,   // The reader's, which counts their revisions as soon as they're made.
  impact: Impact? = none,  // This is none if the paper has no scores.
}

export query get(user: User, db: State, paper_id: Text) -> Report? {
  claim if access.viewer(db, user, paper_id) returns viewer {
    succeeds
      and if result is some(report) {
        report.is_true_for(db, viewer)
          and is_own_mark(report.own_mark, db, viewer, report.findings)
          and is_impact(report.impact, db, paper_id, report.marks())
      } else {
        viewer.paper.stage is :draft | :first_round | :withdrawn
      }
  }

  claim if succeeds and result is some(report) and db.papers.get(paper_id)?.chair_id != user.id {
    report.is_anonymous()
  }

  viewer = access.viewer(db, user, paper_id)
  var report = try seen_by(db, viewer)
  report.own_mark = readers_own_mark(db, viewer, report.findings)
  report.impact = impact_of(db, viewer, report.marks())
  report
}

fn Report.marks(self) -> Marks {
  claim result.pass_mark == @pass_mark and result.first_pass_mark == @first_pass_mark
  claim result.worth == @total_points
  claim if @own_mark is some(mark) { result.own_marks.has(mark) }
  claim every judge in @judges {
    if judge.own_mark is some(mark) { result.own_marks.has(mark) }
  }

  claim every mark in result.own_marks {
    @own_mark == mark or @judges.any(it => it.own_mark == mark)
  }

  var own_marks = @judges.filter_map(it => it.own_mark)
  if @own_mark is some(mark) { own_marks.push(mark) }
  Marks {
    pass_mark: @pass_mark,
    first_pass_mark: @first_pass_mark,
    own_marks,
    worth: @total_points,
  }
}

fn impact_of(db: State, viewer: Viewer, marks: Marks) -> Impact? {
  require viewer.paper.stage.is_past_round_one()
  claim is_impact(result, db, viewer.paper_id, marks)

  scores = try access.scores(db, viewer)
  figures = impact.work_out(scores, marks)
  proof impact.order_is_ignored(figures, scores.sat, facts.scores(db, viewer.paper_id), marks)
  figures
}

// Returns none until round one has closed.
pub fn seen_by(db: State, viewer: Viewer) -> Report? {
  claim succeeds and (result is not none) == (viewer.paper.stage is :second_round | :finished)
  claim if succeeds and result is some(report) { report.is_true_for(db, viewer) }

  claim if succeeds and result is some(report) and viewer.paper.chair_id != viewer.user_id {
    report.is_anonymous()
  }

  if not viewer.paper.stage.is_past_round_one() { return none }

  listed = questions.in_order(db, viewer)
  findings = listed.map(question => finding_on(db, viewer, question))
  prove findings.map(it => it.question()) == listed
  proof totals_agree(findings, db, viewer.paper_id, viewer.paper.stage)
  add_up(
    findings,
    access.seats(db, viewer).filter_map(((key, _)) => judge_record(db, viewer, listed, key.1)),
  )
}

fn finding_on(db: State, viewer: Viewer, question: Question) -> Finding {
  require viewer.paper.stage.is_past_round_one()
  claim result.id == question.id
    and result.number == question.number
    and result.wording == question.wording
  claim result.is_true_for(db, viewer)
  claim if viewer.paper.chair_id != viewer.user_id { are_anonymous(result.opinions) }

  given = opinions(db, viewer, question.id)
  proof medians_agree(given, db, viewer, question.id)
  finding(question, given)
}

// These are in the order of what was said, since the order that they're saved in would tell a
// reader which are one judge's.
fn opinions(db: State, viewer: Viewer, question_id: Str) -> List<Opinion> {
  require viewer.paper.stage.is_past_round_one()
  claim is_permutation(result, saved_opinions(db, viewer, question_id))
  claim if viewer.paper.chair_id != viewer.user_id { are_anonymous(result) }

  var found = db.estimates.keys_in(:under((viewer.paper_id, question_id)))
    .filter_map(key => { opinion(db, viewer, question_id, judge_id: key.2) })

  // Round one has closed, so every key gave an opinion.
  spec keys = db.estimates.keys_in(:under((viewer.paper_id, question_id)))
  prove every key in keys { key.0 == viewer.paper_id and key.1 == question_id }
  prove every key in keys { opinion(db, viewer, question_id, key.2) is not none }
  prove found.size == keys.size
  prove every i in 0..keys.size { opinion(db, viewer, question_id, keys[i].2) == found[i] }
  prove found == saved_opinions(db, viewer, question_id)
  found.sort_by(it => it.sort_key())
  found
}

// This has all that a judge is sent, since opinions that tie stay in the order of their judges.
fn Opinion.sort_key(self) -> (Int, Int, Str, Int, Str, Bool) {
  match @revised {
    none => (@count, @first.count, @first.reason, -1, "", @is_mine)
    some(revised) => (@count, @first.count, @first.reason, revised.count, revised.reason, @is_mine)
  }
}

fn opinion(db: State, viewer: Viewer, question_id: Str, judge_id: Str) -> Opinion? {
  first = try access.first_estimate(db, viewer, question_id, judge_id)
  revised = access.revision(db, viewer, question_id, judge_id)
  Opinion {
    judge_id: access.judges_id(viewer, judge_id),
    is_mine: judge_id == viewer.user_id,
    first: ShownEstimate(first),
    revised: revised.map(it => ShownEstimate(it)),
    count: scoring.standing(first.count, revised?.count),
  }
}

// Round one can't close while a question has no estimate, so there's always an opinion.
fn finding(question: Question, take given: List<Opinion>) -> Finding {
  claim result.id == question.id
    and result.number == question.number
    and result.wording == question.wording
  claim result.opinions == given and result.has_right_figures()

  counts = given.map(it => it.count)
  middle = scoring.middle(counts)
  Finding {
    id: question.id,
    number: question.number,
    wording: question.wording,
    lowest: counts.min() else panic("a question has an estimate"),
    highest: counts.max() else panic("a question has an estimate"),
    first_middle: scoring.middle(given.map(it => it.first.count)),
    middle,
    expected: Weighted { points: question.wording.points, middle }.expected(),
    disagreement: scoring.disagreement(counts),
    opinions: given,
  }
}

fn judge_record(db: State, viewer: Viewer, listed: [Question], judge_id: Str) -> JudgeRecord? {
  require viewer.paper.stage.is_past_round_one()
  claim if result is some(record) { record.is_true_for(db, viewer, listed) }

  var alone = List<Estimated>(), revised = 0
  for done, question in listed {
    invariant alone.size == estimated_by(db, viewer, judge_id, listed[..done])
    invariant revised == revised_by(db, viewer, judge_id, listed[..done])
    invariant alone.sum(it => it.points * it.count)
      == own_total(db, viewer, judge_id, listed[..done])

    given = opinion(db, viewer, question.id, judge_id) else continue
    alone.push(Estimated { points: question.wording.points, count: given.count })
    if given.revised is not none { revised += 1 }
  }

  JudgeRecord {
    id: try access.judges_id(viewer, judge_id),
    estimated: alone.size,
    revised,
    own_mark: if alone.size == listed.size { scoring.own_mark(alone) } else { none },
  }
}

// Unlike the chair's record of them, this counts a revision while round two is still open. It's
// none unless the reader estimated every question, so a chair has none.
fn readers_own_mark(db: State, viewer: Viewer, findings: [Finding]) -> Int? {
  claim is_own_mark(result, db, viewer, findings)

  var alone = List<Estimated>()
  for done, finding in findings {
    invariant every it in findings[..done] {
      db.estimates.has((viewer.paper_id, it.id, viewer.user_id))
    }

    invariant alone.sum(it => it.points * it.count) == revised_total(db, viewer, findings[..done])

    first = try access.first_estimate(db, viewer, finding.id, viewer.user_id)
    count = scoring.standing(first.count, access.own_revision(db, viewer, finding.id)?.count)
    alone.push(Estimated { points: finding.wording.points, count })
  }

  scoring.own_mark(alone)
}

fn add_up(take findings: List<Finding>, take judges: List<JudgeRecord>) -> Report {
  spec exact = (old findings).sum(it => it.wording.points * it.middle.units)
  spec first_exact = (old findings).sum(it => it.wording.points * it.first_middle.units)
  claim result.findings == findings and result.judges == judges
  claim are_most_disputed(result.most_disputed, findings)
  claim result.exact_total.units == exact and result.pass_mark == (exact + 999) / 1_000
  claim result.first_pass_mark == (first_exact + 999) / 1_000
  claim result.total_points == findings.sum(it => it.wording.points)
  claim 0 <= result.pass_mark <= result.total_points

  latest = findings.map(it => Weighted { points: it.wording.points, middle: it.middle })
  first = findings.map(it => Weighted { points: it.wording.points, middle: it.first_middle })
  Report {
    most_disputed: most_disputed(findings),
    total_points: findings.sum(it => it.wording.points),
    exact_total: scoring.exact_total(latest),
    pass_mark: scoring.pass_mark(latest),
    first_pass_mark: scoring.pass_mark(first),
    findings,
    judges,
  }
}

const disputed_count = 3

// Of two questions with the same disagreement, the one that's worth more matters more.
fn most_disputed(findings: [Finding]) -> List<Finding> {
  claim are_most_disputed(result, findings)

  var disputed = findings.filter(it => it.lowest < it.highest)
  disputed.sort_by(it => (-it.disagreement.units, -it.wording.points, it.number))
  disputed.truncate(disputed_count)
  disputed
}
