// What it means for a report to be right. Only claims use this.
part of report

// It has each of the paper's questions once, and its totals are those of the saved rows.
pub spec fn Report.is_true_for(self, db: State, viewer: Viewer) -> Bool {
  (paper_id, stage) = (viewer.paper_id, viewer.paper.stage)
  listed = @findings.map(it => it.question())
  is_permutation(@findings.map(it => it.id), facts.question_ids(db, paper_id))
    and (every i, it in @findings {
      it.number == i + 1
        and it.wording == facts.inside(db.questions.row((paper_id, it.id)))?.wording
        and it.is_true_for(db, viewer)
    })
    and (every judge in @judges { judge.is_true_for(db, viewer, listed) })
    and are_most_disputed(@most_disputed, @findings)
    and @total_points == facts.total_points(db, paper_id)
    and @exact_total.units == facts.exact_total(db, paper_id, stage)
    and @pass_mark == facts.pass_mark(db, paper_id, stage)
    and @first_pass_mark == facts.pass_mark(db, paper_id, :second_round)
    and 0 <= @pass_mark <= @total_points
}

// It has each judge's opinion once, and the figures that those come to.
spec fn Finding.is_true_for(self, db: State, viewer: Viewer) -> Bool {
  is_permutation(@opinions, saved_opinions(db, viewer, @id))
    and @middle.units == facts.median(facts.counts(db, viewer.paper_id, @id, viewer.paper.stage))
    and @first_middle.units == facts.median(facts.counts(db, viewer.paper_id, @id, :second_round))
    and @has_right_figures()
}

// One for each judge who estimated this question.
spec fn saved_opinions(db: State, viewer: Viewer, question_id: Str) -> [Opinion] {
  db.estimates.keys_in(:under((viewer.paper_id, question_id)))
    .map(key => saved_opinion(db, viewer, key))
}

spec fn saved_opinion(db: State, viewer: Viewer, key: EstimateKey) -> Opinion {
  Opinion {
    judge_id: if viewer.user_id == viewer.paper.chair_id { key.2 } else { none },
    is_mine: key.2 == viewer.user_id,
    first: shown_as(facts.inside(db.estimates.row(key)))
      else ShownEstimate { count: 0, reason: "" },
    revised: if viewer.paper.stage is :finished {
      shown_as(facts.inside(db.revisions.row(key)))
    } else {
      none
    },
    count: facts.standing(db, key, viewer.paper.stage),
  }
}

spec fn shown_as(saved: Estimate?) -> ShownEstimate? {
  saved.map(it => ShownEstimate { count: it.count, reason: it.reason })
}

spec fn Finding.has_right_figures(self) -> Bool {
  counts = @opinions.map(it => it.count)
  counts.has(@lowest)
    and counts.has(@highest)
    and (every count in counts { @lowest <= count <= @highest })
    and @middle.units == facts.median(counts)
    and @first_middle.units == facts.median(@opinions.map(it => it.first.count))
    and @expected.units == @wording.points * @middle.units
    and facts.is_disagreement(@disagreement.units, counts)
}

spec fn Finding.question(self) -> Question {
  Question { id: @id, number: @number, wording: @wording }
}

spec fn JudgeRecord.is_true_for(self, db: State, viewer: Viewer, listed: [Question]) -> Bool {
  @estimated == estimated_by(db, viewer, @id, listed)
    and @revised == revised_by(db, viewer, @id, listed)
    and if @own_mark is some(mark) {
      @estimated == listed.size and mark == (own_total(db, viewer, @id, listed) + 99) / 100
    } else {
      @estimated < listed.size
    }
}

spec fn estimated_by(db: State, viewer: Viewer, judge_id: Str, listed: [Question]) -> Int {
  listed.count(it => db.estimates.has((viewer.paper_id, it.id, judge_id)))
}

spec fn revised_by(db: State, viewer: Viewer, judge_id: Str, listed: [Question]) -> Int {
  listed.count(it => facts.is_revised(db, (viewer.paper_id, it.id, judge_id), viewer.paper.stage))
}

// In hundredths of a point.
spec fn own_total(db: State, viewer: Viewer, judge_id: Str, listed: [Question]) -> Int {
  listed.sum(
    it => it.wording.points
      * facts.standing(db, (viewer.paper_id, it.id, judge_id), viewer.paper.stage)
  )
}

pub spec fn is_own_mark(shown: Int?, db: State, viewer: Viewer, findings: [Finding]) -> Bool {
  has_all = every it in findings { db.estimates.has((viewer.paper_id, it.id, viewer.user_id)) }
  mark = shown else return not has_all
  has_all and mark == (revised_total(db, viewer, findings) + 99) / 100
}

// In hundredths of a point. The reader's revisions count as they will once the paper is finished.
spec fn revised_total(db: State, viewer: Viewer, findings: [Finding]) -> Int {
  findings.sum(
    it => it.wording.points
      * facts.standing(db, (viewer.paper_id, it.id, viewer.user_id), :finished)
  )
}

// A paper has these figures just when it has scores, and they're those of the saved list.
pub spec fn is_impact(shown: Impact?, db: State, paper_id: Str, marks: Marks) -> Bool {
  figures = shown else return not db.score_lists.has(paper_id)
  figures.is_true_for(facts.scores(db, paper_id), marks)
    and figures.absent == facts.absent(db, paper_id)
    and figures.entered == facts.entered(db, paper_id)
}

// Up to three questions whose estimates differ are named, in order, and none that's left out
// outranks one of them.
spec fn are_most_disputed(named: [Finding], findings: [Finding]) -> Bool {
  named.size == min(3, findings.count(it => it.lowest < it.highest))
    and (every it in named {
      it.lowest < it.highest and findings.has(it) and named.count_of(it) <= findings.count_of(it)
    })
    and named.sorted(outranks)
    and every other in findings {
      if other.lowest < other.highest and named.count_of(other) == 0 {
        every it in named { not outranks(other, it) }
      }
    }
}

spec fn outranks(a: Finding, b: Finding) -> Bool {
  if a.disagreement != b.disagreement { return a.disagreement > b.disagreement }
  if a.wording.points != b.wording.points { return a.wording.points > b.wording.points }
  a.number < b.number
}

// ## Who said what

spec fn Report.is_anonymous(self) -> Bool {
  @judges.is_empty()
    and (every it in @findings { are_anonymous(it.opinions) })
    and every it in @most_disputed { are_anonymous(it.opinions) }
}

pub spec fn are_anonymous(given: [Opinion]) -> Bool {
  given.all(it => it.judge_id is none) and given.sorted((a, b) => a.sort_key() < b.sort_key())
}

// The same opinions reach a judge in the same order, whoever gave them. This fails if Opinion has a
// field that its sort key leaves out.
pub proof fn order_tells_nothing(one: [Opinion], other: [Opinion]) {
  require are_anonymous(one) and are_anonymous(other) and is_permutation(one, other)
  claim one == other
}

// ## Lemmas

proof fn order_is_ignored(a: [Count], b: [Count]) {
  require is_permutation(a, b)
  claim facts.median(a) == facts.median(b)

  prove a.sorted() == b.sorted()
}

proof fn medians_agree(given: [Opinion], db: State, viewer: Viewer, question_id: Str) {
  spec saved = saved_opinions(db, viewer, question_id)
  spec standing = facts.counts(db, viewer.paper_id, question_id, viewer.paper.stage)
  spec first = facts.counts(db, viewer.paper_id, question_id, :second_round)

  require is_permutation(given, saved)

  claim facts.median(given.map(it => it.count)) == facts.median(standing)
  claim facts.median(given.map(it => it.first.count)) == facts.median(first)

  // The saved opinions have just these counts, so only their order is left to deal with.
  prove saved.map(it => it.count) == standing
  prove saved.map(it => it.first.count) == first
  order_is_ignored(given.map(it => it.count), standing)
  order_is_ignored(given.map(it => it.first.count), first)
}

proof fn totals_agree(findings: [Finding], db: State, paper_id: Str, stage: Stage) {
  require is_permutation(findings.map(it => it.id), facts.question_ids(db, paper_id))
  require every it in findings {
    it.wording.points == facts.points(db, paper_id, it.id)
      and it.middle.units == facts.median(facts.counts(db, paper_id, it.id, stage))
      and it.first_middle.units == facts.median(facts.counts(db, paper_id, it.id, :second_round))
  }

  claim findings.sum(it => it.wording.points) == facts.total_points(db, paper_id)
  claim findings.sum(it => it.wording.points * it.middle.units)
    == facts.exact_total(db, paper_id, stage)
  claim findings.sum(it => it.wording.points * it.first_middle.units)
    == facts.exact_total(db, paper_id, :second_round)

  ids = facts.question_ids(db, paper_id)
  sum_by_id(findings, ids, it => it.wording.points, id => facts.points(db, paper_id, id))
  sum_by_id(
    findings,
    ids,
    it => it.wording.points * it.middle.units,
    id => facts.contribution(db, paper_id, id, stage),
  )
  sum_by_id(
    findings,
    ids,
    it => it.wording.points * it.first_middle.units,
    id => facts.contribution(db, paper_id, id, :second_round),
  )
}

proof fn sum_by_id(
  findings: [Finding],
  ids: [Text],
  shown: fn(Finding) -> Int,
  saved: fn(Text) -> Int,
) {
  require is_permutation(findings.map(it => it.id), ids)
  require every it in findings { shown(it) == saved(it.id) }
  claim findings.sum(shown) == ids.sum(saved)

  permutation_sum(findings.map(it => it.id), ids, saved)
}
