// The rules that every change has to follow. None of them needs to look inside a private row.
part of state

pub State is saved_state.Stored {
  keeps_members = true
  keeps_jobs = true
  staff_role = Role.chair.rank()  // The lowest rank for an export that takes `Staff`.

  // This runs after every change, and if a rule is broken, nothing is saved. Each rule is a
  // function below, whose `proved require` shows that no mutation can break it, even one that's
  // added later.
  fn rules(before: State, after: State, edit tx: saved_state.Tx) {
    // A new table won't compile until it's listed here, so that it isn't left without a rule.
    State {
      names: _,
      papers: _,
      questions: _,
      seats: _,
      estimates: _,
      revisions: _,
      score_lists: _,
      past_chairs: _,
    } = after

    only_chair_changes_paper(before, after, edit tx)
    paper_only_moves_forward(before, after, edit tx)
    details_are_fixed_once_open(before, after, edit tx)
    only_chair_changes_questions(before, after, edit tx)
    round_one_opens_ready(before, after, edit tx)

    paper_is_handed_over_as_it_is(before, after, edit tx)
    past_chair_is_remembered(before, after, edit tx)
    past_chair_really_was_one(before, after, edit tx)

    only_chair_chooses_panel(before, after, edit tx)
    nobody_seats_themselves(before, after, edit tx)
    past_chair_never_joins_panel(before, after, edit tx)
    judge_who_has_begun_stays(before, after, edit tx)
    only_judge_says_they_are_done(before, after, edit tx)

    only_judge_estimates(before, after, edit tx)
    only_judge_revises_once(before, after, edit tx)
    round_one_closes_fully_estimated(before, after, edit tx)

    only_chair_enters_scores(before, after, edit tx)
    withdrawing_deletes_scores(before, after, edit tx)

    only_chair_names_others(before, after, edit tx)

    // One `proved require` has to stand here, for the rest to be passed on to each mutation.
    kept = tx.keeps_rule(
      "a private row has the owner that its key names",
      has_right_owners(before, after),
    )
    proved require kept
  }
}

// ## Papers

fn only_chair_changes_paper(before: State, after: State, edit tx: saved_state.Tx) {
  holds = after.papers.all_old_rows(before.papers, paper => paper.chair_id == tx.user_id)
    and after.papers.all_changes(before.papers, (_, old_paper, new_paper) => {
      old_paper is not none or new_paper?.chair_id == tx.user_id
    })

  kept = tx.keeps_rule("only its chair changes a paper", holds)
  proved require kept
}

fn paper_only_moves_forward(before: State, after: State, edit tx: saved_state.Tx) {
  holds = after.papers.all_changes(before.papers, (_, old_paper, new_paper) => {
    old_paper?.stage == new_paper?.stage or is_step(old_paper?.stage, new_paper?.stage)
  })

  kept = tx.keeps_rule("a paper only moves forward", holds)
  proved require kept
}

// A paper has no stage before it's created, or after it's deleted.
table is_step(from: Stage?, to: Stage?) -> Bool {
  none                | some(:draft)        => true
  some(:draft)        | none                => true
  some(:draft)        | some(:first_round)  => true
  some(:first_round)  | some(:second_round) => true
  some(:first_round)  | some(:withdrawn)    => true
  some(:second_round) | some(:finished)     => true
  _                   | _                   => false
}

fn details_are_fixed_once_open(before: State, after: State, edit tx: saved_state.Tx) {
  holds = after.papers.all_changes(before.papers, (_, old_paper, new_paper) => {
    was = old_paper else return true
    was.stage == :draft or new_paper?.details == was.details
  })

  kept = tx.keeps_rule("a paper's details are fixed once round one opens", holds)
  proved require kept
}

fn only_chair_changes_questions(before: State, after: State, edit tx: saved_state.Tx) {
  holds = after.questions.all_changes(before.questions, ((paper_id, _), _, _) => {
    paper = paper_at_start(before, after, paper_id) else return false
    paper.chair_id == tx.user_id and paper.stage == :draft
  })

  kept = tx.keeps_rule("only the chair changes questions, in a draft", holds)
  proved require kept
}

// A paper as the change found it, or else as the change created it.
fn paper_at_start(before: State, after: State, id: Str) -> Paper? {
  if before.papers.has(id) { before.papers.get(id) } else { after.papers.get(id) }
}

fn round_one_opens_ready(before: State, after: State, edit tx: saved_state.Tx) {
  holds = after.papers.all_changes(before.papers, (id, old_paper, new_paper) => {
    is_opening = old_paper?.stage == :draft and new_paper?.stage == :first_round
    not is_opening or (after.questions.count_under(id) > 0 and after.seats.count_under(id) > 0)
  })

  kept = tx.keeps_rule("round one opens with a question and a judge", holds)
  proved require kept
}

// ## Handing over

fn paper_is_handed_over_as_it_is(before: State, after: State, edit tx: saved_state.Tx) {
  holds = after.papers.all_changes(before.papers, (id, old_paper, new_paper) => {
    (some(was), some(paper)) = (old_paper, new_paper) else return true
    paper.chair_id == was.chair_id
      or (paper == Paper { ..was, chair_id: paper.chair_id }
        and not after.seats.has((id, paper.chair_id)))
  })

  kept = tx.keeps_rule("a paper is handed over as it is, never to its judge", holds)
  proved require kept
}

fn past_chair_is_remembered(before: State, after: State, edit tx: saved_state.Tx) {
  holds = after.papers.all_changes(before.papers, (id, old_paper, new_paper) => {
    was = old_paper else return true
    was.stage == :draft
      or new_paper?.chair_id == was.chair_id
      or after.past_chairs.has((id, was.chair_id))
  })

  kept = tx.keeps_rule("whoever hands over an opened paper is remembered", holds)
  proved require kept
}

fn past_chair_really_was_one(before: State, after: State, edit tx: saved_state.Tx) {
  holds = after.past_chairs.all_changes(before.past_chairs, ((id, person_id), _, row) => {
    was = before.papers.get(id) else return false
    row is not none and was.chair_id == person_id and was.stage != :draft
  })

  kept = tx.keeps_rule("a past chair really was one, and stays one", holds)
  proved require kept
}

// ## Panels

fn only_chair_chooses_panel(before: State, after: State, edit tx: saved_state.Tx) {
  holds = after.seats.all_changes(before.seats, ((paper_id, _), old_seat, new_seat) => {
    is_staying = old_seat is not none and new_seat is not none
    if is_staying { return true }
    paper = paper_at_start(before, after, paper_id) else return false
    paper.chair_id == tx.user_id and paper.stage is :draft | :first_round
  })

  kept = tx.keeps_rule("only the chair chooses the panel, until round one closes", holds)
  proved require kept
}

fn nobody_seats_themselves(before: State, after: State, edit tx: saved_state.Tx) {
  holds = after.seats.all_changes(before.seats, ((_, judge_id), old_seat, _) => {
    is_joining = old_seat is none
    not is_joining or judge_id != tx.user_id
  })

  kept = tx.keeps_rule("nobody puts themselves on a panel", holds)
  proved require kept
}

fn past_chair_never_joins_panel(before: State, after: State, edit tx: saved_state.Tx) {
  holds = after.seats.all_changes(before.seats, ((paper_id, judge_id), old_seat, new_seat) => {
    is_joining = old_seat is none and new_seat is not none
    not is_joining or not after.past_chairs.has((paper_id, judge_id))
  })

  kept = tx.keeps_rule("a past chair never joins the panel", holds)
  proved require kept
}

fn judge_who_has_begun_stays(before: State, after: State, edit tx: saved_state.Tx) {
  holds = after.seats.all_changes(before.seats, ((paper_id, judge_id), old_seat, new_seat) => {
    // A deleted draft takes its panel with it. It has no estimates, but a proof starts from any
    // rows at all, and so can't tell that.
    if not after.papers.has(paper_id) { return true }

    is_leaving = old_seat is not none and new_seat is none
    not is_leaving or before.estimates.count_by(it => it.seat, (paper_id, judge_id)) == 0
  })

  kept = tx.keeps_rule("a judge who has an estimate stays on the panel", holds)
  proved require kept
}

fn only_judge_says_they_are_done(before: State, after: State, edit tx: saved_state.Tx) {
  holds = after.seats.all_changes(before.seats, ((_, judge_id), old_seat, new_seat) => {
    is_staying = old_seat is not none and new_seat is not none
    not is_staying or judge_id == tx.user_id
  })

  kept = tx.keeps_rule("nobody says for a judge that they're done", holds)
  proved require kept
}

// ## Estimates

fn only_judge_estimates(before: State, after: State, edit tx: saved_state.Tx) {
  holds = after.estimates.all_changes(before.estimates, (key, _, _) => {
    before.may_judge(tx.user_id, key, :first_round)
  })

  kept = tx.keeps_rule("only its judge gives an estimate, in round one", holds)
  proved require kept
}

fn only_judge_revises_once(before: State, after: State, edit tx: saved_state.Tx) {
  holds = after.revisions.all_changes(before.revisions, (key, earlier, _) => {
    before.may_judge(tx.user_id, key, :second_round)
      and after.estimates.has(key)
      and earlier is none
  })

  kept = tx.keeps_rule("only its judge revises one, once, in round two", holds)
  proved require kept
}

fn State.may_judge(self, user_id: Str, key: EstimateKey, round: Stage) -> Bool {
  (paper_id, question_id, judge_id) = key
  judge_id == user_id
    and @seats.has((paper_id, judge_id))
    and @questions.has((paper_id, question_id))
    and @papers.get(paper_id)?.stage == round
}

fn round_one_closes_fully_estimated(before: State, after: State, edit tx: saved_state.Tx) {
  holds = after.papers.all_changes(before.papers, (id, old_paper, new_paper) => {
    is_closing = old_paper?.stage == :first_round and new_paper?.stage == :second_round
    not is_closing or is_fully_estimated(after.questions, after.estimates, id)
  })

  kept = tx.keeps_rule("round one leaves no question without an estimate", holds)
  proved require kept
}

// Whether each of a paper's questions has at least one first estimate.
pub fn is_fully_estimated(questions: Questions, estimates: Estimates, paper_id: Str) -> Bool {
  // The rule and its mutation both call this, so only this claim would notice a mistake in it.
  claim if result {
    every id: Text {
      if questions.has((paper_id, id)) { estimates.count_under((paper_id, id)) > 0 }
    }
  }

  questions.keys_in(:under(paper_id)).all(key => estimates.count_under(key) > 0)
}

// ## Scores

fn only_chair_enters_scores(before: State, after: State, edit tx: saved_state.Tx) {
  holds = after.score_lists.all_changes(before.score_lists, (paper_id, _, new_list) => {
    paper = after.papers.get(paper_id) else return false
    paper.chair_id == tx.user_id and (new_list is none or paper.stage is not :draft | :withdrawn)
  })

  kept = tx.keeps_rule("only the chair enters scores, once a paper opens", holds)
  proved require kept
}

fn withdrawing_deletes_scores(before: State, after: State, edit tx: saved_state.Tx) {
  holds = after.papers.all_changes(before.papers, (id, old_paper, new_paper) => {
    is_withdrawing = old_paper?.stage != :withdrawn and new_paper?.stage == :withdrawn
    not is_withdrawing or not after.score_lists.has(id)
  })

  kept = tx.keeps_rule("withdrawing a paper deletes its scores", holds)
  proved require kept
}

// ## Names and owners

// This is the one rule that's only checked, and isn't proved.
fn only_chair_names_others(before: State, after: State, edit tx: saved_state.Tx) {
  is_own_name = after.names.all_changes(before.names, (member_id, _, _) => member_id == tx.user_id)
  holds = is_own_name or tx.role >= Role.chair.rank()
  tx.guard_rule("only a chair can set someone else's name", holds)
}

// access.stet goes by a row's key, so it couldn't open one that had another owner. This
// is `inline` so that a proof can follow it through a mutation's loop.
inline fn has_right_owners(before: State, after: State) -> Bool {
  State { questions, estimates, revisions, score_lists, .. } = after
  questions.all_changes(before.questions, (key, _, row) => is_owned_by(row, key.0))
    and estimates.all_changes(before.estimates, (key, _, row) => is_owned_by(row, key.2))
    and revisions.all_changes(before.revisions, (key, _, row) => is_owned_by(row, key.2))
    and score_lists.all_changes(before.score_lists, (id, _, row) => is_owned_by(row, id))
}

// A row that has been removed passes.
fn is_owned_by<T>(row: Private<T>?, owner: Str) -> Bool { row is none or row?.owner == owner }
