// The rules that every change has to follow. None of them needs to look inside a private row.
part of state

pub State is saved_state.Stored {
  keeps_members = true
  keeps_jobs = true
  staff_role = Role.chair.rank()  // The lowest rank for an export that takes `Staff`.

  // This runs after every change, and if a rule is broken, nothing is saved. Each `proved require`
  // shows that no mutation can break its rule, even one that's added later.
  fn rules(before: State, after: State, edit tx: saved_state.Tx) {
    State { names, papers, questions, seats, estimates, revisions, score_lists, past_chairs } =
      after

    only_own_name = names.all_changes(before.names, (member_id, _, _) => member_id == tx.user_id)
    tx.guard_rule(
      "only a chair can set someone else's name",
      only_own_name or tx.role >= Role.chair.rank(),
    )

    only_own_papers = papers.all_old_rows(before.papers, paper => paper.chair_id == tx.user_id)
      and papers.all_changes(before.papers, (_, old_paper, new_paper) => {
        old_paper is not none or new_paper?.chair_id == tx.user_id
      })

    kept_chairs = tx.keeps_rule("only its chair changes a paper", only_own_papers)
    proved require kept_chairs

    is_fair_hand_over = papers.all_changes(before.papers, (id, old_paper, new_paper) => {
      (some(was), some(paper)) = (old_paper, new_paper) else return true
      paper.chair_id == was.chair_id
        or (paper == Paper { ..was, chair_id: paper.chair_id }
          and not seats.has((id, paper.chair_id)))
    })

    kept_hand_overs =
      tx.keeps_rule("a paper is handed over as it is, never to its judge", is_fair_hand_over)
    proved require kept_hand_overs

    is_remembered = papers.all_changes(before.papers, (id, old_paper, new_paper) => {
      was = old_paper else return true
      was.stage == :draft
        or new_paper?.chair_id == was.chair_id
        or past_chairs.has((id, was.chair_id))
    })

    kept_memory = tx.keeps_rule("whoever hands over an opened paper is remembered", is_remembered)
    proved require kept_memory

    only_real_chairs = past_chairs.all_changes(before.past_chairs, ((id, person_id), _, row) => {
      was = before.papers.get(id) else return false
      row is not none and was.chair_id == person_id and was.stage != :draft
    })

    kept_past = tx.keeps_rule("a past chair really was one, and stays one", only_real_chairs)
    proved require kept_past

    no_past_chair = seats.all_changes(before.seats, (key, old_seat, new_seat) => {
      is_joining = old_seat is none and new_seat is not none
      not is_joining or not past_chairs.has(key)
    })

    kept_off = tx.keeps_rule("a past chair never joins the panel", no_past_chair)
    proved require kept_off

    moves_forward = papers.all_changes(before.papers, (_, old_paper, new_paper) => {
      old_paper?.stage == new_paper?.stage or is_step(old_paper?.stage, new_paper?.stage)
    })

    kept_stages = tx.keeps_rule("a paper only moves forward", moves_forward)
    proved require kept_stages

    same_details = papers.all_changes(before.papers, (_, old_paper, new_paper) => {
      was = old_paper else return true
      was.stage == :draft or new_paper?.details == was.details
    })

    kept_details = tx.keeps_rule("a paper's details are fixed once round one opens", same_details)
    proved require kept_details

    opens_ready = papers.all_changes(before.papers, (id, old_paper, new_paper) => {
      is_opening = old_paper?.stage == :draft and new_paper?.stage == :first_round
      not is_opening or (questions.count_under(id) > 0 and seats.count_under(id) > 0)
    })

    kept_ready = tx.keeps_rule("round one opens with a question and a judge", opens_ready)
    proved require kept_ready

    only_in_draft = questions.all_changes(before.questions, ((paper_id, _), _, _) => {
      paper = paper_at_start(before, after, paper_id) else return false
      paper.chair_id == tx.user_id and paper.stage == :draft
    })

    kept_questions = tx.keeps_rule("only the chair changes questions, in a draft", only_in_draft)
    proved require kept_questions

    is_fair_panel = seats.all_changes(before.seats, ((paper_id, judge_id), old_seat, new_seat) => {
      if old_seat is not none and new_seat is not none { return judge_id == tx.user_id }
      has_begun = before.estimates.count_by(it => it.seat, (paper_id, judge_id)) > 0
      paper = paper_at_start(before, after, paper_id) else return false
      paper.chair_id == tx.user_id
        and paper.stage is :draft | :first_round
        and if old_seat is none {
          judge_id != tx.user_id
        } else {
          not (has_begun and papers.has(paper_id))
        }
    })

    kept_panel = tx.keeps_rule("the chair chooses the panel, but drops no estimate", is_fair_panel)
    proved require kept_panel

    own_estimates = estimates.all_changes(before.estimates, (key, _, _) => {
      before.may_judge(tx.user_id, key, :first_round)
    })

    kept_estimates = tx.keeps_rule("only its judge gives an estimate, in round one", own_estimates)
    proved require kept_estimates

    revised_once = revisions.all_changes(before.revisions, (key, earlier, _) => {
      before.may_judge(tx.user_id, key, :second_round) and estimates.has(key) and earlier is none
    })

    kept_revisions = tx.keeps_rule("only its judge revises one, once, in round two", revised_once)
    proved require kept_revisions

    all_estimated = papers.all_changes(before.papers, (id, old_paper, new_paper) => {
      is_closing = old_paper?.stage == :first_round and new_paper?.stage == :second_round
      not is_closing or is_fully_estimated(questions, estimates, id)
    })

    kept_covered = tx.keeps_rule("round one leaves no question without an estimate", all_estimated)
    proved require kept_covered

    chairs_scores = score_lists.all_changes(before.score_lists, (paper_id, _, new_list) => {
      paper = papers.get(paper_id) else return false
      paper.chair_id == tx.user_id and (new_list is none or paper.stage is not :draft | :withdrawn)
    })

    kept_scores = tx.keeps_rule("only the chair enters scores, once a paper opens", chairs_scores)
    proved require kept_scores

    none_left = papers.all_changes(before.papers, (id, old_paper, new_paper) => {
      is_withdrawing = old_paper?.stage != :withdrawn and new_paper?.stage == :withdrawn
      not is_withdrawing or not score_lists.has(id)
    })

    kept_none = tx.keeps_rule("withdrawing a paper deletes its scores", none_left)
    proved require kept_none

    // access.stet goes by a row's key, so it couldn't open one that had another owner.
    right_owners = questions.all_changes(before.questions, (key, _, row) => is_owned_by(row, key.0))
      and estimates.all_changes(before.estimates, (key, _, row) => is_owned_by(row, key.2))
      and revisions.all_changes(before.revisions, (key, _, row) => is_owned_by(row, key.2))
      and score_lists.all_changes(before.score_lists, (id, _, row) => is_owned_by(row, id))
    kept_owners = tx.keeps_rule("a private row has the owner that its key names", right_owners)
    proved require kept_owners
  }
}

// A paper has no stage before it's created, or after it's deleted.
table is_step(from: Stage?, to: Stage?) -> Bool {
  none                | some(:draft)        => true
  some(:draft)        | none                => true
  some(:draft)        | some(:first_round)  => true
  some(:first_round)  | some(:second_round) => true
  some(:first_round)  | some(:withdrawn)    => true
  some(:second_round) | some(:finished)     => true
  _                   | _                   => false
}

// A paper as the change found it, or else as the change created it.
fn paper_at_start(before: State, after: State, id: Str) -> Paper? {
  if before.papers.has(id) { before.papers.get(id) } else { after.papers.get(id) }
}

// A row that has been removed passes.
fn is_owned_by<T>(row: Private<T>?, owner: Str) -> Bool { row is none or row?.owner == owner }

fn State.may_judge(self, user_id: Str, key: EstimateKey, round: Stage) -> Bool {
  (paper_id, question_id, judge_id) = key
  judge_id == user_id
    and @seats.has((paper_id, judge_id))
    and @questions.has((paper_id, question_id))
    and @papers.get(paper_id)?.stage == round
}

// Whether each of a paper's questions has at least one first estimate.
pub fn is_fully_estimated(questions: Questions, estimates: Estimates, paper_id: Str) -> Bool {
  // The rule and its mutation both call this, so only this claim would notice a mistake in it.
  claim if result {
    every id: Text {
      if questions.has((paper_id, id)) { estimates.count_under((paper_id, id)) > 0 }
    }
  }

  questions.keys_in(:under(paper_id)).all(key => estimates.count_under(key) > 0)
}
