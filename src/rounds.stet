// The chair moves a paper through its stages. Each step is a mutation of its own, so pressing a
// button on a screen that's behind can't close the next round as well.
import calls { Seen }
import server/backend { Tx, User }
import ./access { Viewer }
import ./facts
import ./questions { Question }
import ./rows { Paper, Stage }
import ./state { State }

// This fixes the questions for good, so it's refused if they aren't the ones that the chair saw.
export mutation open_first(
  user: User,
  edit db: State,
  edit tx: Tx,
  paper_id: Text,
  seen: Seen<List<Question>>,
) {
  chair = access.chair(db, user, paper_id, [:draft])
  listed = questions.in_order(db, chair)
  seen.check_unchanged(listed)
  if listed.is_empty() { fail calls.invalid("Add a question first.") }
  if db.seats.count_under(paper_id) == 0 { fail calls.invalid("Put a judge on the panel first.") }
  advance(edit db, chair, :first_round, tx.now)
}

// `accepted_gaps` is how many estimates each judge lacked when the chair was warned, by their id.
export mutation close_first(
  user: User,
  edit db: State,
  edit tx: Tx,
  paper_id: Text,
  accepted_gaps: Map<Text, Int>,
) {
  claim if succeeds {
    every judge_id: Text {
      if (old db).seats.has((paper_id, judge_id)) {
        facts.gaps(old db, paper_id, judge_id) <= (accepted_gaps.get(judge_id) else 0)
      }
    }
  }

  // Nobody is left out unless the chair was warned of them.
  claim if succeeds {
    every judge_id: Text {
      if db.seats.has((paper_id, judge_id)) and not accepted_gaps.has(judge_id) {
        every id: Text {
          if db.questions.has((paper_id, id)) { db.estimates.has((paper_id, id, judge_id)) }
        }
      }
    }
  }

  chair = access.chair(db, user, paper_id, [:first_round])
  if not state.is_fully_estimated(db.questions, db.estimates, paper_id) {
    fail calls.invalid("Round one can't close until every question has at least one estimate.")
  }

  question_keys = db.questions.keys_in(:under(paper_id))
  is_as_warned = db.seats.keys_in(:under(paper_id)).all(((_, judge_id)) => {
    gaps = question_keys.count(key => not db.estimates.has((paper_id, key.1, judge_id)))
    gaps <= (accepted_gaps.get(judge_id) else 0)
  })

  if not is_as_warned {
    fail calls.invalid(
      "A judge is missing more estimates than when you were warned, so the round is still open."
    )
  }

  advance(edit db, chair, :second_round, tx.now)
}

export mutation close_second(user: User, edit db: State, edit tx: Tx, paper_id: Text) {
  chair = access.chair(db, user, paper_id, [:second_round])
  advance(edit db, chair, :finished, tx.now)
}

// This is only allowed in round one, so a chair can't throw out estimates that they've seen.
export mutation withdraw(user: User, edit db: State, edit tx: Tx, paper_id: Text) {
  chair = access.chair(db, user, paper_id, [:first_round])
  db.score_lists.remove(paper_id)
  advance(edit db, chair, :withdrawn, tx.now)
}

fn advance(edit db: State, chair: Viewer, stage: Stage, now: Moment) {
  db.papers.put(chair.paper_id, Paper { ..chair.paper, stage, since: now })
}
