// The chair moves a paper through its stages. Each step is a mutation of its own, so pressing a
// button on a screen that's behind can't close the next round as well.
import calls { Seen }
import server/backend { Tx, User }
import ./access { Viewer }
import ./questions { Question }
import ./rows { Paper, Stage }
import ./state { State }

// This fixes the questions for good, so it's refused if they aren't the ones that the chair saw.
export mutation open_first(
  user: User,
  edit db: State,
  edit tx: Tx,
  paper_id: Text,
  seen: Seen<List<Question>>,
) {
  chair = access.chair(db, user, paper_id, [:draft])
  listed = questions.in_order(db, chair)
  seen.check_unchanged(listed)
  if listed.is_empty() { fail calls.invalid("Add a question first.") }
  if db.seats.count_under(paper_id) == 0 { fail calls.invalid("Put a judge on the panel first.") }
  advance(edit db, chair, :first_round, tx.now)
}

// `accepted_gaps` is how many missing estimates the chair was warned of.
export mutation close_first(
  user: User,
  edit db: State,
  edit tx: Tx,
  paper_id: Text,
  accepted_gaps: Int,
) {
  chair = access.chair(db, user, paper_id, [:first_round])
  if not state.is_fully_estimated(db.questions, db.estimates, paper_id) {
    fail calls.invalid("Round one can't close until every question has at least one estimate.")
  }

  wanted = db.questions.count_under(paper_id) * db.seats.count_under(paper_id)
  if wanted - db.estimates.count_under(paper_id) > accepted_gaps {
    fail calls.invalid(
      "More estimates are missing than you were shown, so the round is still open."
    )
  }

  advance(edit db, chair, :second_round, tx.now)
}

export mutation close_second(user: User, edit db: State, edit tx: Tx, paper_id: Text) {
  chair = access.chair(db, user, paper_id, [:second_round])
  advance(edit db, chair, :finished, tx.now)
}

// This is only allowed in round one, so a chair can't throw out estimates that they've seen.
export mutation withdraw(user: User, edit db: State, edit tx: Tx, paper_id: Text) {
  chair = access.chair(db, user, paper_id, [:first_round])
  advance(edit db, chair, :withdrawn, tx.now)
}

fn advance(edit db: State, chair: Viewer, stage: Stage, now: Moment) {
  db.papers.put(chair.paper_id, Paper { ..chair.paper, stage, since: now })
}
