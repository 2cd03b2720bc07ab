// The judges of a paper, as its chair sees them.
import calls
import server/backend { Tx, User }
import ./access
import ./account
import ./rows { Seat }
import ./state { State }

// `estimated` is how many questions they've given a first estimate for.
pub data Judge { key id: Text, name: Text, estimated: Int, is_done: Bool }

// This is empty for anyone but the chair.
export query list(user: User, db: State, paper_id: Text) -> List<Judge> {
  judges = access.seats(db, access.viewer(db, user, paper_id)).map(((key, seat)) => Judge {
    id: key.1,
    name: account.name_of(db, key.1),
    estimated: db.estimates.count_by(it => it.seat, key),
    is_done: seat.is_done,
  })

  judges.sorted_by(judge => judge.name[..])
}

// Returns why a chair may not put this person on their panel, or none if they may.
pub fn refusal(tx: Tx, judge_id: Str) -> Text? {
  if judge_id == tx.user_id { return "You can't judge a paper that you chair." }
  if tx.members.get(judge_id)?.disabled != false {
    return "That person's account has been disabled or removed."
  }

  none
}

export mutation add(user: User, edit db: State, edit tx: Tx, paper_id: Text, judge_id: Text) {
  _ = access.chair(db, user, paper_id, [:draft, :first_round])
  if refusal(tx, judge_id) is some(reason) { fail calls.invalid(reason) }
  if not db.seats.has((paper_id, judge_id)) { db.seats.insert((paper_id, judge_id), Seat {}) }
}

export mutation remove(user: User, edit db: State, paper_id: Text, judge_id: Text) {
  _ = access.chair(db, user, paper_id, [:draft, :first_round])
  if db.estimates.count_by(it => it.seat, (paper_id, judge_id)) > 0 {
    fail calls.invalid("That judge has begun to estimate, so they stay on the panel.")
  }

  db.seats.remove((paper_id, judge_id))
}
