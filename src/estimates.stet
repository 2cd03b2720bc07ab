// A judge's own estimates. Nothing here depends on anyone else's, so no reply or refusal can give
// them away.
import calls { Edit }
import server/backend { User }
import server/private_rows { Private }
import ./access
import ./facts
import ./questions
import ./rows { Count, Estimate, Reason, Seat, Wording }
import ./state { EstimateKey, State }

// An estimate as the page has it. Stet won't send a saved row itself, so that a field that's added
// to `Estimate` later, such as when it was given, can't reach the other judges by accident.
pub data ShownEstimate { count: Count, reason: Reason }

pub fn ShownEstimate.new(saved: Estimate) -> ShownEstimate {
  ShownEstimate { count: saved.count, reason: saved.reason }
}

// A question, and what the user has said about it.
pub data Entry {
  key question_id: Text,
  number: Int,
  wording: Wording,
  first: ShownEstimate?,
  revised: ShownEstimate?,
}

export query mine(user: User, db: State, paper_id: Text) -> List<Entry> {
  viewer = access.viewer(db, user, paper_id)
  questions.in_order(db, viewer).map(question => Entry {
    question_id: question.id,
    number: question.number,
    wording: question.wording,
    first: access.first_estimate(db, viewer, question.id, user.id).map(it => ShownEstimate(it)),
    revised: access.own_revision(db, viewer, question.id).map(it => ShownEstimate(it)),
  })
}

// Gives or corrects a first estimate. With no count, it clears the estimate and its reason.
export mutation set(user: User, edit db: State, question_id: Text, paper_id: Text, count: Count?) {
  claim if succeeds {
    facts.inside(db.estimates.row((paper_id, question_id, user.id)))?.count == count
  }

  claim db.estimates.differs_only_at(old db.estimates, (paper_id, question_id, user.id))

  judge = access.judge(db, user, paper_id, :first_round)
  key = access.own_key(db, judge, question_id)
  if count is some(given) {
    reason = access.first_estimate(db, judge, question_id, user.id)?.reason else ""
    db.estimates.put(key, Private(user.id, Estimate { count: given, reason }))
  } else {
    db.estimates.remove(key)
  }
}

export mutation explain(
  user: User,
  edit db: State,
  question_id: Text,
  paper_id: Text,
  change: Edit<Reason>,
) -> Reason {
  // Giving a reason changes no count.
  claim every place: EstimateKey {
    facts.inside(db.estimates.row(place))?.count
      == facts.inside((old db).estimates.row(place))?.count
  }

  judge = access.judge(db, user, paper_id, :first_round)
  key = access.own_key(db, judge, question_id)
  saved = access.first_estimate(db, judge, question_id, user.id)
    else fail calls.invalid("Give an estimate before its reason.")
  reason = change.over(saved.reason)
  db.estimates.put(key, Private(user.id, Estimate { ..saved, reason }))
  reason
}

export mutation revise(
  user: User,
  edit db: State,
  question_id: Text,
  paper_id: Text,
  count: Count,
  reason: Reason,
) {
  claim if succeeds {
    facts.inside(db.revisions.row((paper_id, question_id, user.id))) == Estimate { count, reason }
      and facts.inside(db.estimates.row((paper_id, question_id, user.id)))?.count != count
  }

  claim db.revisions.differs_only_at(old db.revisions, (paper_id, question_id, user.id))

  judge = access.judge(db, user, paper_id, :second_round)
  key = access.own_key(db, judge, question_id)
  first = access.first_estimate(db, judge, question_id, user.id)
    else fail calls.invalid("You gave no estimate in round one, so there's none to revise.")
  if db.revisions.has(key) {
    fail calls.invalid("You've already revised this estimate, and can only do so once.")
  }

  if count == first.count {
    fail calls.invalid("That's your first estimate, which stands as it is.", field: "count")
  }

  db.revisions.insert(key, Private(user.id, Estimate { count, reason }))
}

// Tells the chair whether to wait for this judge. It doesn't stop them from revising.
export mutation set_done(user: User, edit db: State, paper_id: Text, is_done: Bool) {
  _ = access.judge(db, user, paper_id, :second_round)
  db.seats.put((paper_id, user.id), Seat { is_done })
}
