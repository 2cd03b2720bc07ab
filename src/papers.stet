// The papers that someone chairs or judges.
import calls { Edit, Seen }
import server/backend { Staff, Tx, User }
import server/private_rows { Private }
import ./access { Viewer }
import ./account
import ./facts
import ./panel
import ./report
import ./roles { Role }
import ./rows { Details, Paper, Seat, Stage }
import ./state { State }

// A paper as one user sees it.
pub data Summary {
  key id: Text,
  details: Details,
  stage: Stage,
  since: Moment,
  chair: Text,
  is_chair: Bool,
  question_count: Int,
  judge_count: Int,
  is_my_turn: Bool,  // Whether the open round is waiting for the user, as a judge.
}

fn summarize(db: State, viewer: Viewer) -> Summary {
  Summary {
    id: viewer.paper_id,
    details: viewer.paper.details,
    stage: viewer.paper.stage,
    since: viewer.paper.since,
    chair: account.name_of(db, viewer.paper.chair_id),
    is_chair: viewer.is_chair(),
    question_count: db.questions.count_under(viewer.paper_id),
    judge_count: db.seats.count_under(viewer.paper_id),
    is_my_turn: is_waiting_for(db, viewer),
  }
}

fn is_waiting_for(db: State, viewer: Viewer) -> Bool {
  key = (viewer.paper_id, viewer.user_id)
  seat = db.seats.get(key) else return false
  match viewer.paper.stage {
    :first_round =>
      db.estimates.count_by(it => it.seat, key) < db.questions.count_under(viewer.paper_id)
    :second_round => not seat.is_done
    else => false
  }
}

pub data Outcome { pass_mark: Int, total_points: Int }
pub data Listing { paper: Summary, outcome: Outcome? }

export query list(user: User, db: State) -> List<Listing> {
  claim if succeeds {
    every listing in result { is_outcome(listing.outcome, db, listing.paper.id) }
  }

  // So it's no slower however many candidates there are.
  claim never uses access.score_list
  claim never uses access.scores

  access.paper_ids(db, user).map(id => {
    viewer = access.viewer(db, user, id)
    Listing { paper: summarize(db, viewer), outcome: outcome(db, viewer) }
  })
}

// A finished paper is listed with the pass mark that its saved rows come to, and no other has one.
spec fn is_outcome(shown: Outcome?, db: State, paper_id: Str) -> Bool {
  is_finished = db.papers.row(paper_id)?.stage == :finished
  Outcome { pass_mark, total_points } = shown else return not is_finished
  is_finished
    and pass_mark == facts.pass_mark(db, paper_id, :finished)
    and total_points == facts.total_points(db, paper_id)
}

fn outcome(db: State, viewer: Viewer) -> Outcome? {
  claim if db.papers.row(viewer.paper_id) == viewer.paper {
    succeeds and is_outcome(result, db, viewer.paper_id)
  }

  if viewer.paper.stage != :finished { return none }
  results = try report.seen_by(db, viewer)
  Outcome { pass_mark: results.pass_mark, total_points: results.total_points }
}

export query get(user: User, db: State, paper_id: Text) -> Summary {
  summarize(db, access.viewer(db, user, paper_id))
}

// Returns the new paper's id.
export mutation create(_: Staff, edit db: State, edit tx: Tx, details: Details) -> Text {
  id = tx.new_id()
  db.papers.insert(id, Paper { chair_id: tx.user_id, details, stage: :draft, since: tx.now })
  id
}

// Starts a draft with another paper's details, questions and panel, and returns its id.
export mutation duplicate(user: User, edit db: State, edit tx: Tx, paper_id: Text) -> Text {
  chair = access.chair(db, user, paper_id, Stage.all)
  id = tx.new_id()
  db.papers.insert(id, Paper { ..chair.paper, stage: :draft, since: tx.now })
  for (_, question) in access.questions(db, chair) {
    db.questions.insert((id, tx.new_id()), Private(id, question))
  }

  for ((_, judge_id), _) in access.seats(db, chair) {
    if panel.refusal(db, tx, id, judge_id) is none { db.seats.insert((id, judge_id), Seat {}) }
  }

  id
}

export mutation update(
  user: User,
  edit db: State,
  paper_id: Text,
  change: Edit<Details>,
) -> Details {
  chair = access.chair(db, user, paper_id, [:draft])
  details = change.over(chair.paper.details)
  db.papers.put(paper_id, Paper { ..chair.paper, details })
  details
}

// Makes someone else the paper's chair. Everything else is saved under the paper, so it follows.
export mutation hand_over(
  user: User,
  edit db: State,
  edit tx: Tx,
  paper_id: Text,
  new_chair_id: Text,
) {
  claim succeeds
    == ((old db).papers.row(paper_id)?.chair_id == user.id
      and user.role >= Role.chair.rank()
      and new_chair_id != user.id
      and not (old db).seats.has((paper_id, new_chair_id))
      and (old tx).members.get(new_chair_id) is some(person)
      and person.role >= Role.chair.rank()
      and not (person.invited or person.disabled))

  claim if succeeds and (old db).papers.row(paper_id) is some(was) {
    db.papers.row(paper_id) == Paper { ..was, chair_id: new_chair_id }
  }

  claim identical(db, State { ..old db, papers: db.papers, past_chairs: db.past_chairs })
    and db.papers.differs_only_at(old db.papers, paper_id)
    and db.past_chairs.differs_only_at(old db.past_chairs, (paper_id, user.id))
  claim if fails { identical(db, old db) }

  // No candidate's result turns on who chairs the paper.
  claim every id: Text, stage: Stage {
    facts.pass_mark(db, id, stage) == facts.pass_mark(old db, id, stage)
      and facts.candidates(db, id) == facts.candidates(old db, id)
  }

  // The usual refusal speaks of the panel, which would puzzle someone who has just lost the paper.
  chair = access.chair(db, user, paper_id, Stage.all) catch refused {
    fail calls.CallError { ..refused, message: "Only a paper's present chair can hand it over." }
  }

  if refusal(db, tx, chair, new_chair_id) is some(reason) { fail calls.invalid(reason) }
  db.papers.put(paper_id, Paper { ..chair.paper, chair_id: new_chair_id })
  if chair.paper.stage != :draft { db.past_chairs.put((paper_id, user.id), ()) }
}

// Returns why a chair may not hand their paper to this person, or none if they may.
fn refusal(db: State, tx: Tx, chair: Viewer, person_id: Str) -> Text? {
  if person_id == chair.user_id { return "You already chair this paper." }
  person = tx.members.get(person_id) else return "That person's account has been removed."
  if person.disabled { return "That person's account has been disabled." }
  if person.role < Role.chair.rank() { return "Only a chair or an admin can take over a paper." }
  if person.invited { return "That person hasn't accepted their invitation yet." }
  if db.seats.has((chair.paper_id, person_id)) {
    return "That person is on this paper's panel, so they can't chair it."
  }

  none
}

export mutation delete(user: User, edit db: State, seen: Seen<Summary>) {
  paper_id = seen.value.id
  seen.check_unchanged(summarize(db, access.chair(db, user, paper_id, [:draft])))
  _ = db.questions.remove_range(:under(paper_id))
  _ = db.seats.remove_range(:under(paper_id))
  db.papers.remove(paper_id)
}
