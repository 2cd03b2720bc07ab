// Who may see and do what. Queries and mutations get their rows from these functions, and don't
// test the user themselves.
import calls
import server/backend { User }
import server/private_rows
import ./facts
import ./roles { Role }
import ./rows { Estimate, Paper, SavedQuestion, ScoreList, Seat, Stage }
import ./state { EstimateKey, SeatKey, State }

// Someone who may see a paper. Only this module can make one, so a query can't skip the test.
pub check Viewer {
  pub readonly user_id: Text,
  pub readonly paper_id: Text,
  pub readonly paper: Paper,
}

pub fn Viewer.is_chair(self) -> Bool { @paper.chair_id == @user_id }

fn may_see(db: State, user: User, paper_id: Str) -> Bool {
  paper = db.papers.get(paper_id) else return false
  if paper.chair_id == user.id { return user.role >= Role.chair.rank() }
  paper.stage != :draft and db.seats.has((paper_id, user.id))
}

// The ids of the papers that this user may see, newest first.
pub fn paper_ids(db: State, user: User) -> List<Text> {
  chaired = db.papers.all_with_key(it => it.chair, user.id).keys()
  judged = db.seats.all_with_key(it => it.judge, user.id).keys().map(key => key.0)
  (chaired + judged).filter(id => may_see(db, user, id)).sorted().reversed()
}

const no_such_paper = "That paper doesn't exist, or you aren't on its panel."

pub fn viewer(db: State, user: User, paper_id: Str) -> Viewer {
  claim if succeeds {
    result.user_id == user.id
      and result.paper_id == paper_id
      and db.papers.get(paper_id) == result.paper
      and (result.paper.chair_id == user.id
        or (db.seats.has((paper_id, user.id)) and result.paper.stage != :draft))
  }

  // Its chair is let in while they hold that role, and so is each judge once the paper has opened.
  claim if db.papers.get(paper_id) is some(saved) {
    succeeds
      == if saved.chair_id == user.id {
        user.role >= Role.chair.rank()
      } else {
        db.seats.has((paper_id, user.id)) and saved.stage != :draft
      }
  }

  paper = db.papers.get(paper_id) else fail calls.not_found(no_such_paper)
  if not may_see(db, user, paper_id) { fail calls.not_found(no_such_paper) }
  Viewer { user_id: user.id, paper_id, paper }
}

// Refuses anyone but the paper's chair, and them too unless it's at one of these stages.
pub fn chair(db: State, user: User, paper_id: Str, stages: [Stage]) -> Viewer {
  found = viewer(db, user, paper_id)
  if not found.is_chair() { fail calls.forbidden("Only this paper's chair can do that.") }
  if not stages.has(found.paper.stage) { fail calls.invalid(wrong_time(found.paper.stage)) }
  found
}

// Refuses anyone but the paper's judges, and them too unless this round is open.
pub fn judge(db: State, user: User, paper_id: Str, round: Stage) -> Viewer {
  found = viewer(db, user, paper_id)
  if found.is_chair() {
    fail calls.forbidden("Only the judges on this panel can do that.")
  }

  if found.paper.stage != round { fail calls.invalid(wrong_time(found.paper.stage)) }
  found
}

table wrong_time(stage: Stage) -> Str {
  :draft        => "That wasn't saved, because round one hasn't opened yet."
  :first_round  => "That wasn't saved, because round one is under way."
  :second_round => "That wasn't saved, because round one has closed."
  :finished     => "That wasn't saved, because both rounds have closed."
  :withdrawn    => "That wasn't saved, because the chair has withdrawn this paper."
}

// Only the chair is told who is on the panel, and how far each of them has got.
pub fn seats(db: State, by: Viewer) -> List<(SeatKey, Seat)> {
  claim if by.user_id != by.paper.chair_id { result.is_empty() }

  if by.is_chair() { db.seats.all().under(by.paper_id).to_list() } else { [] }
}

// Only the chair is told who has handed the paper over since its round one opened.
pub fn past_chairs(db: State, by: Viewer) -> List<Text> {
  if by.is_chair() {
    db.past_chairs.keys_in(:under(by.paper_id)).map(key => key.1)
  } else {
    []
  }
}

// Only the chair is told which judge said something.
pub fn judges_id(by: Viewer, judge_id: Str) -> Text? {
  claim (result is not none) == (by.user_id == by.paper.chair_id)

  if by.is_chair() { judge_id } else { none }
}

// ## Questions

pub fn question(db: State, by: Viewer, id: Str) -> SavedQuestion {
  claim if succeeds { db.questions.get((by.paper_id, id))?.owner == by.paper_id }
  claim succeeds == db.questions.has((by.paper_id, id))
  claim if succeeds { result == facts.inside(db.questions.row((by.paper_id, id))) }

  stored =
    db.questions.get((by.paper_id, id)) else fail calls.not_found("That question has been removed.")
  stored.read(private_rows.read_as(by.paper_id)) else panic("a question's owner is its paper")
}

// A paper's questions with their ids, in order.
pub fn questions(db: State, by: Viewer) -> List<(Text, SavedQuestion)> {
  claim succeeds and is_permutation(result.map(it => it.0), facts.question_ids(db, by.paper_id))
  claim succeeds
    and every (id, saved) in result { saved == facts.inside(db.questions.row((by.paper_id, id))) }
  claim succeeds and every i in 1..result.size { result[i - 1].1.position <= result[i].1.position }

  var found =
    db.questions.keys_in(:under(by.paper_id)).map(((_, id)) => (copy id, question(db, by, id)))
  found.sort_by(((_, saved)) => saved.position)
  found
}

// ## Estimates

// Where a judge's own estimate for a question is saved.
pub fn own_key(db: State, by: Viewer, question_id: Str) -> EstimateKey {
  if not db.questions.has((by.paper_id, question_id)) {
    fail calls.not_found("That question isn't on this paper.")
  }

  (by.paper_id, question_id, by.user_id)
}

// Returns none if there's no such estimate, or if it's still hidden from the viewer.
pub fn first_estimate(db: State, by: Viewer, question_id: Str, judge_id: Str) -> Estimate? {
  claim if result is not none and judge_id != by.user_id {
    by.paper.stage is :second_round | :finished
  }

  claim if judge_id == by.user_id or by.paper.stage is :second_round | :finished {
    result == facts.inside(db.estimates.row((by.paper_id, question_id, judge_id)))
  }

  if judge_id != by.user_id and not by.paper.stage.is_past_round_one() { return none }
  stored = try db.estimates.get((by.paper_id, question_id, judge_id))
  stored.read(private_rows.read_as(judge_id)) else panic("an estimate's owner is its judge")
}

// Returns none until round two has closed, even to its own judge, so that the whole panel is shown
// the same spread while they revise.
pub fn revision(db: State, by: Viewer, question_id: Str, judge_id: Str) -> Estimate? {
  claim if result is not none { by.paper.stage is :finished }
  claim if by.paper.stage is :finished {
    result == facts.inside(db.revisions.row((by.paper_id, question_id, judge_id)))
  }

  if by.paper.stage != :finished { return none }
  stored = try db.revisions.get((by.paper_id, question_id, judge_id))
  stored.read(private_rows.read_as(judge_id)) else panic("an estimate's owner is its judge")
}

pub fn own_revision(db: State, by: Viewer, question_id: Str) -> Estimate? {
  claim if result is not none {
    db.revisions.get((by.paper_id, question_id, by.user_id))?.owner == by.user_id
  }

  claim result == facts.inside(db.revisions.row((by.paper_id, question_id, by.user_id)))

  stored = try db.revisions.get((by.paper_id, question_id, by.user_id))
  stored.read(private_rows.read_as(by.user_id)) else panic("an estimate's owner is its judge")
}

// ## Scores

// Only the chair is told who the candidates are, and in what order.
pub fn score_list(db: State, by: Viewer) -> Frozen<ScoreList>? {
  claim if by.user_id == by.paper.chair_id {
    result == facts.inside(db.score_lists.row(by.paper_id))
  } else {
    result is none
  }

  if not by.is_chair() { return none }
  stored = try db.score_lists.get(by.paper_id)
  stored.read(private_rows.read_as(by.paper_id)) else panic("a score list's owner is its paper")
}

// All that a judge may learn of the candidates. `sat` has the scores from low to high.
pub data Scores { sat: List<Int>, absent: Int, entered: Moment }

// Returns none until round one has closed, whether or not there are scores.
pub fn scores(db: State, by: Viewer) -> Scores? {
  claim (result is not none)
    == (by.paper.stage is :second_round | :finished and db.score_lists.has(by.paper_id))
  claim if result is some(found) {
    found.sat == facts.scores(db, by.paper_id).sorted()
      and found.absent == facts.absent(db, by.paper_id)
      and found.entered == facts.entered(db, by.paper_id)
  }

  if not by.paper.stage.is_past_round_one() { return none }
  stored = try db.score_lists.get(by.paper_id)
  saved =
    stored.read(private_rows.read_as(by.paper_id)) else panic("a score list's owner is its paper")
  Scores {
    sat: saved.candidates.filter_map(it => it.score).sorted(),
    absent: saved.candidates.count(it => it.score is none),
    entered: saved.entered,
  }
}
