// Proves that a hidden estimate or score makes no difference to the queries about its paper, or to
// their refusals. Nothing calls this code. List each new query about a paper in `Query`.
import calls { CallError }
import error
import server/backend { User }
import server/members { Members }
import server/private_rows { Private }
import ./candidates
import ./estimates
import ./panel
import ./papers
import ./pass_list
import ./questions
import ./report
import ./rows { Candidate, Estimate, ScoreList }
import ./state { EstimateKey, SeatKey, State }

pub type Query =
  | summary
  | listed
  | judges
  | addresses(Members)
  | past_chairs
  | entries
  | results
  | receipt
  | candidates
  | pass_list

type Reply =
  | summary(papers.Summary)
  | listed(List<questions.Question>)
  | judges(List<panel.SeatedJudge>)
  | addresses(Map<Text, Text>)
  | past_chairs(List<Text>)
  | entries(List<estimates.Entry>)
  | results(report.Report?)
  | receipt(candidates.Receipt?)
  | candidates(List<Candidate>)
  | pass_list(pass_list.PassList)
  | refused(CallError)
  | failed(error.Error)

fn ask(user: User, db: State, paper_id: Text, query: Query) -> Reply {
  match query {
    :summary => :summary(papers.get(user, db, paper_id))
    :listed => :listed(questions.list(user, db, paper_id))
    :judges => :judges(panel.list(user, db, paper_id))
    :addresses(accounts) => :addresses(panel.addresses_in(user, db, accounts, paper_id))
    :past_chairs => :past_chairs(panel.past_chairs(user, db, paper_id))
    :entries => :entries(estimates.mine(user, db, paper_id))
    :results => :results(report.get(user, db, paper_id))
    :receipt => :receipt(candidates.receipt(user, db, paper_id))
    :candidates => :candidates(candidates.list(user, db, paper_id))
    :pass_list => :pass_list(pass_list.get(user, db, paper_id))
  }
}

fn reply_to(user: User, db: State, paper_id: Text, query: Query) -> Reply {
  ask(user, db, paper_id, query) catch failure {
    match failure {
      CallError(refusal) => :refused(refusal)
      error.Error(problem) => :failed(problem)
    }
  }
}

// This covers an estimate's count and its reason, in round one or on a withdrawn paper. That it was
// given is no secret, since the chair sees how far each judge has got.
pub fn first_estimate_stays_hidden(
  edit db: State,
  user: User,
  query: Query,
  key: EstimateKey,
  other: Estimate,
) -> ProofOnly<Bool> fails nothing {
  claim result

  (paper_id, _, judge_id) = key
  has_closed = db.papers.get(paper_id)?.stage is some(:second_round | :finished)
  if judge_id == user.id or has_closed or not db.estimates.has(key) { return proof_only(true) }

  before = reply_to(user, db, paper_id, query)
  db.estimates.put(key, Private(judge_id, other))
  prove every seat: SeatKey {
    db.estimates.count_by(it => it.seat, seat) == (old db).estimates.count_by(it => it.seat, seat)
  }

  after = reply_to(user, db, paper_id, query)
  proof_only(identical(before, after))
}

// This covers whether there's a revision at all. The prover can't compare two whole reports, so
// `report.get` has a claim of its own, which leaves revisions out until the paper is finished.
pub fn revision_stays_hidden(
  edit db: State,
  user: User,
  query: Query,
  key: EstimateKey,
  revised: Estimate,
) -> ProofOnly<Bool> fails nothing {
  claim result

  (paper_id, _, judge_id) = key
  if query is :results { return proof_only(true) }
  if judge_id == user.id or db.papers.get(paper_id)?.stage == :finished { return proof_only(true) }

  before = reply_to(user, db, paper_id, query)
  db.revisions.put(key, Private(judge_id, revised))
  after = reply_to(user, db, paper_id, query)
  proof_only(identical(before, after))
}

// This covers whether there are scores at all, for anyone but the chair. Once round one has closed
// the report has their figures, and `report.get` claims that those follow from counts alone.
pub fn scores_stay_hidden(
  edit db: State,
  user: User,
  query: Query,
  paper_id: Text,
  saved: Frozen<ScoreList>,
) -> ProofOnly<Bool> fails nothing {
  claim result

  has_closed = db.papers.get(paper_id)?.stage is some(:second_round | :finished)
  if db.papers.get(paper_id)?.chair_id == user.id { return proof_only(true) }
  if query is :results and has_closed { return proof_only(true) }

  before = reply_to(user, db, paper_id, query)
  db.score_lists.put(paper_id, Private(paper_id, saved))
  after = reply_to(user, db, paper_id, query)
  proof_only(identical(before, after))
}
