// What the saved rows say, for claims to compare the code with. None of this runs, so it may look
// inside any row. It calls none of the code that it's used to check.
import server/private_rows { Private }
import ./rows { Candidate, Count, Stage }
import ./state { EstimateKey, State }

// What's in a row, if there is one.
pub spec fn inside<T>(row: Private<T>?) -> T? {
  stored = row else return none
  stored.read(private_rows.read_as(stored.owner))
}

// Each of a paper's questions, once.
pub spec fn question_ids(db: State, paper_id: Str) -> [Text] {
  db.questions.keys_in(:under(paper_id)).map(key => key.1)
}

// How many of a paper's questions this judge has no first estimate for.
pub spec fn gaps(db: State, paper_id: Str, judge_id: Str) -> Int {
  question_ids(db, paper_id).count(id => not db.estimates.has((paper_id, id, judge_id)))
}

// The estimate that counts for one judge. A revision replaces it once round two has closed.
pub spec fn standing(db: State, key: EstimateKey, stage: Stage) -> Count {
  first = inside(db.estimates.row(key)) else return 0
  if stage is :finished and inside(db.revisions.row(key)) is some(revised) { return revised.count }
  first.count
}

// Until round two has closed, it's a secret that a judge has revised at all.
pub spec fn is_revised(db: State, key: EstimateKey, stage: Stage) -> Bool {
  stage is :finished and db.estimates.has(key) and db.revisions.has(key)
}

// One count for each judge who estimated this question.
pub spec fn counts(db: State, paper_id: Str, question_id: Str, stage: Stage) -> [Count] {
  db.estimates.keys_in(:under((paper_id, question_id))).map(key => standing(db, key, stage))
}

// In tenths.
pub spec fn median(given: [Count]) -> Int {
  if given.is_empty() { return 0 }
  (ordered, half) = (given.sorted(), given.size / 2)
  if given.size % 2 == 1 { 10 * ordered[half] } else { 5 * (ordered[half - 1] + ordered[half]) }
}

// Whether these counts lie this many tenths from their median on average, to the nearest tenth.
pub spec fn is_disagreement(tenths: Int, given: [Count]) -> Bool {
  middle = median(given)
  distance = given.sum(count => max(10 * count - middle, middle - 10 * count))
  (2 * tenths - 1) * given.size <= 2 * distance < (2 * tenths + 1) * given.size
}

pub spec fn points(db: State, paper_id: Str, question_id: Str) -> Int {
  inside(db.questions.row((paper_id, question_id)))?.wording.points else 0
}

pub spec fn total_points(db: State, paper_id: Str) -> Int {
  question_ids(db, paper_id).sum(id => points(db, paper_id, id))
}

// What one question adds to the pass mark, in thousandths of a point.
pub spec fn contribution(db: State, paper_id: Str, question_id: Str, stage: Stage) -> Int {
  points(db, paper_id, question_id) * median(counts(db, paper_id, question_id, stage))
}

pub spec fn exact_total(db: State, paper_id: Str, stage: Stage) -> Int {
  question_ids(db, paper_id).sum(id => contribution(db, paper_id, id, stage))
}

pub spec fn pass_mark(db: State, paper_id: Str, stage: Stage) -> Int {
  (exact_total(db, paper_id, stage) + 999) / 1_000
}

// In the order that they were pasted.
pub spec fn candidates(db: State, paper_id: Str) -> [Candidate] {
  saved = inside(db.score_lists.row(paper_id)) else return []
  saved.candidates
}

// One for each candidate who sat.
pub spec fn scores(db: State, paper_id: Str) -> [Int] {
  candidates(db, paper_id).filter_map(it => it.score)
}

pub spec fn absent(db: State, paper_id: Str) -> Int {
  candidates(db, paper_id).count(it => it.score is none)
}

pub spec fn entered(db: State, paper_id: Str) -> Moment? {
  inside(db.score_lists.row(paper_id))?.entered
}
