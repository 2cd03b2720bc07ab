// A paper's candidates and their scores, which only its chair enters and reads.
import calls { Seen }
import unicode
import server/backend { Tx, User }
import server/private_rows { Private }
import ../share/pasted_rows
import ./access { Viewer }
import ./facts
import ./rows { Candidate, CandidateName, ScoreList, Stage }
import ./state { State }

const max_candidates = 10_000

// The exam is often sat after the pass mark has been set.
const scored_stages: List<Stage> = [:first_round, :second_round, :finished]

// Stands for the saved list on the chair's screen, which only fetches all of it when they ask.
pub data Receipt { count: Int, entered: Moment }

// For a judge this is none, whether or not there are scores.
export query receipt(user: User, db: State, paper_id: Text) -> Receipt? {
  claim if succeeds and db.papers.get(paper_id)?.chair_id != user.id { result is none }

  receipt_for(db, access.viewer(db, user, paper_id))
}

fn receipt_for(db: State, viewer: Viewer) -> Receipt? {
  saved = try access.score_list(db, viewer)
  Receipt { count: saved.candidates.size, entered: saved.entered }
}

export query list(user: User, db: State, paper_id: Text) -> List<Candidate> {
  claim if succeeds {
    db.papers.get(paper_id)?.chair_id == user.id and result == facts.candidates(db, paper_id)
  }

  saved = access.score_list(db, access.chair(db, user, paper_id, Stage.all)) else return []
  saved.candidates
}

// Saves a list in place of any other. `seen` keeps a screen that's behind from replacing one that
// the chair wasn't asked about.
export mutation enter(
  user: User,
  edit db: State,
  edit tx: Tx,
  paper_id: Text,
  seen: Seen<Receipt?>,
  pasted: Text,
) {
  claim is_only_scores_change(old db, db, paper_id)

  chair = access.chair(db, user, paper_id, scored_stages)
  seen.check_unchanged(receipt_for(db, chair))
  worth = access.questions(db, chair).sum(((_, question)) => question.wording.points)
  saved = ScoreList { candidates: read_list(pasted, worth), entered: tx.now }
  db.score_lists.put(paper_id, Private(paper_id, Frozen.of(saved)))
}

export mutation remove(user: User, edit db: State, paper_id: Text, seen: Seen<Receipt?>) {
  claim is_only_scores_change(old db, db, paper_id)
  claim if succeeds { not db.score_lists.has(paper_id) }

  seen.check_unchanged(receipt_for(db, access.chair(db, user, paper_id, scored_stages)))
  db.score_lists.remove(paper_id)
}

// A pass mark follows from the other tables alone, so no such change can move one.
spec fn is_only_scores_change(before: State, after: State, paper_id: Str) -> Bool {
  identical(after, State { ..before, score_lists: after.score_lists })
    and after.score_lists.differs_only_at(before.score_lists, paper_id)
}

// ## Reading what was pasted

// Unlike a list of questions, this is read on the server. Its limits depend on the paper's worth
// and on the other rows, so the server has to check them, and it needs the text to name a wrong
// row.
fn read_list(pasted: Str, worth: Int) -> List<Candidate> {
  claim if succeeds {
    result.size <= 10_000 and result.any(it => it.score is not none)
  }

  claim if succeeds {
    every it in result {
      if it.score is some(score) { 0 <= score <= worth }
    }
  }

  var listed = List<Candidate>(), row_by_name = Map<Text, Int>()
  for row in pasted_rows.read(pasted) {
    if listed.size == max_candidates {
      fail wrong(row, "is one too many, since a list has at most 10,000 candidates")
    }

    candidate = read_row(row, worth)
    key = unicode.name_key(candidate.name)
    if row_by_name.get(key) is some(earlier) {
      fail wrong(row, "has the same candidate as row {earlier}")
    }

    row_by_name[key] = row.number
    listed.push(candidate)
  }

  if not listed.any(it => it.score is not none) {
    fail calls.invalid("A list needs at least one candidate with a score.", field: "pasted")
  }

  listed
}

fn read_row(row: pasted_rows.Row, worth: Int) -> Candidate {
  typed = unicode.trim(row.value)
  if typed.is_empty() {
    fail wrong(row, "needs a score or \"absent\", in the last column or after a comma and a space")
  }

  name = CandidateName.of(unicode.trim(row.text))
    else fail wrong(row, "needs a candidate's number or name, of 1 to 40 characters")
  if typed.equals_no_case_ascii("absent") { return Candidate { name, score: none } }
  if typed.to_int() is some(score) and 0 <= score <= worth { return Candidate { name, score } }
  fail wrong(row, "has a score that isn't a whole number from 0 to {worth}, or \"absent\"")
}

// This quotes nothing from the row, since a message may be on the page when it's printed.
fn wrong(row: pasted_rows.Row, why: Str) -> calls.CallError {
  calls.invalid("Row {row.number} {why}.", field: "pasted")
}
