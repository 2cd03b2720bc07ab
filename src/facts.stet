// What the saved rows say, for claims to compare the code with. None of this runs, so it may look
// inside any row. It calls none of the code that it's used to check.
import server/private_rows { Private }
import ./state { State }

// What's in a row, if there is one.
pub spec fn inside<T>(row: Private<T>?) -> T? {
  stored = row else return none
  stored.read(private_rows.read_as(stored.owner))
}

// Each of a paper's questions, once.
pub spec fn question_ids(db: State, paper_id: Str) -> [Text] {
  db.questions.keys_in(:under(paper_id)).map(key => key.1)
}
