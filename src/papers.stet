// The papers that someone chairs or judges.
import server/backend { Staff, Tx, User }
import ./access
import ./state { Paper, State }

pub type Details = state.Details

pub data ListedPaper { key id: Text, title: Text }

export query list(user: User, db: State) -> List<ListedPaper> {
  access.paper_ids(db, user).filter_map(id => {
    ListedPaper { id, title: (try db.papers.get(id)).details.title }
  })
}

// Returns the new paper's id.
export mutation create(_: Staff, edit db: State, edit tx: Tx, details: Details) -> Text {
  id = tx.new_id()
  db.papers.insert(id, Paper { chair_id: tx.user_id, details })
  id
}
