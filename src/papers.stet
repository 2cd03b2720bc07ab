// The papers that someone chairs or judges.
import server/backend { Staff, Tx, User }
import ./access
import ./rows { Details, Paper }
import ./state { State }

pub data ListedPaper { key id: Text, title: Text }

export query list(user: User, db: State) -> List<ListedPaper> {
  access.paper_ids(db, user).filter_map(id => {
    ListedPaper { id, title: (try db.papers.get(id)).details.title }
  })
}

// Returns the new paper's id.
export mutation create(_: Staff, edit db: State, edit tx: Tx, details: Details) -> Text {
  id = tx.new_id()
  db.papers.insert(id, Paper { chair_id: tx.user_id, details, stage: :draft, since: tx.now })
  id
}
