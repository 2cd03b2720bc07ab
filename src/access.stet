// Who may see and do what. Queries and mutations get their rows from these functions, and don't
// test the user themselves.
import server/backend { User }
import ./state { State }

// The ids of the papers that this user may see, newest first.
pub fn paper_ids(db: State, user: User) -> List<Text> {
  db.papers.all_with_key(it => it.chair, user.id).keys().reversed()
}
