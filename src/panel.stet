// The judges of a paper, as its chair sees them. For anyone else, the queries' results are empty.
import calls
import unicode
import server/backend { Tx, User }
import server/members { Members }
import ./access
import ./account
import ./rows { Seat }
import ./state { database, State }

// `estimated` is how many questions they've given a first estimate for.
pub data SeatedJudge { key id: Text, name: Text, has_namesake: Bool, estimated: Int, is_done: Bool }

export query list(user: User, db: State, paper_id: Text) -> List<SeatedJudge> {
  claim if succeeds and db.papers.get(paper_id)?.chair_id != user.id { result.is_empty() }
  claim if succeeds {
    every judge in result { judge.name == (db.names.row(judge.id) else "") }
  }

  seats = access.seats(db, access.viewer(db, user, paper_id))
  repeated = repeated_names(seats.map(((key, _)) => account.name_of(db, key.1)))
  judges = seats.map(((key, seat)) => {
    name = account.name_of(db, key.1)
    SeatedJudge {
      id: key.1,
      has_namesake: repeated.has(unicode.name_key(name)),
      name,
      estimated: db.estimates.count_by(it => it.seat, key),
      is_done: seat.is_done,
    }
  })

  judges.sorted_by(judge => judge.name[..])
}

// The keys of the names that come up more than once. A key ignores case, and spaces at its ends.
fn repeated_names(names: [Text]) -> Set<Text> {
  var seen = Set<Text>(), repeated = Set<Text>()
  for name in names {
    key = unicode.name_key(name)
    if not seen.add(key) { repeated.add(key) }
  }

  repeated
}

// The judges' email addresses, by id. A query that reads accounts can't take `db`, so a page hears
// of its changes only every two seconds. That's why these aren't in `list`.
export query addresses(user: User, paper_id: Text) -> Map<Text, Text> {
  addresses_in(user, database.state(), database.members(), paper_id)
}

pub fn addresses_in(user: User, db: State, accounts: Members, paper_id: Str) -> Map<Text, Text> {
  claim if succeeds and db.papers.get(paper_id)?.chair_id != user.id { result.is_empty() }
  claim if succeeds {
    every id, email in result { accounts.get(id)?.name == email }
  }

  var found = Map<Text, Text>()
  for ((_, id), _) in access.seats(db, access.viewer(db, user, paper_id)) {
    // Since `db` was read, someone may have left the panel and had their invitation deleted.
    if accounts.get(id) is some(member) { found[id] = member.name }
  }

  found
}

// The ids of those who can't be put on the panel, because they have chaired the paper.
export query past_chairs(user: User, db: State, paper_id: Text) -> List<Text> {
  claim if succeeds and db.papers.get(paper_id)?.chair_id != user.id { result.is_empty() }

  access.past_chairs(db, access.viewer(db, user, paper_id))
}

// Returns why a chair may not put this person on their panel, or none if they may.
pub fn refusal(db: State, tx: Tx, paper_id: Str, judge_id: Str) -> Text? {
  if judge_id == tx.user_id { return "You can't judge a paper that you chair." }
  if tx.members.get(judge_id)?.disabled != false {
    return "That person's account has been disabled or removed."
  }

  if db.past_chairs.has((paper_id, judge_id)) {
    return "That person has chaired this paper since round one opened, so they can't judge it."
  }

  none
}

export mutation add(user: User, edit db: State, edit tx: Tx, paper_id: Text, judge_id: Text) {
  _ = access.chair(db, user, paper_id, [:draft, :first_round])
  if refusal(db, tx, paper_id, judge_id) is some(reason) { fail calls.invalid(reason) }
  if not db.seats.has((paper_id, judge_id)) { db.seats.insert((paper_id, judge_id), Seat {}) }
}

export mutation remove(user: User, edit db: State, paper_id: Text, judge_id: Text) {
  _ = access.chair(db, user, paper_id, [:draft, :first_round])
  if db.estimates.count_by(it => it.seat, (paper_id, judge_id)) > 0 {
    fail calls.invalid("That judge has begun to estimate, so they stay on the panel.")
  }

  db.seats.remove((paper_id, judge_id))
}
