// What the server saves. Rows are held in memory, and each change is synced to a log on disk before
// the reply is sent.
part rules

import server/members
import server/private_rows { Private }
import server/saved_state
import server/store
import ./roles { Role }
import ./rows { Estimate, Paper, SavedQuestion, ScoreList, Seat, Stage }

// A form shows the message that follows each `where`.
pub type UserName = Text
  where not it.is_blank() and it.char_count() <= 100, "Enter a name of up to 100 characters."

pub type QuestionKey = (Text, Text)        // the paper and the question
pub type SeatKey = (Text, Text)            // the paper and the judge
pub type EstimateKey = (Text, Text, Text)  // the paper, the question and the judge
pub type PastChairKey = (Text, Text)       // the paper and the person who chaired it

pub data PaperIndexes { chair: store.Index<Text> }

pub PaperIndexes is store.Indexes<Text, Paper> {
  fn add_keys(edit self, _id: Text, paper: Paper) { @chair.add(paper.chair_id) }
}

pub data SeatIndexes { judge: store.Index<Text> }

pub SeatIndexes is store.Indexes<SeatKey, Seat> {
  fn add_keys(edit self, key: SeatKey, _seat: Seat) { @judge.add(key.1) }
}

pub data EstimateIndexes { seat: store.Index<SeatKey> }

pub EstimateIndexes is store.Indexes<EstimateKey, Private<Estimate>> {
  fn add_keys(edit self, key: EstimateKey, _row: Private<Estimate>) { @seat.add((key.0, key.2)) }
}

// Only access.stet can look inside these rows. The owner of a question or a score list is its
// paper, and an estimate's is its judge.
pub type Questions = store.Table<QuestionKey, Private<SavedQuestion>>
pub type Estimates = store.Table<EstimateKey, Private<Estimate>, store.InMemory, EstimateIndexes>

// By paper. A list is Frozen so that reading it doesn't copy ten thousand names.
pub type ScoreLists = store.Table<Text, Private<Frozen<ScoreList>>>

pub type State {
  // By user id. Show these to others, and not email addresses.
  pub names: store.Table<Text, UserName> = store.Table(),
  pub papers: store.Table<Text, Paper, store.InMemory, PaperIndexes> = store.Table(),
  pub questions: Questions = store.Table(),
  pub seats: store.Table<SeatKey, Seat, store.InMemory, SeatIndexes> = store.Table(),

  // Each round has a table of its own, so a revision never overwrites a first estimate.
  pub estimates: Estimates = store.Table(),
  pub revisions: store.Table<EstimateKey, Private<Estimate>> = store.Table(),
  pub score_lists: ScoreLists = store.Table(),

  // Whoever has handed a paper over since its round one opened, and so may not have a seat on it.
  pub past_chairs: store.Table<PastChairKey, ()> = store.Table(),
}

pub State is store.Tables

pub const database = saved_state.Database<State>.new()

// Users sign in with an email address that they've shown is theirs. Their session is in a cookie.
pub const store_options: saved_state.Options = saved_state.Options {
  members: members.Options {
    token_transport: :cookie,
    names: :confirmed_emails,
    // So that an admin who leaves can be removed by another. Any admin can then demote or disable
    // the rest, so say that in your README.
    top_role: Role.admin.rank(),
  },
}
