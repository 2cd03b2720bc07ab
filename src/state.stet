// What the server saves, and the rules that it follows. Rows are held in memory, and each change is
// synced to a log on disk before the reply is sent.
import server/members
import server/saved_state
import server/store
import ./roles { Role }

// A form shows the message that follows each `where`.
pub type UserName = Text
  where not it.is_blank() and it.char_count() <= 100, "Enter a name of up to 100 characters."

pub type Title = Text
  where not it.is_blank() and it.char_count() <= 120, "Enter a title of up to 120 characters."

// The chair's description of a barely qualified candidate, so that the judges picture the same one.
pub type Profile = Text where it.char_count() <= 2_000, "Keep this to 2,000 characters."

pub data Details { title: Title, profile: Profile }
pub data Paper { chair_id: Text, details: Details }

pub data PaperIndexes { chair: store.Index<Text> }

pub PaperIndexes is store.Indexes<Text, Paper> {
  fn add_keys(edit self, _id: Text, paper: Paper) { @chair.add(paper.chair_id) }
}

pub type State {
  // By user id. Show these to others, and not email addresses.
  pub names: store.Table<Text, UserName> = store.Table(),
  pub papers: store.Table<Text, Paper, store.InMemory, PaperIndexes> = store.Table(),
}

pub State is store.Tables

pub const database = saved_state.Database<State>.new()

// Users sign in with an email address that they've shown is theirs. Their session is in a cookie.
pub const store_options: saved_state.Options = saved_state.Options {
  members: members.Options {
    token_transport: :cookie,
    names: :confirmed_emails,
    // So that an admin who leaves can be removed by another. Any admin can then demote or disable
    // the rest, so say that in your README.
    top_role: Role.admin.rank(),
  },
}

pub State is saved_state.Stored {
  keeps_members = true
  keeps_jobs = true
  staff_role = Role.chair.rank()  // The lowest rank for an export that takes `Staff`.

  // This runs after every change, whichever mutation, job or sign-up made it. If a rule is broken,
  // nothing is saved.
  fn rules(before: State, after: State, edit tx: saved_state.Tx) {
    State { names, papers } = after

    only_own_name = names.all_changes(before.names, (member_id, _, _) => member_id == tx.user_id)
    tx.guard_rule(
      "only a chair can set someone else's name",
      only_own_name or tx.role >= Role.chair.rank(),
    )

    only_own_papers = papers.all_old_rows(before.papers, paper => paper.chair_id == tx.user_id)
      and papers.all_new_values(before.papers, paper => paper.chair_id, id => id == tx.user_id)
    kept_chairs = tx.keeps_rule("only its chair changes a paper", only_own_papers)
    proved require kept_chairs
  }
}
