// A paper's questions, which its chair lists while it's a draft.
import calls { Edit, Seen }
import server/backend { Tx, User }
import server/private_rows { Private }
import ./access { Viewer }
import ./facts
import ./rows { SavedQuestion, Wording }
import ./state { State }

// A question as it's shown. Its number comes from the order of the saved ones.
pub data Question { key id: Text, number: Int, wording: Wording }

pub fn in_order(db: State, viewer: Viewer) -> List<Question> {
  claim succeeds
    and is_permutation(result.map(it => it.id), facts.question_ids(db, viewer.paper_id))
  claim succeeds and every i, question in result {
    question.number == i + 1
      and question.wording
        == facts.inside(db.questions.row((viewer.paper_id, question.id)))?.wording
  }

  saved = access.questions(db, viewer)
  List.filled_by(saved.size, i => Question {
    id: saved[i].0,
    number: i + 1,
    wording: saved[i].1.wording,
  })
}

export query list(user: User, db: State, paper_id: Text) -> List<Question> {
  in_order(db, access.viewer(db, user, paper_id))
}

// Adds questions at the end of the paper.
export mutation add(
  user: User,
  edit db: State,
  edit tx: Tx,
  paper_id: Text,
  wordings: List<Wording>,
) {
  chair = access.chair(db, user, paper_id, [:draft])
  last_position = access.questions(db, chair).map(((_, saved)) => saved.position).max() else 0
  for i, wording in wordings {
    question = SavedQuestion { position: last_position + 1 + i, wording }
    db.questions.insert((paper_id, tx.new_id()), Private(paper_id, question))
  }
}

export mutation update(
  user: User,
  edit db: State,
  paper_id: Text,
  question_id: Text,
  change: Edit<Wording>,
) -> Wording {
  saved = access.question(db, access.chair(db, user, paper_id, [:draft]), question_id)
  wording = change.over(saved.wording)
  db.questions.put((paper_id, question_id), Private(paper_id, SavedQuestion { ..saved, wording }))

  wording
}

// What a chair decides to remove. It has no number, since that changes as other questions move or
// go.
pub data Removal { key id: Text, wording: Wording }

export mutation remove(user: User, edit db: State, paper_id: Text, seen: Seen<Removal>) {
  id = seen.value.id
  saved = access.question(db, access.chair(db, user, paper_id, [:draft]), id)
  seen.check_unchanged(Removal { id, wording: saved.wording })
  db.questions.remove((paper_id, id))
}

// Puts a question in front of another, or else at the end.
export mutation move(
  user: User,
  edit db: State,
  paper_id: Text,
  question_id: Text,
  before_id: Text?,
) {
  var ordered = access.questions(db, access.chair(db, user, paper_id, [:draft]))
  moved = ordered.remove(place_of(ordered, question_id))
  ordered.insert(if before_id is some(id) { place_of(ordered, id) } else { ordered.size }, moved)
  for position, (id, saved) in ordered {
    db.questions.put((paper_id, id), Private(paper_id, SavedQuestion { ..saved, position }))
  }
}

fn place_of(ordered: [(Text, SavedQuestion)], id: Str) -> Int {
  ordered.find_where(it => it.0 == id) else fail calls.not_found("That question has been removed.")
}
