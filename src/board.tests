// The people and the paper that most scenes start from.
import test_tabs { BrowserTab }
import server/scenarios { TestClient }
import ./estimates
import ./panel
import ./people { invited }
import ./questions { new_draft }
import ./rounds { open_round_one }
import ./rows { Count }

pub data Board {
  chair: TestClient,
  ann: TestClient,
  bo: TestClient,
  cy: TestClient,
  di: TestClient,
  judge_ids: List<Text>,
  id: Text,
  question_ids: List<Text>,
}

// Four judges have yet to estimate three questions, which are worth 2, 3 and 10 points.
pub fn in_round_one() -> Board {
  (chair, _) = invited("Chair", :chair)
  judges = ["Ann", "Bo", "Cy", "Di"].map(name => invited(name))
  id = new_draft(chair)
  for (_, judge_id) in judges { chair.send(Server.panel.add(id, judge_id)) }
  open_round_one(chair, id)
  Board {
    question_ids: chair.send(Server.questions.list(id)).map(question => question.id),
    chair,
    ann: judges[0].0,
    bo: judges[1].0,
    cy: judges[2].0,
    di: judges[3].0,
    judge_ids: judges.map(judge => judge.1),
    id,
  }
}

pub fn Board.open(self, person: TestClient) -> BrowserTab { person.open_tab("/papers/{@id}") }

// Gives a judge's estimates, from the first question on.
pub fn Board.estimate(self, judge: TestClient, counts: [Count]) {
  for i, count in counts {
    judge.send(Server.estimates.set(@question_ids[i], @id, count))
  }
}
