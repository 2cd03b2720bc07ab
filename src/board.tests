// The people and the paper that most scenes start from.
import calls { Edit }
import test_tabs { BrowserTab }
import server/scenarios { Reply, TestClient }
import ./estimates
import ./panel
import ./people { invited }
import ./questions { new_draft }
import ./report { Report }
import ./rounds { open_round_one }
import ./rows { Count, Reason }

pub data Board {
  chair: TestClient,
  ann: TestClient,
  bo: TestClient,
  cy: TestClient,
  di: TestClient,
  judge_ids: List<Text>,
  id: Text,
  question_ids: List<Text>,
}

// Four judges have yet to estimate three questions, which are worth 2, 3 and 10 points.
pub fn in_round_one() -> Board {
  (chair, _) = invited("Chair", :chair)
  judges = ["Ann", "Bo", "Cy", "Di"].map(name => invited(name))
  id = new_draft(chair)
  for (_, judge_id) in judges { chair.send(Server.panel.add(id, judge_id)) }
  open_round_one(chair, id)
  Board {
    question_ids: chair.send(Server.questions.list(id)).map(question => question.id),
    chair,
    ann: judges[0].0,
    bo: judges[1].0,
    cy: judges[2].0,
    di: judges[3].0,
    judge_ids: judges.map(judge => judge.1),
    id,
  }
}

// The middle estimates are 62.5, 52.5 and 42.5, which are worth 1.25 + 1.575 + 4.25 = 7.075 points.
// So the pass mark is 8, where the nearest point would be 7, and rounding each question up, 9.
pub fn in_round_two() -> Board {
  board = in_round_one()
  board.estimate(board.ann, [60, 90, 40])
  board.estimate(board.bo, [65, 20, 45])
  board.estimate(board.cy, [60, 75, 10])
  board.estimate(board.di, [70, 30, 50])
  board.chair.send(Server.rounds.close_first(board.id, accepted_gaps: 0))
  board
}

// After three revisions the middles are 62.5, 65 and 52.5, which are worth 1.25 + 1.95 + 5.25 =
// 8.45 points. Di revises nothing.
pub fn finished() -> Board {
  board = in_round_two()
  board.revise(board.bo, 2, 55, reason: "It was in the mock exam.")
  board.revise(board.ann, 3, 100)
  board.revise(board.cy, 3, 55)
  board.chair.send(Server.rounds.close_second(board.id))
  board
}

pub fn Board.report(self, person: TestClient) -> Report {
  person.send(Server.report.get(@id)) else panic("round one is still open")
}

pub fn Board.open(self, person: TestClient) -> BrowserTab { person.open_tab("/papers/{@id}") }

// Gives a judge's estimates, from the first question on.
pub fn Board.estimate(self, judge: TestClient, counts: [Count]) {
  for i, count in counts {
    judge.send(Server.estimates.set(@question_ids[i], @id, count))
  }
}

// Gives a first estimate its reason.
pub fn Board.explain(self, judge: TestClient, number: Int, reason: Reason) -> Reply {
  reply =
    judge.post_call(Server.estimates.explain(@question_ids[number - 1], @id, Edit.of("", reason)))
  expect reply.status() == 200
  reply
}

pub fn Board.revise(self, judge: TestClient, number: Int, count: Count, reason: Str = "") {
  judge.send(Server.estimates.revise(@question_ids[number - 1], @id, count, reason))
}
