// The set-up that scenes share: people, a chair's calls, and papers with their figures worked out.
// browsing.tests has the steps in a tab. No other test file has a helper for the rest to import,
// apart from `play` in main.tests.
//
// `Server.FILE.NAME(…)` makes the call that the page would. A client's `send` sends it and returns
// the result, or fails as it would on the page. `post_call` returns the whole reply.
import calls { Edit, Seen }
import test_tabs { BrowserTab }
import server/scenarios {
  Checkpoint, Reply, TestClient, anonymous, as_user, becomes_true, checkpoint, last_as_reply,
}
import ./account
import ./candidates
import ./estimates
import ./panel
import ./papers
import ./people
import ./questions { Question, Removal }
import ./report { Report }
import ./reset
import ./roles { Role }
import ./rounds
import ./rows { Count, Details, Points, Reason, Stage, Wording }

// ## People

// The settings in `play` add an admin, who is `signed_in("admin")`.
pub fn signed_in(name: Str) -> TestClient {
  signing_in = Server.account.sign_in("{name}@example.com", "a-password")
  as_user(name).with_login(anonymous().post_call(signing_in))
}

// Returns someone whom the admin has invited, and their account's id.
pub fn invited(name: Str, role: Role = :judge) -> (TestClient, Text) {
  (admin, since) = (signed_in("admin"), checkpoint())
  admin.send(Server.people.invite(name, "{name}@example.com", role))
  anonymous().send(Server.reset.set_password(mailed_code(name, since), "a-password"))
  (signed_in(name), id_of(admin, name))
}

pub fn id_of(staff: TestClient, name: Str) -> Text {
  everyone = staff.send(Server.people.list())
  copy (everyone.first_where(it => it.email == "{name}@example.com") else panic("not listed")).id
}

// Returns the code that ends the link in the newest mail to them.
pub fn mailed_code(name: Str, since: Checkpoint) -> Text {
  to_them: Text = "MAIL {name}@example.com"
  expect becomes_true(20s, () => not since.outgoing_calls(to_them).is_empty())
  line = copy last_as_reply(since.outgoing_calls(to_them)).body.lines()[0]
  Text(line.cut('#').1 else panic("the mail has no link"))
}

// ## A chair's calls

// Returns the id of a new draft with these questions.
pub fn draft_of(
  chair: TestClient,
  wordings: List<Wording>,
  title: Str = "Biology",
  profile: Str = "",
) -> Text {
  id = chair.send(Server.papers.create(Details { title, profile }))
  chair.send(Server.questions.add(id, wordings))
  id
}

pub fn each_worth(points: Points, texts: [Str]) -> List<Wording> {
  texts.map(text => Wording { text, points })
}

// The usual draft, whose questions are worth 2, 3 and 10 points.
pub fn new_draft(chair: TestClient, title: Str = "Biology") -> Text {
  wordings: List<Wording> = [
    Wording { text: "Cells", points: 2 },
    Wording { text: "Enzymes", points: 3 },
    Wording { text: "An essay on {title}", points: 10 },
  ]

  draft_of(chair, wordings, title: title, profile: "Knows the basics.")
}

pub fn removal_of(question: Question) -> Seen<Removal> {
  Seen.of(Removal { id: question.id, wording: question.wording })
}

pub fn open_round_one(chair: TestClient, id: Str) {
  chair.send(Server.rounds.open_first(id, Seen.of(chair.send(Server.questions.list(id)))))
}

// Closes it as a chair who has just been warned.
pub fn close_round_one(chair: TestClient, id: Str) {
  chair.send(Server.rounds.close_first(id, gaps_now(chair, id)))
}

pub fn gaps_now(chair: TestClient, id: Str) -> Map<Text, Int> {
  wanted = chair.send(Server.papers.get(id)).question_count
  unfinished = chair.send(Server.panel.list(id)).filter(judge => judge.estimated < wanted)
  Map.of(unfinished, judge => (judge.id, wanted - judge.estimated))
}

// Takes a paper from round one to this stage, and returns its id. For a draft, that's a copy's.
// `while_revising` is called if the paper gets that far. Round one closes with whatever gaps it
// has, unless `accepted_gaps` gives others.
pub fn take_to(
  stage: Stage,
  chair: TestClient,
  id: Str,
  accepted_gaps: Map<Text, Int>? = none,
  while_revising: fn(),
) -> Text {
  match stage {
    :draft => return chair.send(Server.papers.duplicate(id))
    :first_round => {}
    :withdrawn => chair.send(Server.rounds.withdraw(id))
    :second_round | :finished => {
      chair.send(Server.rounds.close_first(id, accepted_gaps else gaps_now(chair, id)))
      while_revising()
      if stage is :finished { chair.send(Server.rounds.close_second(id)) }
    }
  }

  id
}

// ## A paper and its people

pub data Board {
  chair: TestClient,
  ann: TestClient,
  bo: TestClient,
  cy: TestClient,
  di: TestClient,
  judge_ids: List<Text>,
  id: Text,
  question_ids: List<Text>,
}

// All four judges have accounts, and the first `seats` of them are on the panel.
pub fn open_paper(seats: Int, make_draft: fn(TestClient) -> Text) -> Board {
  (chair, _) = invited("Chair", :chair)
  judges = ["Ann", "Bo", "Cy", "Di"].map(name => invited(name))
  id = make_draft(chair)
  for (_, judge_id) in judges[..seats] { chair.send(Server.panel.add(id, judge_id)) }
  open_round_one(chair, id)
  Board {
    question_ids: chair.send(Server.questions.list(id)).map(question => question.id),
    chair,
    ann: judges[0].0,
    bo: judges[1].0,
    cy: judges[2].0,
    di: judges[3].0,
    judge_ids: judges.map(judge => judge.1),
    id,
  }
}

// Enters scores as a chair whose screen is up to date.
pub fn Board.enter(self, pasted: Str) {
  seen = Seen.of(@chair.send(Server.candidates.receipt(@id)))
  @chair.send(Server.candidates.enter(@id, seen, pasted))
}

pub fn Board.report(self, person: TestClient) -> Report {
  person.send(Server.report.get(@id)) else panic("round one is still open")
}

pub fn Board.open(self, person: TestClient) -> BrowserTab { person.open_tab("/papers/{@id}") }

// Gives a judge's estimates, from the first question on.
pub fn Board.estimate(self, judge: TestClient, counts: [Count]) {
  for i, count in counts {
    judge.send(Server.estimates.set(@question_ids[i], @id, count))
  }
}

// Gives a first estimate its reason.
pub fn Board.explain(self, judge: TestClient, number: Int, reason: Reason) -> Reply {
  reply =
    judge.post_call(Server.estimates.explain(@question_ids[number - 1], @id, Edit.of("", reason)))
  expect reply.status() == 200
  reply
}

pub fn Board.revise(self, judge: TestClient, number: Int, count: Count, reason: Str = "") {
  judge.send(Server.estimates.revise(@question_ids[number - 1], @id, count, reason))
}

// Takes a paper from `with_one_gap` or `with_no_gap` to this stage, with something of every kind
// that it can have there. Ann and Bo give reasons, the chair enters scores, Bo revises, and Cy says
// that he's done.
pub fn Board.moved_to(self, stage: Stage) -> Board {
  for judge in [@ann, @bo] { _ = @explain(judge, 1, "It's taught late.") }
  @enter("K1, 9\nK2, 10\nK3, absent")
  id = take_to(stage, @chair, @id, () => {
    @revise(@bo, 1, 63, reason: "It was in the mock exam.")
    @cy.send(Server.estimates.set_done(@id, true))
  })

  Board { ..self, id }
}

// ## Papers to start from

// Four judges have yet to estimate three questions, which are worth 2, 3 and 10 points.
pub fn in_round_one() -> Board { open_paper(seats: 4, chair => new_draft(chair)) }

// The middle estimates are 62.5, 52.5 and 42.5, which are worth 1.25 + 1.575 + 4.25 = 7.075 points.
// So the pass mark is 8, where the nearest point would be 7, and rounding each question up, 9.
pub fn in_round_two() -> Board {
  board = in_round_one()
  board.estimate(board.ann, [60, 90, 40])
  board.estimate(board.bo, [65, 20, 45])
  board.estimate(board.cy, [60, 75, 10])
  board.estimate(board.di, [70, 30, 50])
  close_round_one(board.chair, board.id)
  board
}

// After three revisions the middles are 62.5, 65 and 52.5, which are worth 1.25 + 1.95 + 5.25 =
// 8.45 points. Di revises nothing.
pub fn finished() -> Board {
  board = in_round_two()
  board.revise(board.bo, 2, 55, reason: "It was in the mock exam.")
  board.revise(board.ann, 3, 100)
  board.revise(board.cy, 3, 55)
  board.chair.send(Server.rounds.close_second(board.id))
  board
}

// Each question is worth 10 points. Ann is the one judge, and has given 20 for each.
pub fn with_one_judge(texts: [Str] = ["Cells", "Enzymes"]) -> Board {
  board = open_paper(seats: 1, chair => draft_of(chair, each_worth(10, texts)))
  board.estimate(board.ann, texts.map(_ => Count(20)))
  board
}

// There are two questions of 10 points, and Di isn't on the panel. Ann has given 20 for the first
// and nothing for the second, Bo 50 and 50, and Cy 80 and 90.
pub fn with_one_gap() -> Board {
  board = open_paper(seats: 3, chair => draft_of(chair, each_worth(10, ["Cells", "Enzymes"])))
  board.estimate(board.ann, [20])
  board.estimate(board.bo, [50, 50])
  board.estimate(board.cy, [80, 90])
  board
}

// The same, once Ann has given 20 for the second too. The middles are 50 and 50, so the pass mark
// is 10 of 20, and the judges' own marks are 4, 10 and 17.
pub fn with_no_gap() -> Board {
  board = with_one_gap()
  board.estimate(board.ann, [20, 20])
  board
}

// A finished paper has one question of 15 points. Its one estimate is 60, so the pass mark is 9.
pub fn with_a_mark_of_9() -> Board {
  board = open_paper(seats: 1, chair => draft_of(chair, each_worth(15, ["Cells"])))
  board.estimate(board.ann, [60])
  close_round_one(board.chair, board.id)
  board.chair.send(Server.rounds.close_second(board.id))
  board
}

// Seven sat, and scored 0, 9, 10, 10, 11, 12 and 20.
pub const eight_candidates =
  "007, 9\n7, 10\nOkafor, Ada, 11\nK4, 12\nK5, Absent\nK6, 0\nK7, 20\nK8, 10\n"

// The provisional mark is 10. Bo's revision will raise it to 12.
pub fn scored_in_round_two() -> Board {
  board = with_no_gap()
  board.enter(eight_candidates)
  close_round_one(board.chair, board.id)
  board
}

pub fn scored_and_finished() -> Board {
  board = scored_in_round_two()
  board.revise(board.bo, 1, 63)
  board.chair.send(Server.rounds.close_second(board.id))
  board
}

// Ann and Bo have changed their estimates to 0, and Cy has cleared his second.
pub fn scored_with_a_mark_of_0() -> Board {
  board = with_no_gap()
  for judge in [board.ann, board.bo] { board.estimate(judge, [0, 0]) }
  board.cy.send(Server.estimates.set(board.question_ids[1], board.id, none))
  close_round_one(board.chair, board.id)
  board.chair.send(Server.rounds.close_second(board.id))
  board.enter(eight_candidates)
  board
}
