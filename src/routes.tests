// Calls that the page wouldn't offer, and calls that meet each other or a crash.
import calls { Edit, Seen }
import tasks
import test_tabs
import server/scenarios { TestClient, anonymous, kill, start, wait }
import ./board {
  Board, close_round_one, finished, gaps_now, in_round_one, in_round_two, invited, removal_of,
  signed_in,
}
import ./main { play }
import ./questions
import ./rounds

with scenarios

// The status that this person gets from each call that would change the paper or its questions.
fn try_editing(board: Board, person: TestClient) -> List<Int> {
  paper = board.chair.send(Server.papers.get(board.id))
  listed = board.chair.send(Server.questions.list(board.id))
  (id, question) = (board.id, listed[0])
  [
    person.post_call(Server.papers.update(id, Edit.of(paper.details, paper.details))),
    person.post_call(Server.papers.delete(Seen.of(paper))),
    person.post_call(Server.questions.add(id, [question.wording])),
    person.post_call(
      Server.questions.update(id, question.id, Edit.of(question.wording, listed[1].wording))
    ),
    person.post_call(Server.questions.move(id, question.id, none)),
    person.post_call(Server.questions.remove(id, removal_of(question))),
    person.post_call(Server.rounds.open_first(id, Seen.of(listed))),
  ].map(reply => Int(reply.status()))
}

// The same for the calls that run round one.
fn try_chairing(board: Board, person: TestClient) -> List<Int> {
  [
    person.post_call(Server.panel.add(board.id, board.judge_ids[3])),
    person.post_call(Server.panel.remove(board.id, board.judge_ids[3])),
    person.post_call(Server.rounds.close_first(board.id, gaps_now(board.chair, board.id))),
    person.post_call(Server.rounds.withdraw(board.id)),
  ].map(reply => Int(reply.status()))
}

test "a visitor, a judge and an admin are each refused what's only for the paper's chair" {
  play(() => {
    board = in_round_one()
    board.estimate(board.ann, [10, 20, 30])
    for (person, status) in [(anonymous(), 401), (copy board.ann, 403), (signed_in("admin"), 404)] {
      expect (try_editing(board, person) + try_chairing(board, person)).all(it => it == status)
      expect person.post_call(Server.papers.duplicate(board.id)).status() == status
    }

    expect board.estimate(board.chair, [10]) fails e and e.kind is :forbidden
  })
}

test "a chair who has handed a paper over can change none of it" {
  play(() => {
    var board = in_round_one()
    board.estimate(board.ann, [10, 20, 30])
    (eve, eve_id) = invited("Eve", :chair)
    old_chair = replace(edit board.chair, eve)
    old_chair.send(Server.papers.hand_over(board.id, eve_id))
    expect (try_editing(board, old_chair) + try_chairing(board, old_chair)).all(it => it == 404)
    expect [
      old_chair.post_call(Server.papers.duplicate(board.id)),
      old_chair.post_call(Server.papers.hand_over(board.id, eve_id)),
      old_chair.post_call(Server.rounds.close_second(board.id)),
      old_chair.post_call(Server.candidates.enter(board.id, Seen.of(none), "K1, 5")),
      old_chair.post_call(Server.candidates.remove(board.id, Seen.of(none))),
    ].all(reply => reply.status() == 404)
  })
}

test "someone who isn't on a paper can read none of it, even once it's finished" with test_tabs {
  play(() => {
    board = finished()
    for outsider in [invited("Eve").0, invited("Other", :chair).0, signed_in("admin")] {
      replies = [
        outsider.post_call(Server.papers.get(board.id)),
        outsider.post_call(Server.questions.list(board.id)),
        outsider.post_call(Server.panel.list(board.id)),
        outsider.post_call(Server.panel.addresses(board.id)),
        outsider.post_call(Server.estimates.mine(board.id)),
        outsider.post_call(Server.report.get(board.id)),
        outsider.post_call(Server.candidates.receipt(board.id)),
      ]

      expect replies.all(reply => reply.status() == 404)
      expect outsider.send(Server.papers.list()).is_empty()
      expect board.open(outsider)
        .is_visible("That paper doesn't exist, or you aren't on its panel.")
    }
  })
}

test "nothing is taken before its round" {
  play(() => {
    board = in_round_one()
    board.estimate(board.ann, [10, 20, 30])
    too_early = "That wasn't saved, because round one is under way."
    expect board.revise(board.ann, 1, 50) fails e and e.message == too_early
    expect board.ann.send(Server.estimates.set_done(board.id, true)) fails e
      and e.message == too_early
    expect board.chair.send(Server.rounds.close_second(board.id)) fails e and e.message == too_early
    expect try_editing(board, board.chair).all(status => status == 400)
  })
}

test "once round one has closed, not even the chair can change what it was about" {
  play(() => {
    board = if each(true, false) { in_round_two() } else { finished() }
    before = board.report(board.chair)
    expect (try_editing(board, board.chair) + try_chairing(board, board.chair)).all(it => it == 400)
    expect board.report(board.chair) == before
  })
}

test "an estimate that the closing overtakes is refused, and its judge is told" with test_tabs {
  play(() => {
    board = in_round_one()
    board.estimate(board.ann, [10, 20, 30])
    tab = board.open(board.ann)
    tab.set_network(:late_request(1s))
    tab.type("Slider for question 1", "95")
    close_round_one(board.chair, board.id)
    wait(5s)
    expect tab.screen().contains("That wasn't saved, because round one has closed.")
    expect tab.is_visible("You said 10")
  })
}

test "of two revisions that race each other and the closing, only an accepted one counts" {
  play(() => {
    board = in_round_two()
    replies = simulate(only: [], () => tasks.map_index(3, i => {
      if i == 2 {
        return board.chair.post_call(Server.rounds.close_second(board.id))
      }

      board.ann.post_call(Server.estimates.revise(board.question_ids[0], board.id, i, ""))
    }))

    accepted = [0, 1].filter(i => replies[i].status() == 200)
    expect accepted.size <= 1 and replies[2].status() == 200
    anns = board.report(board.ann).findings[0].opinions.filter(it => it.is_mine)
    expect anns[0].count == (accepted.first() else 60)
    expect board.revise(board.bo, 1, 0) fails e and e.message.contains("both rounds have closed")
  })
}

test "a revision is saved once, even if the server crashes or its disk fails" {
  set_time_limit(5m)
  play(() => {
    board = in_round_two()
    same_call = board.ann.with_header("idempotency-key", "first-revision")
    revising = Server.estimates.revise(board.question_ids[2], board.id, 0, "")
    _ = simulate(() => same_call.post_call(revising))
    same_call.send(revising)
    expect board.revise(board.ann, 3, 5) fails e and e.message.contains("already revised")
  })
}

test "a finished paper is the same after a restart" {
  play(() => {
    board = finished()
    before = board.report(board.chair)
    kill()
    start([])
    expect board.report(board.chair) == before and before.pass_mark == 9
  })
}
