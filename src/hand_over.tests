// Handing a paper to another chair.
import calls { Seen }
import tasks
import server/scenarios { TestClient, anonymous, checkpoint, kill, start, wait }
import ./account { signed_in }
import ./board { Board, with_no_gap }
import ./candidates
import ./estimates
import ./main { play }
import ./panel
import ./papers
import ./pass_list
import ./people { id_of, invited }
import ./questions
import ./report
import ./rounds { close_round_one }
import ./rows { Stage, Wording }

with scenarios

// Dee chairs the paper, which is in round one. Eve is another chair.
data Office { board: Board, dee: TestClient, dee_id: Text, eve: TestClient, eve_id: Text }

fn new_office() -> Office {
  (board, (eve, eve_id)) = (with_no_gap(), invited("Eve", :chair))
  Office { dee: board.chair, dee_id: id_of(eve, "Chair"), board, eve, eve_id }
}

fn Board.hand(self, from: TestClient, to_id: Str) { from.send(Server.papers.hand_over(@id, to_id)) }

// Takes the paper from round one to this stage, with scores where it can have them. For a draft,
// it's a copy.
fn Board.moved_to(self, stage: Stage) -> Board {
  _ = @explain(@ann, 1, "It's taught late.")
  @enter("K1, 9\nK2, 10\nK3, absent")
  if stage is :draft {
    return Board { ..self, id: @chair.send(Server.papers.duplicate(@id)) }
  }

  if stage is :withdrawn { @chair.send(Server.rounds.withdraw(@id)) }
  if stage.is_past_round_one() {
    close_round_one(@chair, @id)
    @revise(@bo, 1, 63, reason: "It was in the mock exam.")
    @ann.send(Server.estimates.set_done(@id, true))
  }

  if stage is :finished { @chair.send(Server.rounds.close_second(@id)) }
  self
}

// The status and body of each query about the paper, with its chair's name left out.
fn Board.replies(self, person: TestClient) -> List<(Int, Text)> {
  [
    person.post_call(Server.papers.get(@id)),
    person.post_call(Server.questions.list(@id)),
    person.post_call(Server.panel.list(@id)),
    person.post_call(Server.panel.addresses(@id)),
    person.post_call(Server.estimates.mine(@id)),
    person.post_call(Server.report.get(@id)),
    person.post_call(Server.candidates.receipt(@id)),
    person.post_call(Server.candidates.list(@id)),
    person.post_call(Server.pass_list.get(@id)),
  ].map(reply => (Int(reply.status()), reply.body.replace(`"Eve"`, `"Chair"`)))
}

test "at every stage, the new chair is sent what the old one was, and each judge the same" {
  set_time_limit(5m)
  stage = Stage.all[each(0..Stage.all.size)]
  play(() => {
    Office { board: open, dee, dee_id, eve, eve_id } = new_office()
    board = open.moved_to(stage)
    before = [dee, eve, board.ann, board.bo].map(person => board.replies(person))
    expect before[1].all(reply => reply.0 == 404)

    wait(1h)
    since = checkpoint()
    board.hand(dee, eve_id)
    expect [eve, dee, board.ann, board.bo].map(person => board.replies(person)) == before
    board.hand(eve, dee_id)
    expect [dee, eve, board.ann, board.bo].map(person => board.replies(person)) == before
    wait(1m)
    expect since.outgoing_calls("MAIL").is_empty()
  })
}

test "a hand-over that can't be made is refused with the reason" {
  play(() => {
    Office { board, dee, dee_id, eve, eve_id } = new_office()
    (admin, (_, left_id)) = (signed_in("admin"), invited("Left", :chair))
    admin.send(Server.people.set_disabled(left_id, true))
    admin.send(Server.people.invite("New", "New@example.com", :chair))
    before = board.replies(dee)
    for (to_id, reason) in [
      (dee_id, "You already chair this paper."),
      (board.judge_ids[3], "Only a chair or an admin can take over a paper."),
      (left_id, "That person's account has been disabled."),
      (id_of(admin, "New"), "That person hasn't accepted their invitation yet."),
      ("nobody", "That person's account has been removed."),
    ] {
      expect board.hand(dee, to_id) fails e and e.message == reason
    }

    handing = Server.papers.hand_over(board.id, eve_id)
    expect [board.ann, eve, admin, anonymous()].map(it => Int(it.post_call(handing).status()))
      == [403, 404, 404, 401]
    expect board.hand(admin, id_of(admin, "admin")) fails e and e.kind is :not_found
    expect board.replies(dee) == before and dee.send(Server.papers.get(board.id)).is_chair
  })
}

test "a chair who is on the panel can't be given the paper, at any stage" {
  set_time_limit(5m)
  stage = Stage.all[each(0..Stage.all.size)]
  play(() => {
    Office { board: open, dee, eve, eve_id, .. } = new_office()
    dee.send(Server.panel.add(open.id, eve_id))
    board = open.moved_to(stage)
    expect board.hand(dee, eve_id) fails e
      and e.message == "That person is on this paper's panel, so they can't chair it."

    if stage is :draft | :first_round {
      dee.send(Server.panel.remove(board.id, eve_id))
      board.hand(dee, eve_id)
      expect eve.send(Server.papers.get(board.id)).is_chair
    }
  })
}

test "an old chair who is put on the panel is sent only what any judge is" {
  play(() => {
    Office { board, dee, dee_id, eve, eve_id } = new_office()
    board.enter("K1, 9")
    board.hand(dee, eve_id)
    for id in [dee_id, board.judge_ids[3]] { eve.send(Server.panel.add(board.id, id)) }
    expect board.replies(dee) == board.replies(board.di)
    expect board.hand(dee, dee_id) fails e and e.kind is :forbidden
    expect board.hand(eve, dee_id) fails e and e.message.contains("on this paper's panel")
  })
}

test "a withdrawn paper and its copy are handed over apart" {
  play(() => {
    Office { board, dee, dee_id, eve, eve_id } = new_office()
    dee.send(Server.rounds.withdraw(board.id))
    board.hand(dee, eve_id)
    copy_id = eve.send(Server.papers.duplicate(board.id))
    eve.send(Server.questions.add(copy_id, [Wording { text: "Genes", points: 5 }]))
    eve.send(Server.papers.hand_over(copy_id, dee_id))

    (dees, eves) = (dee.send(Server.papers.list()), eve.send(Server.papers.list()))
    expect dees.map(it => (it.paper.stage, it.paper.question_count)) == [(:draft, 3)]
    expect eves.map(it => (it.paper.stage, it.paper.question_count)) == [(:withdrawn, 2)]
    expect (dees + eves).all(it => it.paper.is_chair)
  })
}

test "of two hand-overs that race, one is accepted, and never to someone just put on the panel" {
  play(() => {
    Office { board, dee, eve, eve_id, .. } = new_office()
    admin = signed_in("admin")
    admin_id = id_of(admin, "admin")
    accepted = simulate(only: [], () => tasks.map_index(3, i => {
      reply = match i {
        0 => dee.post_call(Server.papers.hand_over(board.id, eve_id))
        1 => dee.post_call(Server.papers.hand_over(board.id, admin_id))
        else => dee.post_call(Server.panel.add(board.id, eve_id))
      }

      reply.status() == 200
    }))

    expect accepted[0] != accepted[1] and not (accepted[0] and accepted[2])
    chairs =
      [eve, admin, dee].map(it => it.send(Server.papers.list()).any(row => row.paper.is_chair))
    expect chairs == [accepted[0], accepted[1], false]
  })
}

test "a paper has one chair, even if the server crashes or its disk fails as it's handed over" {
  set_time_limit(5m)
  play(() => {
    Office { board, dee, eve, eve_id, .. } = new_office()
    same_call = dee.with_header("idempotency-key", "hand-over")
    _ = simulate(() => same_call.post_call(Server.papers.hand_over(board.id, eve_id)))
    expect [dee, eve].sum(it => it.send(Server.papers.list()).size) == 1
    board.hand(same_call, eve_id)
    expect [dee, eve].map(it => it.send(Server.papers.list()).size) == [0, 1]
  })
}
