// Handing a paper to another chair.
import calls { Seen }
import tasks
import test_tabs { BrowserTab, css }
import server/scenarios { TestClient, anonymous, becomes_true, checkpoint, kill, start, wait }
import ./board {
  Board, close_round_one, draft_of, each_worth, id_of, invited, open_round_one, signed_in,
  with_no_gap, with_one_judge,
}
import ./browsing { download_pass_list, expect_to_fit }
import ./candidates
import ./estimates
import ./main { play }
import ./panel
import ./papers
import ./pass_list
import ./people
import ./questions
import ./report
import ./rounds
import ./rows { Stage, Wording }

with scenarios

// Dee chairs the paper, which is in round one. Eve is another chair.
data Office { board: Board, dee: TestClient, dee_id: Text, eve: TestClient, eve_id: Text }

fn new_office() -> Office {
  (board, (eve, eve_id)) = (with_no_gap(), invited("Eve", :chair))
  Office { dee: board.chair, dee_id: id_of(eve, "Chair"), board, eve, eve_id }
}

fn Board.hand(self, from: TestClient, to_id: Str) { from.send(Server.papers.hand_over(@id, to_id)) }

// The status and body of each query about the paper, leaving out who chairs it and who has.
fn Board.replies(self, person: TestClient) -> List<(Int, Text)> {
  [
    person.post_call(Server.papers.get(@id)),
    person.post_call(Server.questions.list(@id)),
    person.post_call(Server.panel.list(@id)),
    person.post_call(Server.panel.addresses(@id)),
    person.post_call(Server.estimates.mine(@id)),
    person.post_call(Server.report.get(@id)),
    person.post_call(Server.candidates.receipt(@id)),
    person.post_call(Server.candidates.list(@id)),
    person.post_call(Server.pass_list.get(@id)),
  ].map(reply => (Int(reply.status()), reply.body.replace(`"Eve"`, `"Chair"`)))
}

test "at every stage, the new chair is sent what the old one was, and each judge the same" {
  set_time_limit(5m)
  stage = Stage.all[each(0..Stage.all.size)]
  play(() => {
    Office { board: open, dee, dee_id, eve, eve_id } = new_office()
    board = open.moved_to(stage)
    before = [dee, eve, board.ann, board.bo, board.cy].map(person => board.replies(person))
    expect before[1].all(reply => reply.0 == 404)

    wait(1h)
    since = checkpoint()
    board.hand(dee, eve_id)
    expect [eve, dee, board.ann, board.bo, board.cy].map(person => board.replies(person)) == before
    board.hand(eve, dee_id)
    expect [dee, eve, board.ann, board.bo, board.cy].map(person => board.replies(person)) == before
    wait(1m)
    expect since.outgoing_calls("MAIL").is_empty()
  })
}

test "a hand-over that can't be made is refused with the reason" {
  play(() => {
    Office { board, dee, dee_id, eve, eve_id } = new_office()
    (admin, (_, left_id)) = (signed_in("admin"), invited("Left", :chair))
    admin.send(Server.people.set_disabled(left_id, true))
    admin.send(Server.people.invite("New", "New@example.com", :chair))
    before = board.replies(dee)
    for (to_id, reason) in [
      (dee_id, "You already chair this paper."),
      (board.judge_ids[3], "Only a chair or an admin can take over a paper."),
      (left_id, "That person's account has been disabled."),
      (id_of(admin, "New"), "That person hasn't accepted their invitation yet."),
      ("nobody", "That person's account has been removed."),
    ] {
      expect board.hand(dee, to_id) fails e and e.message == reason
    }

    handing = Server.papers.hand_over(board.id, eve_id)
    expect [board.ann, eve, admin, anonymous()].map(it => Int(it.post_call(handing).status()))
      == [403, 404, 404, 401]
    for id in [board.id, "no such paper"] {
      expect admin.send(Server.papers.hand_over(id, id_of(admin, "admin"))) fails e
        and e.kind is :not_found
        and e.message == "Only a paper's present chair can hand it over."
    }

    expect board.replies(dee) == before and dee.send(Server.papers.get(board.id)).is_chair
  })
}

test "a chair who is on the panel can't be given the paper, at any stage" {
  set_time_limit(5m)
  stage = Stage.all[each(0..Stage.all.size)]
  play(() => {
    Office { board: open, dee, eve, eve_id, .. } = new_office()
    dee.send(Server.panel.add(open.id, eve_id))
    board = open.moved_to(stage)
    expect board.hand(dee, eve_id) fails e
      and e.message == "That person is on this paper's panel, so they can't chair it."

    if stage is :draft | :first_round {
      dee.send(Server.panel.remove(board.id, eve_id))
      board.hand(dee, eve_id)
      expect eve.send(Server.papers.get(board.id)).is_chair
    }
  })
}

test "a draft's old chair who is put on the panel is sent only what any judge is" {
  play(() => {
    Office { board: open, dee, dee_id, eve, eve_id } = new_office()
    board = Board { ..open.moved_to(:draft), chair: eve }
    board.hand(dee, eve_id)
    open_round_one(eve, board.id)
    board.enter("K1, 9")
    for id in [dee_id, board.judge_ids[3]] { eve.send(Server.panel.add(board.id, id)) }
    expect board.replies(dee) == board.replies(board.di)
    expect board.hand(dee, dee_id) fails e and e.kind is :forbidden
    expect board.hand(eve, dee_id) fails e and e.message.contains("on this paper's panel")
  })
}

test "a judge carries on across a hand-over, with a reason half written" with test_tabs {
  play(() => {
    Office { board, dee, eve, eve_id, .. } = new_office()
    tab = board.open(board.ann)
    tab.click("Add a reason for question 1")
    tab.type("Your reason", "It's taught late.")
    board.hand(dee, eve_id)
    expect becomes_true(1s, () => tab.screen().contains("Chaired by Eve"))
    tab.click("Save reason")
    close_round_one(eve, board.id)
    expect board.report(eve).findings[0].opinions[0].first.reason == "It's taught late."
  })
}

test "a withdrawn paper and its copy are handed over apart" {
  play(() => {
    Office { board, dee, dee_id, eve, eve_id } = new_office()
    dee.send(Server.rounds.withdraw(board.id))
    board.hand(dee, eve_id)
    copy_id = eve.send(Server.papers.duplicate(board.id))
    eve.send(Server.questions.add(copy_id, [Wording { text: "Genes", points: 5 }]))
    eve.send(Server.papers.hand_over(copy_id, dee_id))

    (dees, eves) = (dee.send(Server.papers.list()), eve.send(Server.papers.list()))
    expect dees.map(it => (it.paper.stage, it.paper.question_count)) == [(:draft, 3)]
    expect eves.map(it => (it.paper.stage, it.paper.question_count)) == [(:withdrawn, 2)]
    expect (dees + eves).all(it => it.paper.is_chair)
  })
}

test "of two hand-overs that race, one is accepted, and never to someone just put on the panel" {
  play(() => {
    Office { board, dee, eve, eve_id, .. } = new_office()
    admin = signed_in("admin")
    admin_id = id_of(admin, "admin")
    accepted = simulate(only: [], () => tasks.map_index(3, i => {
      reply = match i {
        0 => dee.post_call(Server.papers.hand_over(board.id, eve_id))
        1 => dee.post_call(Server.papers.hand_over(board.id, admin_id))
        else => dee.post_call(Server.panel.add(board.id, eve_id))
      }

      reply.status() == 200
    }))

    expect accepted[0] != accepted[1] and not (accepted[0] and accepted[2])
    chairs =
      [eve, admin, dee].map(it => it.send(Server.papers.list()).any(row => row.paper.is_chair))
    expect chairs == [accepted[0], accepted[1], false]
  })
}

test "a paper has one chair, even if the server crashes or its disk fails as it's handed over" {
  set_time_limit(5m)
  play(() => {
    Office { board, dee, eve, eve_id, .. } = new_office()
    same_call = dee.with_header("idempotency-key", "hand-over")
    _ = simulate(() => same_call.post_call(Server.papers.hand_over(board.id, eve_id)))
    expect [dee, eve].sum(it => it.send(Server.papers.list()).size) == 1
    board.hand(same_call, eve_id)
    expect [dee, eve].map(it => it.send(Server.papers.list()).size) == [0, 1]
  })
}

// ## Through the page

// Stops at the question that asks whether they're sure.
fn choose(tab: BrowserTab, name: Str) {
  tab.click("Hand over")
  tab.click(css("[role=option]", showing: "{name}@example.com"))
}

fn hand_by_page(tab: BrowserTab, name: Str) {
  choose(tab, name)
  tab.click("Hand it over")
}

const no_such_paper = "That paper doesn't exist, or you aren't on its panel."

test "a paper moves from one chair's list to the other's, and open screens follow" with test_tabs {
  set_time_limit(5m)
  play(() => {
    Office { board, dee, eve, .. } = new_office()
    (desk, eves, anns) = (board.open(dee), eve.open_tab("/"), board.open(board.ann))
    expect not anns.is_visible("Hand over")
    choose(desk, "Eve")
    expect desk.screen().contains("Eve (Eve@example.com) will be its chair at once")
      and desk.screen().contains("You'll lose the paper")
    desk.click("Cancel")
    expect dee.send(Server.papers.get(board.id)).is_chair

    hand_by_page(desk, "Eve")
    expect desk.address() == "/" and desk.is_visible("You have no papers yet.")
    expect becomes_true(1s, () => {
      eves.is_visible("You chair this") and anns.screen().contains("Chaired by Eve")
    })

    expect board.open(dee).is_visible(no_such_paper)
    kill()
    start([])
    expect board.open(dee).is_visible(no_such_paper) and dee.send(Server.papers.list()).is_empty()

    tab = board.open(eve)
    tab.click("Close round one")
    tab.click("Close the round")
    expect tab.is_visible("Provisional pass mark") and tab.is_visible("10 of 20 points")
  })
}

test "an admin who takes over in round two closes it, and a revision counts" with test_tabs {
  play(() => {
    board = with_no_gap()
    close_round_one(board.chair, board.id)
    board.revise(board.bo, 1, 63)
    hand_by_page(board.open(board.chair), "admin")

    tab = board.open(signed_in("admin"))
    expect tab.is_visible("Provisional pass mark") and tab.is_visible("10 of 20 points")
    tab.click("Close round two")
    tab.click("Set the pass mark")
    expect tab.texts(css(".sum")) == ["Total 11.300, rounded up to 12"]
    expect tab.texts(css(".judges td")).join(" ")
      == "Ann Ann@example.com 2 0 4 Bo Bo@example.com 2 1 12 Cy Cy@example.com 2 0 17"
  })
}

test "a finished paper keeps its mark and its times, and its pass list goes with it"
    with test_tabs {
  play(() => {
    Office { board, dee, eve, .. } = new_office()
    board.enter("K1, 9\nK2, 10\nK3, absent")
    close_round_one(dee, board.id)
    dee.send(Server.rounds.close_second(board.id))
    wait(1h)
    hand_by_page(board.open(dee), "Eve")

    tab = board.open(eve)
    expect tab.is_visible("The pass mark of 10 passes 1, or 50.0%")
    expect tab.is_visible("Chaired by Eve · Set Mar 1, 2027, 9:00 AM")
    expect tab.screen().contains("Scores entered Mar 1, 2027, 9:00 AM")
    expect download_pass_list(tab)[4..] == ["K1|9|Fail", "K2|10|Pass", "K3||Absent"]
    expect dee.send(Server.candidates.list(board.id)) fails e and e.kind is :not_found
    expect dee.send(Server.pass_list.get(board.id)) fails e and e.kind is :not_found
  })
}

test "a tab that's behind can't hand the paper on, or close its round" with test_tabs {
  is_closing = each(false, true)
  play(() => {
    Office { board, dee, eve, .. } = new_office()
    (first, second) = (board.open(dee), board.open(dee))
    if is_closing { second.click("Close round one") } else { choose(second, "admin") }
    second.set_network(:late_request(5s))
    second.click(if is_closing { "Close the round" } else { "Hand it over" })
    hand_by_page(first, "Eve")
    wait(1m)

    expect second.is_visible(no_such_paper)
    paper = eve.send(Server.papers.get(board.id))
    expect paper.is_chair and paper.stage is :first_round
    expect signed_in("admin").send(Server.papers.list()).is_empty()
  })
}

test "the old chair's other tab loses the paper, and says why it can't hand it on" with test_tabs {
  play(() => {
    Office { board, dee, eve_id, .. } = new_office()
    tab = board.open(dee)
    choose(tab, "admin")
    board.hand(dee, eve_id)
    expect becomes_true(1s, () => tab.is_visible(no_such_paper))
    expect not tab.screen().contains("Enzymes")
    tab.click("Hand it over")
    expect tab.screen().contains("Only a paper's present chair can hand it over.")
  })
}

test "a hand-over whose reply is lost isn't reported as refused" with test_tabs {
  play(() => {
    Office { board, dee, eve, .. } = new_office()
    tab = board.open(dee)
    choose(tab, "Eve")
    tab.set_network(:lost_reply(1))
    tab.click("Hand it over")
    wait(1m)
    expect tab.address() == "/" and not tab.screen().contains(no_such_paper)
    expect eve.send(Server.papers.get(board.id)).is_chair
  })
}

test "the page offers only those who could take over, and says why if that has changed"
    with test_tabs {
  play(() => {
    Office { board, dee, eve_id, .. } = new_office()
    admin = signed_in("admin")
    admin.send(Server.people.set_disabled(invited("Left", :chair).1, true))
    admin.send(Server.people.invite("New", "New@example.com", :chair))
    dee.send(Server.panel.add(board.id, invited("Seated", :chair).1))
    tab = board.open(dee)
    tab.click("Hand over")
    expect tab.texts(css("dialog [role=option]"))
      == ["Admin admin@example.com", "Eve Eve@example.com"]
    tab.type("New chair", "seated")
    expect tab.is_visible("Nobody who could take it over was found.")
    tab.type("New chair", "eve")
    tab.press("enter")

    admin.send(Server.people.set_disabled(eve_id, true))
    tab.click("Hand it over")
    expect tab.screen().contains("That person's account has been disabled.")
    expect tab.is_visible("Close round one")
  })
}

test "a long address fits on a phone as the paper is handed over, and isn't printed"
    with test_tabs {
  set_time_limit(5m)
  play(() => {
    board = with_no_gap().moved_to(:finished)
    _ = invited("w".repeat(64), :chair)
    tab = board.open(board.chair)
    tab.resize(360, 740)
    for step in [css("button", text: "Hand over"), css("[role=option]", showing: "www")] {
      tab.click(step)
      expect_to_fit(tab, "dialog[open]")
      tab.set_printing(true)
      expect not tab.screen().contains("www") and not tab.screen().contains("Hand")
      tab.set_printing(false)
    }
  })
}

// ## Earlier chairs

const has_chaired =
  "That person has chaired this paper since round one opened, so they can't judge it."

fn offered_as_judges(chair: TestClient, id: Str) -> List<Text> {
  tab = chair.open_tab("/papers/{id}")
  tab.type("Add a judge", "example")
  tab.texts(css("[role=option] > span")).sorted()
}

test "nobody who has chaired a paper in round one can judge it, but they can judge its copy"
    with test_tabs {
  play(() => {
    board = with_one_judge()
    ((eve, eve_id), (fay, fay_id)) = (invited("Eve", :chair), invited("Fay", :chair))
    (dee, dee_id) = (board.chair, id_of(eve, "Chair"))
    board.enter("K1, 9")
    board.hand(dee, eve_id)
    eve.send(
      Server.candidates.remove(board.id, Seen.of(eve.send(Server.candidates.receipt(board.id))))
    )
    board.hand(eve, fay_id)
    for _ in 0..2 {
      for id in [dee_id, eve_id] {
        expect fay.send(Server.panel.add(board.id, id)) fails e and e.message == has_chaired
      }

      kill()
      start([])
    }

    expect board.ann.send(Server.panel.past_chairs(board.id)).is_empty()
    expect offered_as_judges(fay, board.id) == ["Admin", "Bo", "Cy", "Di"]
    fay.send(Server.panel.add(board.id, id_of(fay, "admin")))
    board.hand(fay, dee_id)
    for id in [eve_id, fay_id] {
      expect dee.send(Server.panel.add(board.id, id)) fails e and e.message == has_chaired
    }

    dee.send(Server.rounds.withdraw(board.id))
    copy_id = dee.send(Server.papers.duplicate(board.id))
    expect offered_as_judges(dee, copy_id) == ["Bo", "Cy", "Di", "Eve", "Fay"]
    dee.send(Server.panel.add(copy_id, eve_id))
    expect dee.send(Server.panel.list(copy_id)).map(it => it.name) == ["Admin", "Ann", "Eve"]
  })
}

test "a past chair is refused as disabled, and then still as a past chair once she's a judge" {
  play(() => {
    Office { board, dee, dee_id, eve, eve_id } = new_office()
    (admin, seating) = (signed_in("admin"), Server.panel.add(board.id, dee_id))
    board.hand(dee, eve_id)
    admin.send(Server.people.set_disabled(dee_id, true))
    expect eve.send(seating) fails e
      and e.message == "That person's account has been disabled or removed."

    admin.send(Server.people.set_disabled(dee_id, false))
    admin.send(Server.people.set_role(dee_id, :judge))
    expect eve.send(seating) fails e and e.message == has_chaired
  })
}

test "chairing only a draft keeps nobody off its panel" with test_tabs {
  play(() => {
    ((dee, dee_id), (_, ann_id)) = (invited("Dee", :chair), invited("Ann"))
    ((eve, eve_id), (fay, fay_id)) = (invited("Eve", :chair), invited("Fay", :chair))
    id = draft_of(dee, each_worth(10, ["Cells"]))
    dee.send(Server.papers.hand_over(id, eve_id))
    eve.send(Server.panel.add(id, ann_id))
    open_round_one(eve, id)
    eve.send(Server.papers.hand_over(id, fay_id))

    expect fay.send(Server.panel.add(id, eve_id)) fails e and e.message == has_chaired
    expect offered_as_judges(fay, id) == ["Admin", "Dee"]
    fay.send(Server.panel.add(id, dee_id))
    expect dee.send(Server.papers.get(id)).is_my_turn
  })
}

test "a chair who opens round one and hands over at once is barred just if it opened" {
  play(() => {
    Office { board: open, dee, dee_id, eve, eve_id } = new_office()
    id = open.moved_to(:draft).id
    seen = Seen.of(dee.send(Server.questions.list(id)))
    accepted = simulate(only: [], () => tasks.map_index(3, i => {
      reply = match i {
        0 => dee.post_call(Server.rounds.open_first(id, seen))
        1 => dee.post_call(Server.papers.hand_over(id, eve_id))
        else => eve.post_call(Server.panel.add(id, dee_id))
      }

      reply.status() == 200
    }))

    expect accepted[1] and not (accepted[0] and accepted[2])
    expect (eve.post_call(Server.panel.add(id, dee_id)).status() == 200) == not accepted[0]
  })
}
