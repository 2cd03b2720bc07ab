import tasks
import test_tabs { BrowserTab, css }
import server/scenarios { TestClient, becomes_true }
import ./board {
  Board, gaps_now, in_round_one, in_round_two, invited, new_draft, open_round_one, removal_of,
  signed_in, with_one_gap,
}
import ./estimates
import ./main { play }
import ./panel
import ./papers
import ./people
import ./questions
import ./rows { Count, Details }
import ./report

with scenarios

test "a paper reaches its judges when the chair opens round one" with test_tabs {
  play(() => {
    ((chair, _), (ann, ann_id)) = (invited("Chair", :chair), invited("Ann"))
    id = new_draft(chair)
    (desk, home) = (chair.open_tab("/papers/{id}"), ann.open_tab("/"))
    expect desk.is_disabled("Open round one")
    chair.send(Server.panel.add(id, ann_id))
    desk.reload()
    expect home.is_visible("You have no papers yet.")

    desk.click("Open round one")
    desk.click("Open the round")
    expect desk.is_visible("Judges finished: 0 of 1")
    expect desk.texts(css("[aria-current=step] b")) == ["Round one"]
    expect becomes_true(5s, () => home.texts(css("li h3")) == ["Biology"])
  })
}

test "round one needs a judge, and the questions that the chair saw" {
  play(() => {
    ((chair, _), (_, ann_id)) = (invited("Chair", :chair), invited("Ann"))
    blank = chair.send(Server.papers.create(Details { title: "Blank", profile: "" }))
    expect open_round_one(chair, blank) fails e and e.message == "Add a question first."

    id = new_draft(chair)
    expect open_round_one(chair, id) fails e and e.message == "Put a judge on the panel first."
    chair.send(Server.panel.add(id, ann_id))
    seen = chair.send(Server.questions.list(id))
    chair.send(Server.questions.remove(id, removal_of(seen[0])))
    expect chair.send(Server.rounds.open_first(id, Seen.of(seen))) fails e
      and e.code == "changed_elsewhere"
  })
}

test "the chair is warned of missing estimates, and can't leave a question with none"
    with test_tabs {
  play(() => {
    board = in_round_one()
    board.estimate(board.ann, [10, 20])
    tab = board.open(board.chair)
    tab.click("Close round one")
    tab.click("Close the round")
    expect tab.screen().contains("until every question has at least one estimate")

    board.estimate(board.bo, [10, 20, 30])
    tab.reload()
    tab.click("Close round one")
    expect tab.screen()
      .contains("This leaves out 7 estimates that Ann, Cy, and Di can't give later.")
    tab.click("Close the round")
    expect tab.texts(css("[aria-current=step] b")) == ["Round two"]
  })
}

test "round one stays open if an estimate was cleared after the chair looked" {
  play(() => {
    board = in_round_one()
    board.estimate(board.ann, [10, 20, 30])
    board.estimate(board.bo, [10, 20, 30])
    warned = gaps_now(board.chair, board.id)
    board.bo.send(Server.estimates.set(board.question_ids[0], board.id, none))
    expect board.chair.send(Server.rounds.close_first(board.id, warned)) fails e
      and e.message.contains("the round is still open")
  })
}

const still_open =
  "A judge is missing more estimates than when you were warned, so the round is still open."

fn warns_of(tab: BrowserTab, left_out: Str) -> Bool {
  tab.screen().contains("This leaves out {left_out} can't give later.")
}

test "round one stays open if one judge fills a gap and another makes one" with test_tabs {
  play(() => {
    board = with_one_gap()
    tab = board.open(board.chair)
    tab.click("Close round one")
    expect warns_of(tab, "1 estimate that Ann")
    board.estimate(board.ann, [20, 20])
    board.cy.send(Server.estimates.set(board.question_ids[1], board.id, none))
    tab.click("Close the round")
    expect board.chair.send(Server.report.get(board.id)) is none
    expect tab.screen().contains(still_open) and tab.count(css(".spread")) == 0

    tab.click("Close round one")
    expect warns_of(tab, "1 estimate that Cy")
    tab.click("Cancel")
    board.estimate(board.cy, [80, 90])
    tab.click("Close round one")
    tab.click("Close the round")
    expect tab.is_visible("Provisional pass mark") and tab.is_visible("10 of 20 points")
  })
}

test "round one closes if a judge's gap has only moved to another question" with test_tabs {
  play(() => {
    board = with_one_gap()
    tab = board.open(board.chair)
    tab.click("Close round one")
    board.estimate(board.ann, [20, 20])
    board.ann.send(Server.estimates.set(board.question_ids[0], board.id, none))
    tab.click("Close the round")
    expect board.report(board.chair).findings.map(it => it.middle) == [65, 50]
    expect tab.is_visible("Provisional pass mark") and tab.is_visible("12 of 20 points")
  })
}

test "round one stays open if a judge has joined since the warning" with test_tabs {
  play(() => {
    board = with_one_gap()
    board.ann.send(Server.estimates.set(board.question_ids[0], board.id, none))
    (tab, other_tab) = (board.open(board.chair), board.open(board.chair))
    tab.click("Close round one")
    expect warns_of(tab, "2 estimates that Ann")
    board.estimate(board.ann, [20, 20])
    other_tab.type("Add a judge", "di@")
    other_tab.press("enter")
    expect becomes_true(5s, () => other_tab.is_visible("Judges finished: 3 of 4"))
    tab.click("Close the round")
    expect board.chair.send(Server.report.get(board.id)) is none
    expect tab.screen().contains(still_open)
    tab.click("Close round one")
    expect warns_of(tab, "2 estimates that Di")
  })
}

// Which of the two questions a judge has estimated, or none if they aren't on the panel.
type Progress = [Bool; 2]?
data Course { at_warning: Progress, at_close: Progress }

fn lacking(progress: Progress) -> Int { progress?.count(is_given => not is_given) else 0 }

// Bo stays as he is, so every question has an estimate. The chair doesn't wait for their screen to
// catch up.
test "round one closes just when no judge lacks more than when the warning appeared" (
  ann: Course,
  cy: Course,
) with test_tabs {
  set_time_limit(10m)
  play(() => {
    board = with_one_gap()
    tab = board.open(board.chair)
    set_progress(board, ann.at_warning, cy.at_warning)
    tab.click("Close round one")
    set_progress(board, ann.at_close, cy.at_close)
    tab.click("Close the round")

    may_close = [ann, cy].all(it => lacking(it.at_close) <= lacking(it.at_warning))
    expect (board.chair.send(Server.papers.get(board.id)).stage is :second_round) == may_close
    expect tab.screen().contains(still_open) == not may_close
  })
}

fn set_progress(board: Board, ann: Progress, cy: Progress) {
  for (judge, seat, progress) in [(copy board.ann, 0, ann), (copy board.cy, 2, cy)] {
    board.chair.send(Server.panel.add(board.id, board.judge_ids[seat]))
    for i, is_given in progress else [false, false] {
      count: Count? = if is_given { 40 } else { none }
      judge.send(Server.estimates.set(board.question_ids[i], board.id, count))
    }

    if progress is none {
      board.chair.send(Server.panel.remove(board.id, board.judge_ids[seat]))
    }
  }
}

test "an estimate that's cleared as the round closes is either refused or keeps it open" {
  play(() => {
    board = with_one_gap()
    closing = Server.rounds.close_first(board.id, gaps_now(board.chair, board.id))
    statuses = simulate(only: [], () => tasks.map_index(3, i => match i {
      0 => board.chair.post_call(closing).status()
      1 => board.ann.post_call(Server.estimates.set(board.question_ids[1], board.id, 20)).status()
      else =>
        board.cy.post_call(Server.estimates.set(board.question_ids[1], board.id, none)).status()
    }))

    expect [statuses[0], statuses[2]].sorted() == [200, 400]
  })
}

test "a revision counts only once the chair has closed round two" with test_tabs {
  play(() => {
    board = in_round_two()
    board.revise(board.ann, 3, 0)
    home = board.open(board.ann)
    home.click("Tell the chair I'm done")
    board.bo.send(Server.estimates.set_done(board.id, true))
    board.open(board.bo).click("I need more time")

    desk = board.open(board.chair)
    expect desk.is_visible("Judges finished: 1 of 4")
    expect desk.screen().contains("Still waiting for Bo, Cy, and Di.")
    expect desk.is_visible("Provisional pass mark") and desk.is_visible("8 of 15 points")
    expect home.is_visible("Round one puts the pass mark at 8 of 15")

    // The third middle falls to 27.5, so the sum is 1.25 + 1.575 + 2.75 = 5.575.
    desk.click("Close round two")
    desk.click("Set the pass mark")
    expect desk.is_visible("6 of 15 points")
    expect becomes_true(5s, () => home.is_visible("6 of 15 points"))
  })
}

test "a chair withdraws a paper, and starts again from a copy" with test_tabs {
  play(() => {
    board = in_round_one()
    board.estimate(board.ann, [10, 20, 30])
    signed_in("admin").send(Server.people.set_disabled(board.judge_ids[1], true))
    (desk, home) = (board.open(board.chair), board.open(board.ann))
    desk.click("Withdraw")
    desk.click("Withdraw it")
    expect becomes_true(5s, () => home.is_visible("This paper has been withdrawn"))
    expect board.estimate(board.ann, [15]) fails e and e.message.contains("has withdrawn")
    expect board.chair.send(Server.report.get(board.id)) is none

    desk.click("Copy to a new draft")
    expect desk.texts(css(".question-row p")) == ["Cells", "Enzymes", "An essay on Biology"]
    expect desk.texts(css(".panel b")) == ["Ann", "Cy", "Di"]
    desk.click("Open round one")
    desk.click("Open the round")
    expect desk.is_visible("Judges finished: 0 of 3")
  })
}
