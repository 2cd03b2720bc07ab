import calls { Edit }
import test_tabs { BrowserTab, css }
import server/scenarios
import ./board {
  close_round_one, finished, in_round_one, in_round_two, invited, new_draft, open_round_one,
  signed_in, with_one_gap,
}
import ./main { play }
import ./people
import ./rounds
import ./panel

with scenarios

test "there's no report until round one has closed" {
  play(() => {
    board = in_round_one()
    board.estimate(board.ann, [10, 20, 30])
    expect board.chair.send(Server.report.get(board.id)) is none
    expect board.bo.send(Server.report.get(board.id)) is none
  })
}

test "a judge is sent the estimates from low to high, and only the chair is told whose" {
  play(() => {
    board = in_round_two()
    for_bo = copy board.report(board.bo).findings[1].opinions
    expect for_bo.map(it => it.count) == [20, 30, 75, 90]
    expect for_bo.map(it => it.is_mine) == [true, false, false, false]
    expect for_bo.all(it => it.judge_id is none)
    ids = board.report(board.chair).findings[1].opinions.filter_map(it => it.judge_id)
    expect ids == [1, 3, 2, 0].map(seat => board.judge_ids[seat])
  })
}

test "a missing estimate is left out, and doesn't count as zero" {
  play(() => {
    board = in_round_one()
    board.estimate(board.ann, [50, 100, 60])
    board.estimate(board.bo, [100])
    close_round_one(board.chair, board.id)
    report = board.report(board.chair)
    expect report.findings.map(it => it.middle) == [75, 100, 60]
    expect report.exact_total == 10.5 and report.pass_mark == 11
    expect report.judges.filter_map(it => it.own_mark) == [10]
    expect report.most_disputed.map(it => it.number) == [1]
  })
}

test "a judge's estimates still count when their account is disabled" {
  play(() => {
    board = finished()
    before = board.report(board.chair)
    signed_in("admin").send(Server.people.set_disabled(board.judge_ids[0], true))
    expect board.report(board.chair) == before
  })
}

fn finding_for(counts: [Count], points: Int = 1, number: Int = 1) -> Finding {
  given = counts.map(count => Opinion {
    judge_id: none,
    is_mine: false,
    first: ShownEstimate { count, reason: "" },
    revised: none,
    count,
  })

  finding(Question { id: "q{number}", number, wording: Wording { text: "Why?", points } }, given)
}

test "the lowest and highest estimates are found in any order" {
  found = finding_for([50, 90, 10, 60])
  expect found.lowest == 10 and found.highest == 90
}

test "three questions are named as most disputed, and a tie goes to the one that's worth more" {
  findings = [(1, 10), (1, 30), (5, 30), (1, 80), (9, 0)].map(
    ((points, highest)) => finding_for([0, highest], points: points)
  )
  expect most_disputed(findings).map(it => "{it.highest} for {it.wording.points}")
    == ["80 for 1", "30 for 5", "30 for 1"]
}

test "disagreement is compared to one decimal place, and a full tie goes to the earlier question" {
  // Before rounding, these are 3.33 and 3.25.
  findings = [finding_for([50, 50, 60], number: 2), finding_for([50, 50, 50, 63], number: 1)]
  expect most_disputed(findings).map(it => it.number) == [1, 2]
}

data Said { first: Count, revised: Count? }

test "the pass mark matches a plain model, whatever is estimated, skipped or revised" (
  anns: [Said; 3],
  others: [Said?; 9],
) {
  set_time_limit(5m)
  play(() => {
    board = in_round_one()
    judges = [board.ann, board.bo, board.cy, board.di]

    // Each judge has three of these in a row. Ann skips none, so that round one can close.
    said = anns.map(it => some(it)) + others.map(it => it)
    for i, entry in said {
      judges[i / 3].send(Server.estimates.set(board.question_ids[i % 3], board.id, entry?.first))
    }

    close_round_one(board.chair, board.id)
    var by_question = List.filled(3, List<Int>())
    for i, entry in said {
      Said { first, revised } = entry else continue
      if revised is some(count) and count != first { board.revise(judges[i / 3], i % 3 + 1, count) }
      by_question[i % 3].push(revised else first)
    }

    board.chair.send(Server.rounds.close_second(board.id))
    expect board.report(board.chair).pass_mark == model_pass_mark([2, 3, 10], by_question)
  })
}

// Crosses out the highest and lowest estimates until one or two are left, and counts up to the sum.
fn model_pass_mark(points: [Int], by_question: [List<Int>]) -> Int {
  var two_hundredths = 0, mark = 0
  for i, counts in by_question {
    var left = counts.sorted()
    while left.size > 2 { _ = (left.remove(0), left.pop()) }
    two_hundredths += points[i] * (left[0] + left[left.size - 1])
  }

  while mark * 200 < two_hundredths { mark += 1 }
  mark
}

// ## Through the page

test "a judge sees each question's spread, and their own place in it" with test_tabs {
  play(() => {
    board = in_round_two()
    tab = board.open(board.cy)
    expect tab.is_visible("Round one puts the pass mark at 8 of 15")
    expect tab.texts(css(".figures span")) == [
      "Middle 62.5", "Range 60–70", "Disagreement 3.8",
      "Middle 52.5", "Range 20–90", "Disagreement 28.8",
      "Middle 42.5", "Range 10–50", "Disagreement 11.3",
    ]

    plot = ".cards > li:nth-child(2) .spread"
    dots = [1, 2, 3, 4].map(i => tab.attribute(css("{plot} circle:nth-of-type({i})"), "cx") else "")
    expect dots == ["20%", "30%", "75%", "90%"]
    expect tab.attribute(css("{plot} .mine"), "cx") == "75%"
    expect tab.attribute(css("{plot} .middle"), "x1") == "52.5%"

    tab.click("Most disputed")
    expect tab.texts(css(".question-number")) == ["2", "3", "1"]
    tab.click("Furthest from you")
    expect tab.texts(css(".question-number")) == ["3", "2", "1"]
  })
}

test "a disputed question is marked for the judges, and an agreed one isn't" with test_tabs {
  play(() => {
    board = in_round_one()
    board.estimate(board.ann, [10, 20, 30])
    board.estimate(board.bo, [10, 70, 30])
    close_round_one(board.chair, board.id)
    expect board.open(board.bo).texts(css(".figures .warning")) == ["Disagreement 25.0"]
  })
}

test "a reason reaches the panel once the round closes, without its judge's name" with test_tabs {
  play(() => {
    board = in_round_one()
    board.estimate(board.ann, [10, 20, 30])
    reason: Edit<rows.Reason> = Edit.of("", "It's taught late.")
    _ = board.ann.send(Server.estimates.explain(board.question_ids[1], board.id, reason))
    tab = board.open(board.bo)
    expect not tab.received_text().contains("taught late")

    close_round_one(board.chair, board.id)
    expect scenarios.becomes_true(5s, () => tab.is_visible("It's taught late."))
    expect tab.is_visible("A judge said 20")
    expect not tab.received_text().contains(board.judge_ids[0])
  })
}

test "the chair and the judges see the same pass mark, and its working" with test_tabs {
  play(() => {
    board = finished()
    tab = board.open(if each(true, false) { board.chair } else { board.di })
    expect tab.is_visible("The pass mark") and tab.texts(css(".mark")) == ["9 of 15 points"]
    expect tab.texts(css(".bands span")) == ["Fail: 0–8", "Pass: 9–15"]
    expect (tab.attribute(css(".failing"), "style") else "").contains("60")
    expect tab.texts(css(".facts dd")) == ["60%", "8.45", "8", "3 of 12"]
    expect tab.texts(css(".disputed .question-number")) == ["2", "3", "1"]
    expect tab.texts(css(".findings td")).filter(it => not it.is_blank()).join(" | ")
      == "1 | Cells | 3.8 | 2 | 62.5 | 1.250 | "
        + "2 | Enzymes | 20.0 | 3 | 65.0 | 1.950 | "
        + "3 | An essay on Biology | 15.0 | 10 | 52.5 | 5.250"
    expect tab.texts(css(".sum")) == ["Total 8.450, rounded up to 9"]
  })
}

test "a question opens to show each estimate and how it moved" with test_tabs {
  play(() => {
    board = finished()
    (desk, home) = (board.open(board.chair), board.open(board.di))
    desk.click("Enzymes")
    expect desk.texts(css(".opinions li")) == [
      "Di Di@example.com 30",
      "Bo Bo@example.com 20 → 55",
      "Cy Cy@example.com 75",
      "Ann Ann@example.com 90",
    ]
    expect desk.is_visible("It was in the mock exam.") and desk.is_visible("Bo revised to 55")
    home.click("What was said of question 2")
    expect home.texts(css(".opinions li"))
      == ["You 30", "A judge 20 → 55", "A judge 75", "A judge 90"]
  })
}

test "only the chair sees where each judge alone would put the pass mark" with test_tabs {
  play(() => {
    board = finished()

    // Their sums are 13.9, 7.45, 8.95 and 7.3.
    expect board.open(board.chair).texts(css(".judges td")).join(" ")
      == "Ann Ann@example.com 3 1 14 Bo Bo@example.com 3 1 8 "
        + "Cy Cy@example.com 3 1 9 Di Di@example.com 3 0 8"
    expect board.report(board.ann).judges.is_empty()
    expect board.ann.send(Server.panel.list(board.id)).is_empty()
    expect board.ann.send(Server.panel.addresses(board.id)).is_empty()
  })
}

test "a judge who estimated every question sees their own mark follow their revisions"
    with test_tabs {
  play(() => {
    board = with_one_gap()
    close_round_one(board.chair, board.id)
    (desk, anns, bos) = (board.open(board.chair), board.open(board.ann), board.open(board.bo))
    expect bos.texts(css(".own-mark")) == ["Your own mark is 10."]
    bos.click("Revise question 1")
    bos.type("Your revised estimate", "63")
    bos.click("Make it final")
    expect bos.texts(css(".own-mark")) == ["Your own mark is 12."]

    board.chair.send(Server.rounds.close_second(board.id))
    expect scenarios.becomes_true(
      5s,
      () => [desk, anns, bos].all(it => it.is_visible("The pass mark")),
    )
    expect bos.texts(css(".own-mark")) == ["Your own mark is 12."]
    expect anns.count(css(".own-mark")) == 0 and desk.count(css(".own-mark")) == 0
  })
}

test "a printout has no judge's name or address, whatever the chair has open" with test_tabs {
  set_time_limit(5m)
  (stage, button) = each(
    (Stage.draft, ""),
    (Stage.draft, "Open round one"),
    (Stage.draft, "Add a judge"),
    (Stage.first_round, ""),
    (Stage.first_round, "Close round one"),
    (Stage.second_round, ""),
    (Stage.second_round, "What was said of question 1"),
    (Stage.second_round, "Close round two"),
    (Stage.finished, ""),
    (Stage.finished, "Cells"),
  )

  play(() => {
    open = with_one_gap()
    open.chair.send(Server.panel.add(open.id, open.judge_ids[3]))
    board = open.moved_to(stage)
    tab = board.open(board.chair)
    if not button.is_empty() { tab.click(button) }
    if button == "Add a judge" { tab.type(button, "example") }
    expect names_shown(tab) == ["Ann", "Bo", "Cy", "Di"]
    tab.set_printing(true)
    expect names_shown(tab) == [] and not tab.screen().contains("@")
    expect tab.screen()
      .contains(if stage.is_past_round_one() { "How it adds up" } else { "Enzymes" })
  })
}

fn names_shown(tab: BrowserTab) -> List<Str> {
  shown = tab.screen().replace("Disagreement", "")
  ["Ann", "Bo", "Cy", "Di"].filter(name => shown.contains(name))
}

test "a question that's open when the chair prints doesn't say who said what" with test_tabs {
  play(() => {
    board = finished()
    tab = board.open(board.chair)
    tab.click("What was said of question 2")
    tab.set_printing(true)
    expect tab.texts(css(".opinions li"))
      == ["A judge 30", "A judge 20 → 55", "A judge 75", "A judge 90"]
    expect tab.is_visible("A judge revised to 55")
  })
}

test "the working downloads as a spreadsheet" with test_tabs {
  play(() => {
    board = finished()
    tab = board.open(board.chair)
    tab.click("Download")
    expect tab.downloads()[0].name == "Biology.csv"
    expect tab.downloads()[0].body.starts_with("\u{feff}")
    expect tab.downloads()[0].text().lines() == [
      "No.,Question,Lowest,Highest,Disagreement,Points,Middle,Adds",
      "1,Cells,60,70,3.8,2,62.5,1.250",
      "2,Enzymes,30,90,20.0,3,65.0,1.950",
      "3,An essay on Biology,45,100,15.0,10,52.5,5.250",
      ",Total,,,,15,,8.450",
      ",Pass mark,,,,,,9",
    ]
  })
}

test "a paper of 120 questions is rounded once, and its last row can be reached" with test_tabs {
  set_time_limit(5m)
  play(() => {
    ((chair, _), (ann, ann_id)) = (invited("Chair", :chair), invited("Ann"))
    id = new_draft(chair)
    chair.send(Server.questions.add(id, List.filled_by(117, i => Wording {
      text: "Item {i + 4}",
      points: 1,
    })))

    chair.send(Server.panel.add(id, ann_id))
    open_round_one(chair, id)
    for question in ann.send(Server.questions.list(id)) {
      ann.send(Server.estimates.set(question.id, id, 1))
    }

    close_round_one(chair, id)

    tab = chair.open_tab("/papers/{id}")
    expect tab.is_visible("2 of 132 points")
      and tab.is_visible("The estimates agree on every question.")
    tab.scroll_by(css(".pass-mark"), 0.0, 20_000.0)
    expect scenarios.becomes_true(2s, () => tab.is_visible("Item 120"))
  })
}
