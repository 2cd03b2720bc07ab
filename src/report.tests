import calls { Edit }
import test_tabs { css }
import server/scenarios
import ./board { finished, in_round_one, in_round_two }
import ./main { play }
import ./rounds
import ./panel

with scenarios

test "there's no report until round one has closed" {
  play(() => {
    board = in_round_one()
    board.estimate(board.ann, [10, 20, 30])
    expect board.chair.send(Server.report.get(board.id)) is none
    expect board.bo.send(Server.report.get(board.id)) is none
  })
}

test "a judge is sent the estimates from low to high, and only the chair gets the names" {
  play(() => {
    board = in_round_two()
    for_bo = copy board.report(board.bo).findings[1].opinions
    expect for_bo.map(it => it.count) == [20, 30, 75, 90]
    expect for_bo.map(it => it.is_mine) == [true, false, false, false]
    expect for_bo.all(it => it.judge is none)
    names = board.report(board.chair).findings[1].opinions.filter_map(it => it.judge)
    expect names == ["Bo", "Di", "Cy", "Ann"]
  })
}

test "a missing estimate is left out, and doesn't count as zero" {
  play(() => {
    board = in_round_one()
    board.estimate(board.ann, [50, 100, 60])
    board.estimate(board.bo, [100])
    board.chair.send(Server.rounds.close_first(board.id, accepted_gaps: 8))
    report = board.report(board.chair)
    expect report.findings.map(it => it.middle) == [75, 100, 60]
    expect report.exact_total == 10.5 and report.pass_mark == 11
    expect report.judges.filter_map(it => it.own_mark) == [10]
    expect report.most_disputed.map(it => it.number) == [1]
  })
}

test "three questions are named as most disputed, and a tie goes to the one that's worth more" {
  findings = [(1, 10), (1, 30), (5, 30), (1, 80), (9, 0)].map(((points, highest)) => {
    given = [0, highest].map(count => Opinion {
      judge: none,
      is_mine: false,
      first: Answer { count, reason: "" },
      revised: none,
      count,
    })

    finding(
      Question {
        id: "{highest} for {points}",
        number: 1,
        wording: Wording { text: "Why?", points },
      },
      given,
    )
  })

  expect most_disputed(findings).map(it => it.id) == ["80 for 1", "30 for 5", "30 for 1"]
}

// ## Through the page

test "a judge sees each question's spread, and their own place in it" with test_tabs {
  play(() => {
    board = in_round_two()
    tab = board.open(board.cy)
    expect tab.is_visible("Round one puts the pass mark at 8 of 15")
    expect tab.texts(css(".figures span")) == [
      "Middle 62.5", "Range 60–70", "Disagreement 3.8",
      "Middle 52.5", "Range 20–90", "Disagreement 28.8",
      "Middle 42.5", "Range 10–50", "Disagreement 11.3",
    ]

    plot = ".cards > li:nth-child(2) .spread"
    dots = [1, 2, 3, 4].map(i => tab.attribute(css("{plot} circle:nth-of-type({i})"), "cx") else "")
    expect dots == ["20%", "30%", "75%", "90%"]
    expect tab.attribute(css("{plot} .mine"), "cx") == "75%"
    expect tab.attribute(css("{plot} .middle"), "x1") == "52.5%"

    tab.click("Most disputed")
    expect tab.texts(css(".question-number")) == ["2", "3", "1"]
    tab.click("Furthest from you")
    expect tab.texts(css(".question-number")) == ["3", "2", "1"]
  })
}

test "a reason reaches the panel once the round closes, without its judge's name" with test_tabs {
  play(() => {
    board = in_round_one()
    board.estimate(board.ann, [10, 20, 30])
    reason: Edit<rows.Reason> = Edit.of("", "It's taught late.")
    _ = board.ann.send(Server.estimates.explain(board.question_ids[1], board.id, reason))
    tab = board.open(board.bo)
    expect not tab.received_text().contains("taught late")

    board.chair.send(Server.rounds.close_first(board.id, accepted_gaps: 9))
    expect scenarios.becomes_true(5s, () => tab.is_visible("It's taught late."))
    expect tab.is_visible("A judge said 20")
    expect not tab.received_text().contains(board.judge_ids[0])
  })
}

test "the chair and the judges see the same pass mark, and its working" with test_tabs {
  play(() => {
    board = finished()
    tab = board.open(if each(true, false) { board.chair } else { board.di })
    expect tab.is_visible("The pass mark") and tab.texts(css(".mark")) == ["9 of 15 points"]
    expect tab.texts(css(".bands span")) == ["Fail: 0–8", "Pass: 9–15"]
    expect (tab.attribute(css(".failing"), "style") else "").contains("60")
    expect tab.texts(css(".facts dd")) == ["60%", "8.45", "8", "3 of 12"]
    expect tab.texts(css(".disputed .question-number")) == ["2", "3", "1"]
    expect tab.texts(css(".findings td")).filter(it => not it.is_blank()).join(" | ")
      == "1 | Cells | 3.8 | 2 | 62.5 | 1.250 | "
        + "2 | Enzymes | 20.0 | 3 | 65.0 | 1.950 | "
        + "3 | An essay on Biology | 15.0 | 10 | 52.5 | 5.250"
    expect tab.texts(css(".sum")) == ["Total 8.450, rounded up to 9"]
  })
}

test "a question opens to show each estimate and how it moved" with test_tabs {
  play(() => {
    board = finished()
    (desk, home) = (board.open(board.chair), board.open(board.di))
    desk.click("Enzymes")
    expect desk.texts(css(".opinions li")) == ["Di 30", "Bo 20 → 55", "Cy 75", "Ann 90"]
    expect desk.is_visible("It was in the mock exam.") and desk.is_visible("Bo revised to 55")
    home.click("What was said of question 2")
    expect home.texts(css(".opinions li"))
      == ["You 30", "A judge 20 → 55", "A judge 75", "A judge 90"]
  })
}

test "only the chair sees where each judge alone would put the pass mark" with test_tabs {
  play(() => {
    board = finished()

    // Their sums are 13.9, 7.45, 8.95 and 7.3.
    expect board.open(board.chair).texts(css(".judges td")).join(" ")
      == "Ann 3 1 14 Bo 3 1 8 Cy 3 1 9 Di 3 0 8"
    expect board.report(board.ann).judges.is_empty()
    expect board.ann.send(Server.panel.list(board.id)).is_empty()
  })
}

test "the working downloads as a spreadsheet" with test_tabs {
  play(() => {
    board = finished()
    tab = board.open(board.chair)
    tab.click("Download")
    expect tab.downloads()[0].name == "Biology.csv"
    expect tab.downloads()[0].body.starts_with("\u{feff}")
    expect tab.downloads()[0].text().lines() == [
      "No.,Question,Lowest,Highest,Disagreement,Points,Middle,Adds",
      "1,Cells,60,70,3.8,2,62.5,1.250",
      "2,Enzymes,30,90,20.0,3,65.0,1.950",
      "3,An essay on Biology,45,100,15.0,10,52.5,5.250",
      ",Total,,,,15,,8.450",
      ",Pass mark,,,,,,9",
    ]
  })
}
