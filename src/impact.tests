import csv
import test_tabs { BrowserTab, css }
import server/scenarios { becomes_true, wait }
import ./board {
  Board, close_round_one, draft_of, each_worth, eight_candidates, open_paper, scored_and_finished,
  scored_in_round_two, scored_with_a_mark_of_0, take_to, with_no_gap,
}
import ./browsing { paste_scores }
import ./main { play }

with scenarios

expect passing([10] + List.filled(15, 9), 10) == Passing { mark: 10, count: 1, share: 6.3 }
expect passing([0, 1, 2], 2).share == 33.3 and passing([0, 1, 2], 1).share == 66.7

fn nearby_marks(mark: Int, worth: Int) -> List<Int> {
  scores = Scores { sat: [1], absent: 0, entered: Moment.epoch() }
  marks = Marks { pass_mark: mark, first_pass_mark: mark, own_marks: [], worth }
  work_out(scores, marks).nearby.map(it => it.mark)
}

test "the nearby marks stop at 0 and at the paper's worth" {
  expect nearby_marks(1, 20) == [0, 1, 2, 3, 4]
  expect nearby_marks(20, 20) == [17, 18, 19, 20]
  expect nearby_marks(1, 1) == [0, 1]
}

test "a paper of 1,000 points has bars of 50 scores, which part at the mark" {
  chart = bars([0, 486, 487, 536, 537, 1_000], 487, 1_000)
  expect chart.size == 21
  expect chart.filter(it => it.count > 0).map(it => "{it.lowest}-{it.highest}: {it.count}")
    == ["0-36: 1", "437-486: 1", "487-536: 2", "537-586: 1", "987-1000: 1"]
}

// ## Through the page

fn nearby_rows(tab: BrowserTab) -> List<Text> {
  tab.texts(css(".nearby td")).chunks(3).map(cells => cells.join(" "))
}

fn time_shown(tab: BrowserTab) -> Text {
  tab.texts(css(".impact hgroup p")).last()?.cut_text("Scores entered ").1 else panic("no time")
}

test "in round two, the chair and a judge see what the provisional mark would pass" with test_tabs {
  play(() => {
    board = scored_in_round_two()
    board.revise(board.bo, 1, 63)
    (desk, home) = (board.open(board.chair), board.open(board.ann))
    home.click("Chart and nearby marks")
    for tab in [desk, home] {
      expect tab.is_visible("The provisional mark of 10 would pass 5, or 71.4%")
      expect tab.screen().contains("7 sat, and 1 was absent. Scores entered Mar 1, 2027")
      expect tab.is_visible("Near the provisional mark") and not tab.screen().contains("one's mark")
      expect nearby_rows(tab) == [
        "7 6 85.7%", "8 6 85.7%", "9 6 85.7%", "10 5 71.4%", "11 3 42.9%", "12 2 28.6%",
        "13 1 14.3%",
      ]
    }
  })
}

// Each judge's name, own mark, count and share.
fn judge_rows(tab: BrowserTab) -> List<Text> {
  rows = tab.texts(css(".judges td")).chunks(tab.count(css(".judges td")) / 3)
  rows.map(cells => "{cells[0]} {cells[cells.size - 3..].join(" ")}".trim())
}

test "a judge's own count follows their revision, and the chair's table waits for the close"
    with test_tabs {
  play(() => {
    board = with_no_gap()
    close_round_one(board.chair, board.id)
    (desk, anns, bos) = (board.open(board.chair), board.open(board.ann), board.open(board.bo))
    expect not desk.screen().contains("Would pass")
    paste_scores(desk, eight_candidates)
    expect becomes_true(5s, () => {
      anns.is_visible("Your own mark is 4, which would pass 6, or 85.7%.")
        and bos.is_visible("Your own mark is 10, which would pass 5, or 71.4%.")
    })

    wait(1s)
    bos.click("Revise question 1")
    bos.type("Your revised estimate", "63")
    bos.click("Make it final")
    expect bos.is_visible("Your own mark is 12, which would pass 2, or 28.6%.")
    wait(5s)
    expect [desk, anns, bos].all(
      it => it.is_visible("The provisional mark of 10 would pass 5, or 71.4%")
    )
    expect judge_rows(desk) == ["Ann 4 6 85.7%", "Bo 10 5 71.4%", "Cy 17 1 14.3%"]

    desk.click("Close round two")
    desk.click("Set the pass mark")
    expect judge_rows(desk) == ["Ann 4 6 85.7%", "Bo 12 2 28.6%", "Cy 17 1 14.3%"]
  })
}

test "a mark of 0 passes all who sat, and a judge with a gap has no count" with test_tabs {
  play(() => {
    board = scored_with_a_mark_of_0()
    (desk, home) = (board.open(board.chair), board.open(board.cy))
    expect home.is_visible("The pass mark of 0 passes 7, or 100.0%")
    expect nearby_rows(home) == ["0 7 100.0%", "1 6 85.7%", "2 6 85.7%", "3 6 85.7%"]
    expect home.count(css(".own-mark")) == 0
    expect judge_rows(desk) == ["Ann 0 7 100.0%", "Bo 0 7 100.0%", "Cy"]
  })
}

test "a share that ends in a half is rounded up" with test_tabs {
  play(() => {
    board = with_no_gap()
    close_round_one(board.chair, board.id)
    tab = board.open(board.chair)
    paste_scores(tab, List.filled_by(16, i => "K{i}, {if i == 0 { 10 } else { 9 }}").join("\n"))
    expect tab.is_visible("The provisional mark of 10 would pass 1, or 6.3%")
  })
}

test "a spreadsheet of 10,000 candidates is counted, and one more is refused" with test_tabs {
  set_time_limit(5m)
  play(() => {
    board = with_no_gap()
    close_round_one(board.chair, board.id)
    tab = board.open(board.chair)
    pasted = List.filled_by(10_000, i => "K{i + 1}\t{(i + 1) % 21}\n").join("")
    paste_scores(tab, pasted)
    expect tab.is_visible("The provisional mark of 10 would pass 5,236, or 52.4%")
    paste_scores(tab, "{pasted}K10001\t5")
    expect tab.is_visible("Row 10001 is one too many, since a list has at most 10,000 candidates.")
    tab.click("Cancel")
    expect tab.is_visible("10,000 candidates saved")
  })
}

test "a finished paper shows what both marks pass, and a chart that parts at the pass mark"
    with test_tabs {
  play(() => {
    board = scored_and_finished()
    tab = board.open(if each(true, false) { board.chair } else { board.cy })
    expect tab.texts(css(".sum")) == ["Total 11.300, rounded up to 12"]
    expect tab.is_visible("The pass mark of 12 passes 2, or 28.6%")
    expect tab.is_visible("Round one's mark of 10 would pass 5, or 71.4%.")
    expect nearby_rows(tab) == [
      "9 6 85.7%", "10 5 71.4%", "11 3 42.9%", "12 2 28.6%", "13 1 14.3%", "14 1 14.3%",
      "15 1 14.3%",
    ]

    expect tab.count(css(".slot")) == 21 and tab.is_visible("Mark 12")
    expect tab.attribute(css(".slot:has(.mark-line)"), "title") == "1 scored 12"
    expect tab.count(css(".slot .bar")) == 6 and tab.count(css(".bar.passes")) == 2
    expect (tab.attribute(css(`.slot[title="2 scored 10"] .bar`), "style") else "").contains("100")
    expect (tab.attribute(css(`.slot[title="1 scored 20"] .passes`), "style") else "").contains(
      "50"
    )
  })
}

test "a paper of 21 points has bars of two scores, and its download runs no formula"
    with test_tabs {
  play(() => {
    wordings = each_worth(1, ["=1+1"]) + each_worth(20, ["Genes"])
    board = open_paper(seats: 1, chair => draft_of(chair, wordings))
    board.estimate(board.ann, [100, 50])
    board.enter("K1, 0\nK2, 10\nK3, 11\nK4, 21")
    _ = take_to(:finished, board.chair, board.id, () => {})
    tab = board.open(board.ann)
    expect tab.is_visible("The pass mark of 11 passes 2, or 50.0%")
    expect tab.is_visible("Your own mark is 11, which would pass 2, or 50.0%.")
    expect tab.attribute(css(".plot"), "aria-label")
      == "Candidates by score: 1 scored 0, 0 scored 1–2, 0 scored 3–4, 0 scored 5–6, 0 scored 7–8, "
        + "1 scored 9–10, 1 scored 11–12, 0 scored 13–14, 0 scored 15–16, 0 scored 17–18, "
        + "0 scored 19–20, 1 scored 21"
    tab.click("Download")
    expect csv.rows(tab.downloads()[0].text(), ',')[1].join("|")
      == "1|'=1+1|100|100|0.0|1|100.0|1.000"
  })
}

test "a judge's open screen follows the scores as they're replaced and removed" with test_tabs {
  play(() => {
    board = scored_and_finished()
    wait(1h)
    (desk, home) = (board.open(board.chair), board.open(board.cy))
    first_time = time_shown(home)
    paste_scores(desk, eight_candidates.replace("Ada, 11", "Ada, 12"))
    expect becomes_true(5s, () => home.is_visible("The pass mark of 12 passes 3, or 42.9%"))
    expect first_time.contains(" 9:0") and time_shown(home).contains(" 10:0")
    expect home.texts(css(".mark")) == ["12 of 20 points"]

    desk.click("Remove scores")
    desk.click("Remove them")
    expect becomes_true(5s, () => home.count(css(".impact")) + desk.count(css(".impact")) == 0)
    expect home.texts(css(".own-mark")) == ["Your own mark is 17."]
  })
}

test "a printout has the counts, the nearby marks and the chart, even if they're folded away"
    with test_tabs {
  set_time_limit(5m)
  is_finished = each(true, false)
  play(() => {
    board = if is_finished { scored_and_finished() } else { scored_in_round_two() }
    tab = board.open(board.ann)
    expect tab.is_visible("The scores") == is_finished
    tab.set_printing(true)
    expect tab.screen().contains("5, or 71.4%") and tab.screen().contains("7 sat, and 1 was absent")
    expect nearby_rows(tab).size == 7 and tab.is_visible(css(".plot"))
    expect not tab.screen().contains("Your own mark")
  })
}

test "the report's download ends with the counts and shares, and names no candidate"
    with test_tabs {
  play(() => {
    board = scored_and_finished()
    tab = board.open(if each(true, false) { board.chair } else { board.cy })
    tab.click("Download")
    expect tab.downloads()[0].text().replace("\u{202f}", " ").lines()[3..] == [
      ",Total,,,,20,,11.300",
      ",Pass mark,,,,,,12",
      ",,,,,,,",
      ",Sat,7,,,,,",
      ",Absent,1,,,,,",
      `,Scores entered,"Mar 1, 2027, 9:00 AM",,,,,`,
      ",,,,,,,",
      ",,Mark,Would pass,Share,,,",
      ",The pass mark,12,2,28.6%,,,",
      ",Round one's mark,10,5,71.4%,,,",
      ",A nearby mark,9,6,85.7%,,,",
      ",A nearby mark,10,5,71.4%,,,",
      ",A nearby mark,11,3,42.9%,,,",
      ",A nearby mark,12,2,28.6%,,,",
      ",A nearby mark,13,1,14.3%,,,",
      ",A nearby mark,14,1,14.3%,,,",
      ",A nearby mark,15,1,14.3%,,,",
    ]
  })
}

// One question is worth 1,000 points, and the provisional mark is this many hundredths of that.
fn on_a_long_paper(estimate: Int) -> Board {
  board = open_paper(seats: 1, chair => draft_of(chair, each_worth(1_000, ["Essay"])))
  board.estimate(board.ann, [estimate])
  close_round_one(board.chair, board.id)
  board.enter(List.filled_by(300, i => "K{i}, {i * 37 % 501 + i * i % 499}").join("\n"))
  board
}

test "on a phone, a judge's first question stays near, and a chart of 1,000 points is readable"
    with test_tabs {
  set_time_limit(5m)
  estimate = each(0, 1, 48, 99, 100)
  play(() => {
    board = on_a_long_paper(estimate)
    tab = board.open(board.ann)
    tab.resize(360, 740)
    expect tab.bounding_box(css(".impact")).height < 190.0
    tab.click("Chart and nearby marks")
    expect not tab.overflows_horizontally(css("html"))
    expect tab.bounding_boxes(css(".slot")).all(box => box.width >= 10.0)
    card = tab.bounding_box(css(".impact"))
    labels = tab.bounding_boxes(css(".tick, .scale, .mark-line b"))
    for i, label in labels {
      expect card.x <= label.x and label.x + label.width <= card.x + card.width
      expect labels[..i].all(other => not other.overlaps(label))
    }
  })
}

test "on a desktop, a judge's own mark lines up with the count of their revisions" with test_tabs {
  set_time_limit(5m)
  play(() => {
    board = with_no_gap()
    if each(false, true) { board.enter(eight_candidates) }
    close_round_one(board.chair, board.id)
    tab = board.open(board.bo)
    tab.resize(1280, 800)
    revised = tab.bounding_box(css(".bottom-bar > b", text: "0 revised"))
    own_mark = tab.bounding_box(css(".bottom-bar .own-mark"))
    expect own_mark.y == revised.y and own_mark.height == revised.height
  })
}
