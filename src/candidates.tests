import tasks
import test_tabs { BrowserTab, css }
import server/scenarios { anonymous, becomes_true, kill, start, wait }
import ./board {
  Board, eight_candidates, finished, invited, signed_in, with_no_gap, with_one_judge,
}
import ./browsing { notices, paste_scores }
import ./main { play }
import ./papers
import ./rounds

with scenarios

const the_eight: List<Text> = [
  "007 9", "7 10", "Okafor, Ada 11", "K4 12", "K5 Absent", "K6 0", "K7 20", "K8 10",
]

fn spelled(listed: [Candidate]) -> List<Text> {
  listed.map(it => "{it.name} {it.score.map(score => "{score}") else "Absent"}")
}

fn saved_list(board: Board) -> List<Text> {
  spelled(board.chair.send(Server.candidates.list(board.id)))
}

// ## Reading what was pasted

test "a list is read from lines or from a spreadsheet, with a name of up to 40 characters" {
  expect spelled(read_list(eight_candidates, 20)) == the_eight
  long = "é".repeat(40)
  expect spelled(read_list("17\tAda\t 5 \t\r\n\t\t\t\n\u{a0}{long} \t\taBSENT\t\n", 20))
    == ["17 Ada 5", "{long} Absent"]
}

const no_score = "needs a score or \"absent\", in the last column or after a comma and a space."
const no_name = "needs a candidate's number or name, of 1 to 40 characters."
const bad_score = "has a score that isn't a whole number from 0 to 20, or \"absent\"."
const repeated = "has the same candidate as row 1."

test "the first wrong row is named, with why it's wrong" {
  (row, why) = each(
    ("K2, 21", bad_score),
    ("K2, -1", bad_score),
    ("K2, 9.5", bad_score),
    ("K2, 99999999999999999999", bad_score),
    ("K2, away", bad_score),
    (" é1 , 6", repeated),
    ("É1\u{a0}\tabsent", repeated),
    ("K2, ", no_score),
    ("K2,5", no_score),
    ("K2\t", no_score),
    ("12\t", no_score),
    (", 5", no_name),
    ("12345678901234567890123456789012345678901, 5", no_name),
  )

  expect read_list("É1, 5\n\n{row}\nÉ1, 5\nK3, 99", 20) fails e and e.message == "Row 3 {why}"
}

test "a list in which nobody has a score is refused" {
  expect read_list(each("", "\n\t\n", "K1, absent"), 20) fails e
    and e.message == "A list needs at least one candidate with a score."
}

// With so few names and so many scores, both kinds of mistake come up.
type Drawn = Int where 0 <= it <= 22
data Line { name: Drawn, is_upper: Bool, score: Drawn?, is_from_sheet: Bool }

test "a list is saved as it was pasted, or refused at its first wrong row" (lines: List<Line>) {
  var pasted = "Top, 20\n", wanted: List<Text> = ["Top 20"], first_wrong: Int? = none
  for i, line in lines {
    name = if line.is_upper { "K, {line.name}" } else { "k, {line.name}" }
    score = line.score.map(it => "{it}") else "Absent"
    pasted.add(if line.is_from_sheet { "{name}\t{score}\n" } else { "{name}, {score}\n" })
    wanted.push("{name} {score}")
    is_wrong = (line.score else 0) > 20 or lines[..i].any(it => it.name == line.name)
    if is_wrong and first_wrong is none { first_wrong = i + 2 }
  }

  if first_wrong is some(number) {
    expect read_list(pasted, 20) fails e and e.message.starts_with("Row {number} ")
  } else {
    expect spelled(read_list(pasted, 20)) == wanted
  }
}

// ## Saving it

test "only the paper's chair enters, removes or reads its scores" {
  play(() => {
    board = if each(true, false) { with_no_gap() } else { finished() }
    board.enter("K1, 5")
    seen = Seen.of(board.chair.send(Server.candidates.receipt(board.id)))
    for (person, status) in [
      (anonymous(), 401),
      (copy board.ann, 403),
      (invited("Other", :chair).0, 404),
      (signed_in("admin"), 404),
    ] {
      expect person.post_call(Server.candidates.enter(board.id, seen, "K2, 6")).status() == status
      expect person.post_call(Server.candidates.remove(board.id, seen)).status() == status
      expect person.post_call(Server.candidates.list(board.id)).status() == status
    }

    expect board.ann.send(Server.candidates.receipt(board.id)) is none
    expect saved_list(board) == ["K1 5"]
  })
}

test "a wrong list changes nothing, and withdrawing the paper deletes the right one" {
  play(() => {
    board = with_no_gap()
    board.enter(eight_candidates)
    for row in ["K2, 21", "K2, -1", "K2, 9.5", " k1 , 6", "{"K".repeat(41)}, 5", "K2\t"] {
      expect board.enter("K1, 5\n{row}") fails e and e.message.starts_with("Row 2 ")
    }

    expect board.enter("K1, absent") fails e and e.kind is :invalid
    kill()
    start([])
    expect saved_list(board) == the_eight

    board.chair.send(Server.rounds.withdraw(board.id))
    expect saved_list(board) == []
    expect board.enter(eight_candidates) fails e and e.message.contains("has withdrawn")
  })
}

test "a copy has no scores, and is refused them while it's a draft" {
  play(() => {
    var board = finished()
    board.enter("K1, 5")
    board.id = board.chair.send(Server.papers.duplicate(board.id))
    expect saved_list(board) == []
    expect board.enter("K1, 5") fails e and e.message.contains("hasn't opened yet")
  })
}

test "of two lists that race each other, only one is saved, and neither outlives a withdrawal" {
  is_withdrawn = each(true, false)
  play(() => {
    board = with_no_gap()
    statuses = simulate(only: [], () => tasks.map_index(if is_withdrawn { 3 } else { 2 }, i => {
      if i == 2 {
        return board.chair.post_call(Server.rounds.withdraw(board.id)).status()
      }

      board.chair.post_call(Server.candidates.enter(board.id, Seen.of(none), "K, {i}")).status()
    }))

    accepted = [0, 1].filter(i => statuses[i] == 200)
    expect accepted.size == 1 or (is_withdrawn and accepted.is_empty())
    expect saved_list(board) == if is_withdrawn { [] } else { ["K {accepted[0]}"] }
  })
}

// ## Through the page

fn shown_list(tab: BrowserTab) -> List<Text> {
  tab.texts(css(".candidates td")).chunks(3).map(cells => cells[1..].join(" "))
}

test "the chair pastes a list and finds it saved, and a judge's screen stays as it was"
    with test_tabs {
  play(() => {
    board = with_no_gap()
    (desk, home) = (board.open(board.chair), board.open(board.ann))
    wait(5s)
    before = (home.screen(), home.received_text())
    paste_scores(desk, eight_candidates)
    expect desk.is_visible("8 candidates saved")
    desk.click("See the list")
    expect shown_list(desk) == the_eight
    desk.type("Find a candidate", "okaf")
    expect becomes_true(2s, () => shown_list(desk) == ["Okafor, Ada 11"])
    wait(5s)
    expect (home.screen(), home.received_text()) == before
  })
}

test "a list is replaced or removed only once the chair has confirmed it" with test_tabs {
  play(() => {
    board = with_no_gap()
    board.enter(eight_candidates)
    (tab, other_tab) = (board.open(board.chair), board.open(board.chair))
    other_tab.click("See the list")
    tab.click("Replace scores")
    tab.type("One candidate on each line", "K1, 5\nK2\t")
    tab.click("Save the scores")
    tab.click("Replace them")
    expect tab.is_visible("Row 2 {no_score}")
    tab.type("One candidate on each line", "K1, 5")
    tab.click("Save the scores")
    expect tab.is_visible("The saved list of 8 candidates will be lost.")
    tab.press("escape")
    expect saved_list(board) == the_eight

    tab.click("Save the scores")
    tab.click("Replace them")
    expect tab.is_visible("1 candidate saved")
    expect becomes_true(5s, () => shown_list(other_tab) == ["K1 5"])

    tab.click("Remove scores")
    tab.click("Cancel")
    expect saved_list(board) == ["K1 5"]
    tab.click("Remove scores")
    tab.click("Remove them")
    expect saved_list(board) == [] and tab.is_visible("Paste scores")
  })
}

test "a list that was saved while the chair was being asked isn't lost" with test_tabs {
  play(() => {
    board = with_no_gap()
    board.enter(eight_candidates)
    tab = board.open(board.chair)
    tab.click("Remove scores")
    board.enter("K1, 5")
    wait(each(0s, 5s))
    tab.click("Remove them")
    expect saved_list(board) == ["K1 5"]
  })
}

test "a list that's refused stays in its dialog, but isn't kept on the device" with test_tabs {
  play(() => {
    board = with_one_judge()
    tab = board.open(board.chair)
    tab.click("Paste scores")
    tab.type("One candidate on each line", "Okafor, Ada, 21")
    tab.click("Save the scores")
    expect tab.is_visible("Row 1 {bad_score}")
    expect tab.value("One candidate on each line") == "Okafor, Ada, 21"

    wait(5s)
    tab.reload()
    expect not tab.screen().contains("Okafor") and notices(tab) == ""
    tab.click("Paste scores")
    expect tab.value("One candidate on each line") == ""
  })
}

test "a printout names no candidate, whatever the chair has open" with test_tabs {
  set_time_limit(5m)
  steps = each(0..3)
  play(() => {
    board = finished()
    board.enter("Okafor, Ada, 11\nK4, 12")
    tab = board.open(board.chair)
    if steps == 0 {
      tab.click("See the list")
      expect shown_list(tab) == ["Okafor, Ada 11", "K4 12"]
    } else {
      tab.click("Replace scores")
      tab.type("One candidate on each line", "Okafor, Ada, 12\nK4, 12")
      if steps == 2 { tab.click("Save the scores") }
    }

    tab.set_printing(true)
    expect not tab.screen().contains("Okafor") and not tab.screen().contains("K4")
    expect tab.screen().contains("How it adds up")
  })
}

test "nor does the notice of a list that the chair was still pasting" with test_tabs {
  set_time_limit(5m)
  play(() => {
    board = with_no_gap()
    tab = board.open(board.chair)
    tab.click("Paste scores")
    tab.type("One candidate on each line", "Okafor, Ada, 12")
    board.chair.send(Server.rounds.withdraw(board.id))
    expect becomes_true(5s, () => tab.is_visible("This paper has been withdrawn"))
    expect tab.screen().contains("Okafor")
    tab.set_printing(true)
    expect not tab.screen().contains("Okafor")
  })
}
