import test_tabs { BrowserTab }
import server/scenarios { anonymous, becomes_true }
import ./board {
  close_round_one, eight_candidates, invited, scored_and_finished, scored_with_a_mark_of_0,
  signed_in, with_a_mark_of_9, with_no_gap,
}
import ./browsing { download_pass_list, paste_scores }
import ./main { play }
import ./rounds

with scenarios

test "the chair downloads each candidate's result, in the order pasted" with test_tabs {
  play(() => {
    board = scored_and_finished()
    tab = board.open(board.chair)
    expect download_pass_list(tab) == [
      "Paper|Biology|",
      "Pass mark|12|",
      "||",
      "Candidate|Score|Result",
      "'007|9|Fail",  // Without that mark, a spreadsheet would show two candidates as 7.
      "7|10|Fail",
      "Okafor, Ada|11|Fail",
      "K4|12|Pass",
      "K5||Absent",
      "K6|0|Fail",
      "K7|20|Pass",
      "K8|10|Fail",
    ]
    expect tab.downloads()[0].name == "Biology pass list.csv"

    board.enter("=1+1, 12")
    expect download_pass_list(tab)[4..] == ["'=1+1|12|Pass"]
  })
}

test "with a mark of 0, a score of 0 passes and an absence doesn't" with test_tabs {
  play(() => {
    board = scored_with_a_mark_of_0()
    expect download_pass_list(board.open(board.chair))[8..10] == ["K5||Absent", "K6|0|Pass"]
  })
}

test "there's no pass list before a paper has finished, or without scores" with test_tabs {
  play(() => {
    board = with_no_gap()
    board.enter(eight_candidates)
    for is_closed in [false, true] {
      if is_closed { close_round_one(board.chair, board.id) }
      expect board.chair.send(Server.pass_list.get(board.id)) fails e and e.kind is :invalid
      expect not board.open(board.chair).is_visible("Pass list")
    }

    board.chair.send(Server.rounds.close_second(board.id))
    tab = board.open(board.chair)
    expect tab.is_visible("Pass list")
    tab.click("Remove scores")
    tab.click("Remove them")
    expect board.chair.send(Server.pass_list.get(board.id)) fails e and e.kind is :invalid
    expect not tab.is_visible("Pass list")
  })
}

test "nobody else gets the pass list, or is sent a candidate's name" with test_tabs {
  play(() => {
    board = scored_and_finished()
    outsiders = [anonymous(), board.cy, invited("Other", :chair).0, signed_in("admin")]
    expect outsiders.map(it => Int(it.post_call(Server.pass_list.get(board.id)).status()))
      == [401, 403, 404, 404]

    tab = board.open(board.cy)
    board.enter(eight_candidates.replace("Ada, 11", "Ada, 12"))
    expect becomes_true(5s, () => tab.is_visible("The pass mark of 12 passes 3, or 42.9%"))
    expect not tab.is_visible("Pass list") and not tab.is_visible("See the list")
    expect not tab.received_text().contains("Okafor") and not tab.received_text().contains("K4")
  })
}

test "candidates under a ditto mark each have their own result" with test_tabs {
  play(() => {
    board = with_a_mark_of_9()
    tab = board.open(board.chair)
    paste_scores(tab, "Okafor\tAda\t11\n\"\tBen\t4\n\"\tChi\t12\nSmith\tDi\t9")
    expect tab.is_visible("The pass mark of 9 passes 3, or 75.0%")
    results: List<Text> = ["Okafor Ada|11|Pass", `" Ben|4|Fail`, `" Chi|12|Pass`, "Smith Di|9|Pass"]
    expect download_pass_list(tab)[4..] == results

    paste_scores(tab, "Ada\t11\nBen\t\"\nChi\t\"")
    expect tab.screen().contains("Row 2 has a score that isn't a whole number")
    tab.click("Cancel")
    expect download_pass_list(tab)[4..] == results
  })
}
