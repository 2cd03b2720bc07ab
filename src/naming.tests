// How the chair tells the judges apart.
import calls { Edit }
import test_tabs { BrowserTab, css }
import unicode
import server/scenarios { TestClient }
import ./account
import ./board { Board, close_round_one, invited, with_no_gap, with_one_gap }
import ./browsing { expect_to_fit }
import ./main { play }
import ./panel
import ./report
import ./rounds
import ./rows { Stage }

with scenarios, test_tabs

fn rename(person: TestClient, name: Str) {
  _ = person.send(Server.account.rename(Edit.of(person.send(Server.account.my_name()), name)))
}

// Round one has closed with no gap, and Bo has since changed his name to "ann".
fn with_two_anns() -> Board {
  board = with_no_gap()
  close_round_one(board.chair, board.id)
  rename(board.bo, "ann")
  board
}

test "of the judges who are awaited, only those who share a name get their address" {
  play(() => {
    board = with_two_anns()
    expect board.open(board.chair)
      .screen()
      .contains("Still waiting for Ann (Ann@example.com), Cy, and ann (Bo@example.com).")
  })
}

test "a report gives every judge's address to its chair, and to no printout, download or judge" {
  play(() => {
    board = with_two_anns()
    board.chair.send(Server.rounds.close_second(board.id))
    (desk, home) = (board.open(board.chair), board.open(board.cy))
    expect desk.is_visible("10 of 20 points")
    expect desk.texts(css(".judges td")).join(" ")
      == "ann Bo@example.com 2 0 10 Ann Ann@example.com 2 0 4 Cy Cy@example.com 2 0 17"

    desk.click("Download")
    desk.click("Cells")
    expect desk.texts(css(".opinions li"))
      == ["Ann Ann@example.com 20", "ann Bo@example.com 50", "Cy Cy@example.com 80"]

    desk.set_printing(true)
    sent_to_cy = board.cy.post_call(Server.report.get(board.id)).body
    for text in [desk.screen(), desk.downloads()[0].text(), sent_to_cy] {
      expect not ["Ann", "ann", "Cy", "@"].any(it => text.contains(it))
    }

    expect not home.received_text().contains("@example.com")
  })
}

// Bo's name is Ann's in another case, with spaces at its ends, or with its accent typed apart.
test "wherever the chair's screen has a name that two judges share, an address follows it" {
  set_time_limit(10m)
  (stage, button, bos_name) = each(
    (Stage.draft, "", "Zoë"),
    (Stage.first_round, "Close round one", " zoë "),
    (Stage.second_round, "Close round two", "ZOË"),
    (Stage.second_round, "Cells", "Zoe\u{308}"),
    (Stage.finished, "Cells", "zoë\u{a0}"),
  )

  play(() => {
    board = with_one_gap().moved_to(stage)
    rename(board.ann, "Zoë")
    rename(board.bo, bos_name)
    tab = board.open(board.chair)
    if not button.is_empty() { tab.click(button) }

    shown = unicode.name_key(tab.screen()).replace("\u{a0}", " ").replace("(", " ")
    followers = shown.split_text("zoë").list()[1..].map(rest => Text(rest.trim().cut('@').0))
    expect Set.of(followers) == Set.of<Text>(["ann", "bo"])
  })
}

test "the panel has every address, and a warning or a reason only those of namesakes" {
  play(() => {
    board = with_one_gap()
    for judge in [board.bo, board.cy] { _ = board.explain(judge, 1, "It's taught late.") }
    board.chair.send(Server.panel.add(board.id, board.judge_ids[3]))
    tab = board.open(board.chair)
    expect tab.texts(css(".panel b")) == ["Ann", "Bo", "Cy", "Di"]
    expect tab.texts(css(".panel .address"))
      == ["Ann@example.com", "Bo@example.com", "Cy@example.com", "Di@example.com"]

    // Ann's namesake has finished, and Di's isn't on the panel.
    rename(board.bo, "Ann")
    rename(board.chair, "Di")
    tab.click("Close round one")
    expect tab.screen().contains("3 estimates that Ann (Ann@example.com) and Di can't give later.")
    tab.click("Close the round")
    tab.click("Cells")
    expect tab.texts(css(".reasons small")) == ["Ann (Bo@example.com) said 50", "Cy said 80"]
  })
}

test "a long address fits on a phone, wherever it's shown" {
  set_time_limit(5m)
  play(() => {
    (board, (judge, _)) = (with_one_gap(), invited("w".repeat(64)))
    rename(judge, "Ann")
    tab = board.open(board.chair)
    tab.resize(360, 740)
    tab.type("Add a judge", "www")
    expect_to_fit(tab, "[role=listbox]")
    tab.press("enter")
    expect_to_fit(tab, ".panel")

    board.estimate(judge, [30])
    _ = board.explain(judge, 1, "It's taught late.")
    tab.click("Close round one")
    expect_to_fit(tab, "dialog[open]")
    tab.click("Close the round")
    expect_to_fit(tab, ".banner")
    tab.click("Close round two")
    expect_to_fit(tab, "dialog[open]")
    tab.click("Set the pass mark")
    tab.scroll_by(css(".pass-mark"), 0.0, 20_000.0)
    expect_to_fit(tab, ".judges")
    tab.click("Cells")
    expect_to_fit(tab, "dialog[open]")
    tab.click("Close")

    // With more room, the judges are rows and not cards.
    tab.resize(800, 740)
    tab.scroll_by(css(".pass-mark"), 0.0, 20_000.0)
    expect_to_fit(tab, ".judges")
    tab.resize(360, 740)
    tab.visit("/people")
    expect_to_fit(tab, ".list")
  })
}
