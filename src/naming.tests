// How the chair tells the judges apart.
import calls { Edit }
import test_tabs { css }
import server/scenarios { TestClient }
import ./account
import ./board { Board, with_one_gap }
import ./main { play }
import ./report
import ./rounds { close_round_one }

with scenarios, test_tabs

fn rename(person: TestClient, name: Str) {
  _ = person.send(Server.account.rename(Edit.of(person.send(Server.account.my_name()), name)))
}

// Round one has closed with no gap, and Bo has since changed his name to "ann".
fn with_two_anns() -> Board {
  board = with_one_gap()
  board.estimate(board.ann, [20, 20])
  close_round_one(board.chair, board.id)
  rename(board.bo, "ann")
  board
}

test "of the judges who are awaited, only those who share a name get their address" {
  play(() => {
    board = with_two_anns()
    expect board.open(board.chair)
      .screen()
      .contains("Still waiting for Ann (Ann@example.com), Cy, and ann (Bo@example.com).")
  })
}

test "a report gives every judge's address to its chair, and to no printout, download or judge" {
  play(() => {
    board = with_two_anns()
    board.chair.send(Server.rounds.close_second(board.id))
    (desk, home) = (board.open(board.chair), board.open(board.cy))
    expect desk.is_visible("10 of 20 points")
    expect desk.texts(css(".judges td")).join(" ")
      == "ann Bo@example.com 2 0 10 Ann Ann@example.com 2 0 4 Cy Cy@example.com 2 0 17"

    desk.click("Download")
    desk.click("Cells")
    expect desk.texts(css(".opinions li"))
      == ["Ann Ann@example.com 20", "ann Bo@example.com 50", "Cy Cy@example.com 80"]

    desk.set_printing(true)
    sent_to_cy = board.cy.post_call(Server.report.get(board.id)).body
    for text in [desk.screen(), desk.downloads()[0].text(), sent_to_cy] {
      expect not ["Ann", "ann", "Cy", "@"].any(it => text.contains(it))
    }

    expect not home.received_text().contains("@example.com")
  })
}
