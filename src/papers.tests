import test_tabs { css }
import server/scenarios
import ./board { close_round_one, in_round_one, invited }
import ./estimates
import ./rounds
import ./main { play }

with scenarios

test "a chair starts papers, and sees the newest first" with test_tabs {
  play(() => {
    tab = invited("Chair", :chair).0.open_tab("/")
    expect tab.has_text(css(".empty"), "You have no papers yet.")
    for title in ["Biology", "Physics"] {
      tab.click("New paper")
      tab.type("Title", title)
      tab.click("Create")
      tab.click("Papers")
    }

    expect tab.texts(css("li h3")) == ["Physics", "Biology"]
  })
}

test "a judge can't start a paper" with test_tabs {
  play(() => {
    (ann, _) = invited("Ann")
    expect not ann.open_tab("/").is_visible("New paper")
    creating = Server.papers.create(Details { title: "Biology", profile: "" })
    expect ann.send(creating) fails e and e.kind is :forbidden
  })
}

test "a chair edits a draft's details, and then deletes it" with test_tabs {
  play(() => {
    tab = invited("Chair", :chair).0.open_tab("/")
    tab.click("New paper")
    tab.type("Title", " ")
    tab.click("Create")
    expect tab.is_visible("Enter a title of up to 120 characters.")
    tab.type("Title", "Biolgy")
    tab.click("Create")

    tab.click("Edit details")
    tab.type("Title", "Biology")
    tab.type("The barely qualified candidate", "Knows the facts, but can't apply them.")
    tab.click("Save")
    expect tab.texts(css("h1")) == ["Biology"]
    expect tab.is_visible("Knows the facts, but can't apply them.")

    tab.click("Delete draft")
    tab.click("Delete")
    expect tab.address() == "/" and tab.is_visible("You have no papers yet.")
  })
}

test "a judge's list says when a paper is waiting for them, and at last its pass mark"
    with test_tabs {
  play(() => {
    board = in_round_one()
    board.estimate(board.ann, [50, 100])
    expect headlines(board.ann) == ["Waiting for you", "Round one"]
    board.estimate(board.ann, [50, 100, 61])
    expect headlines(board.ann) == ["Under way", "Round one"]
    close_round_one(board.chair, board.id)
    expect headlines(board.ann) == ["Waiting for you", "Round two"]
    board.ann.send(Server.estimates.set_done(board.id, true))
    expect headlines(board.ann) == ["Under way", "Round two"]
    board.chair.send(Server.rounds.close_second(board.id))
    expect headlines(board.ann) == ["Closed", "Finished", "Pass mark 11 of 15 points"]
  })
}

fn headlines(person: scenarios.TestClient) -> List<Text> {
  person.open_tab("/").texts(css("h2, .badge, .outcome"))
}
