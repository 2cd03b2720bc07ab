import test_tabs { BrowserTab, css }
import server/scenarios { TestClient, wait }
import ./board { draft_of, each_worth, invited, new_draft, removal_of }
import ./browsing { notices, paste_questions }
import ./main { play }
import ./panel
import ./rows { Details }

with scenarios

fn open_draft() -> BrowserTab {
  (chair, _) = invited("Chair", :chair)
  chair.open_tab("/papers/{new_draft(chair)}")
}

fn listed(tab: BrowserTab) -> List<Text> { tab.texts(css(".question-row p")) }

test "a chair adds, edits and removes questions, and the total follows" with test_tabs {
  play(() => {
    tab = open_draft()
    expect tab.is_visible("15 points in all")
    tab.type("New question", "Osmosis")
    tab.type("Points", "0")
    tab.click("Add question")
    expect tab.is_visible("Enter a whole number from 1 to 1,000.")
    tab.type("Points", "4")
    tab.click("Add question")

    tab.click("Edit question 1")
    tab.type("Question", "Cell walls")
    tab.type("Its points", "1")
    tab.click("Save")
    tab.click("Remove question 2")
    tab.click("Remove")

    expect listed(tab) == ["Cell walls", "An essay on Biology", "Osmosis"]
    expect tab.texts(css(".question-number")) == ["1", "2", "3"]
    expect tab.texts(css(".question-row .badge")) == ["1 point", "10 points", "4 points"]
    expect tab.is_visible("15 points in all")
  })
}

test "on a desktop, a question's number, wording, points and buttons share a line" with test_tabs {
  set_time_limit(5m)
  play(() => {
    tab = open_draft()
    tab.resize(1200, 900)
    rows = tab.bounding_boxes(css(".question-row"))
    expect rows.size == 3 and rows.all(row => row.height < 45.0)
  })
}

test "a pasted list is added whole, or not at all" with test_tabs {
  play(() => {
    tab = open_draft()
    tab.click("Paste a list")
    tab.type("One question on each line", "Osmosis, 4\nGenes")
    tab.click("Add them")
    expect tab.screen().contains("Row 2 needs a question")
    tab.type("One question on each line", "Osmosis, 4\nGenes, 6")
    tab.click("Add them")
    expect listed(tab) == ["Cells", "Enzymes", "An essay on Biology", "Osmosis", "Genes"]
    expect tab.is_visible("25 points in all")
  })
}

test "a list that's past a limit stays in its dialog, and is given back after a reload"
    with test_tabs {
  set_time_limit(5m)
  play(() => {
    (chair, _) = invited("Chair", :chair)
    tab = chair.open_tab("/papers/{draft_of(chair, [])}")
    tab.click("Paste a list")
    tab.type("One question on each line", "Essay, 1000\nCells, 1001")
    tab.click("Add them")
    expect tab.screen().contains("Row 2 needs a question")
    expect tab.value("One question on each line") == "Essay, 1000\nCells, 1001"

    wait(5s)
    tab.reload()
    expect notices(tab).contains("Essay, 1000") and notices(tab).contains("Cells, 1001")

    paste_questions(tab, "Essay, 1000\n{"w".repeat(2_001)}, 1")
    expect tab.screen().contains("Row 2 needs a question") and listed(tab) == []
    tab.type("One question on each line", "Essay, 1000\n{"w".repeat(2_000)}, 1")
    tab.click("Add them")
    expect listed(tab).size == 2 and tab.is_visible("1,001 points in all")
  })
}

test "a ditto mark joins no questions, and a quoted cell of several lines is one" with test_tabs {
  play(() => {
    (chair, _) = invited("Chair", :chair)
    id = draft_of(chair, [])
    tab = chair.open_tab("/papers/{id}")
    paste_questions(tab, "Cells\tDefine osmosis\t2\n\"\tDefine diffusion\t3\n\"\tName an enzyme\t5")
    expect listed(tab) == ["Cells Define osmosis", `" Define diffusion`, `" Name an enzyme`]
    expect tab.is_visible("10 points in all")

    paste_questions(tab, "\"Read this:\n    x = 1\nWhat is x?\"\t3")
    expect chair.send(Server.questions.list(id))[3..].map(it => it.wording)
      == [Wording { text: "Read this:\n    x = 1\nWhat is x?", points: 3 }]
    expect tab.is_visible("13 points in all")
  })
}

test "a chair moves a question down by the keys" with test_tabs {
  play(() => {
    tab = open_draft()
    steps = each(1, 2)
    tab.press_in("Move Cells", "space")
    for _ in 0..steps { tab.press("down") }
    tab.press("space")
    tab.reload()
    expect listed(tab).find("Cells") == steps
    expect listed(tab).filter(it => it != "Cells") == ["Enzymes", "An essay on Biology"]
  })
}

test "a question is added once, whatever the network does" with test_tabs {
  play(() => {
    tab = open_draft()
    tab.type("New question", "Osmosis")
    tab.set_network(each(:lost_request(1), :lost_reply(1), :repeat(5s)))
    tab.click("Add question")
    wait(45s)
    expect listed(tab).size == 4 and tab.is_visible("16 points in all")
  })
}

test "a screen that's behind can't overwrite or remove a question that has changed" {
  play(() => {
    (chair, _) = invited("Chair", :chair)
    id = new_draft(chair)
    seen = copy chair.send(Server.questions.list(id))[0]
    change = Edit.of(seen.wording, Wording { text: "Cell walls", points: 2 })
    _ = chair.send(Server.questions.update(id, seen.id, change))

    stale = Edit.of(seen.wording, Wording { text: "Cells", points: 5 })
    expect chair.send(Server.questions.update(id, seen.id, stale)) fails e
      and e.code == "changed_elsewhere"
    expect chair.send(Server.questions.remove(id, removal_of(seen))) fails e
      and e.code == "changed_elsewhere"
  })
}

fn remove_by_page(tab: BrowserTab, number: Int) {
  tab.click("Remove question {number}")
  tab.click("Remove")
}

fn set_points(tab: BrowserTab, number: Int, points: Int) {
  tab.click("Edit question {number}")
  tab.type("Its points", "{points}")
  tab.click("Save")
}

test "a question that has only been renumbered goes at the first try, but not one that has changed"
    with test_tabs {
  set_time_limit(5m)
  (pause, refusal) = each(
    (0s, "That didn't go through, because this has changed since you saw it."),
    (5s, "That wasn't saved, because this has changed since you opened it."),
  )

  play(() => {
    (chair, _) = invited("Chair", :chair)
    address = "/papers/{draft_of(chair, each_worth(10, ["A", "B", "C", "D", "E", "F"]))}"
    tab = chair.open_tab(address)
    for number in [1, 4, 2] { remove_by_page(tab, number) }
    expect listed(tab) == ["B", "D", "F"] and notices(tab) == ""

    tab.click("Remove question 1")
    set_points(chair.open_tab(address), 1, 7)
    wait(pause)
    tab.click("Remove")
    expect tab.screen().contains(refusal)
    expect listed(tab) == ["B", "D", "F"]
  })
}

type Place = Int where 0 <= it <= 5

// Questions are moved from another tab, since dragging takes a real browser.
type Change = remove(Place) | reprice(Place) | move_to_end(Place)
type Changes = List<Change> where it.size <= 5

test "a chair is never refused over a question that nobody else has edited" (
  changes: Changes,
  is_opening: Bool,
) with test_tabs {
  set_time_limit(5m)
  play(() => {
    ((chair, _), (_, ann_id)) = (invited("Chair", :chair), invited("Ann"))
    id = draft_of(chair, each_worth(10, ["A", "B", "C", "D", "E", "F"]))
    chair.send(Server.panel.add(id, ann_id))
    tab = chair.open_tab("/papers/{id}")
    var wanted = chair.send(Server.questions.list(id))
    for change in changes {
      match change {
        :remove(place) => {
          remove_by_page(tab, place % wanted.size + 1)
          _ = wanted.remove(place % wanted.size)
        }
        :reprice(place) => set_points(tab, place % wanted.size + 1, 7)
        :move_to_end(place) => {
          moved = wanted.remove(place % wanted.size)
          chair.send(Server.questions.move(id, moved.id, none))
          wanted.push(moved)
        }
      }

      wait(2s)
      expect listed(tab) == wanted.map(it => Text(it.wording.text))
      expect notices(tab) == ""
    }

    // The paper as a whole has changed if its order has, so that may take a second try.
    if changes.any(it => it is :move_to_end(_)) { return }
    tab.click(if is_opening { "Open round one" } else { "Delete draft" })
    tab.click(if is_opening { "Open the round" } else { "Delete" })
    expect tab.is_visible(if is_opening { "Close round one" } else { "You have no papers yet." })
  })
}
