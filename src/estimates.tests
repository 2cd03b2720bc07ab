import test_tabs { BrowserTab, css }
import server/scenarios { becomes_true, wait }
import ./board { Board, close_round_one, in_round_one, in_round_two, with_one_judge }
import ./browsing { notices }
import ./main { play }
import ./panel
import ./rounds

with scenarios

fn anns_counts(board: Board) -> List<Count?> {
  board.ann.send(Server.estimates.mine(board.id)).map(entry => entry.first?.count)
}

test "a judge types, slides, corrects and clears estimates" with test_tabs {
  play(() => {
    board = in_round_one()
    tab = board.open(board.ann)
    expect tab.is_visible("Knows the basics.")
    expect tab.texts(css(".question-heading .badge")) == ["2 points", "3 points", "10 points"]
    tab.type("Estimate for question 1", "0")
    tab.press("enter")
    expect tab.is_focused("Estimate for question 2")
    tab.type("Slider for question 2", "65")
    expect tab.value("Estimate for question 2") == "65" and tab.is_visible("2 of 3 saved")
    expect tab.attribute(css("progress"), "value") == "2"
    tab.type("Estimate for question 3", "100")
    tab.press("enter")
    expect tab.is_visible("You've finished this round.")

    tab.type("Estimate for question 2", "")
    tab.press("enter")
    tab.type("Slider for question 3", "40")
    expect anns_counts(board) == [some(0), none, some(40)]
    tab.click("Go to question 2")
    expect tab.is_focused("Estimate for question 2")
  })
}

type Drag = mouse | finger | interrupted_finger

// Drags the first question's slider through these counts, and lets go a little below it.
fn drag_through(tab: BrowserTab, counts: [Count], drag: Drag = :mouse) {
  slider = "Slider for question 1"
  box = tab.bounding_box(slider)
  for i, count in counts {
    x = 8.0 + (box.width - 16.0) * F64(count) / 100.0  // The thumb is 16 pixels wide.
    y = if i > 0 and i == counts.size - 1 { box.height + 10.0 } else { box.height / 2.0 }
    if drag is :mouse {
      tab.point_at(slider, x, y)
      if i == 0 { tab.pointer_down() }
    } else if i == 0 {
      tab.finger_down(slider, x, y)
    } else {
      tab.finger_move(slider, x, y)
    }
  }

  match drag {
    :mouse => tab.pointer_up()
    :finger => tab.finger_up()
    :interrupted_finger => tab.cancel_touch()
  }
}

test "a blank slider that's dragged up and back to 0 saves the 0 that it shows" with test_tabs {
  play(() => {
    board = in_round_one()
    tab = board.open(board.ann)
    drag_through(tab, [0, 20, 0])
    expect tab.value("Estimate for question 1") == "0"
    expect anns_counts(board) == [some(0), none, none]
  })
}

test "however a drag ends, a judge is shown the estimate that's saved" with test_tabs {
  set_time_limit(5m)
  drag = Drag.all[each(0..Drag.all.size)]
  play(() => {
    board = in_round_one()
    tab = board.open(board.ann)
    for before in [none, some(0), some(50), some(100)] {
      for last in [0, 50, 100] {
        // This is from another device, so it also shows that the field follows what's saved.
        board.ann.send(Server.estimates.set(board.question_ids[0], board.id, before))
        expect becomes_true(5s, () => shown_count(tab) == before)
        wait(1s)

        drag_through(tab, [before else 0, 25, last], drag: drag)
        saved = anns_counts(board)[0]
        expect shown_count(tab) == saved
        expect saved == if drag is :interrupted_finger { before } else { some(last) }
      }
    }
  })
}

fn shown_count(tab: BrowserTab) -> Count? {
  Count.of(try tab.value("Estimate for question 1").to_int())
}

test "an estimate that isn't from 0 to 100 is explained, and not saved" with test_tabs {
  play(() => {
    board = in_round_one()
    board.estimate(board.ann, [40])
    tab = board.open(board.ann)
    tab.type("Estimate for question 1", each("101", "-1", "4.5", "many"))
    tab.press("enter")
    expect tab.screen().contains("Enter a whole number from 0 to 100.")
    expect anns_counts(board) == [some(40), none, none]
  })
}

test "a reason stays when its estimate is corrected" with test_tabs {
  play(() => {
    board = in_round_one()
    board.estimate(board.ann, [40])
    tab = board.open(board.ann)
    tab.click("Add a reason for question 1")
    tab.type("Your reason", "It's taught late.")
    tab.click("Save reason")
    tab.type("Slider for question 1", "45")
    tab.reload()
    expect tab.is_visible("It's taught late.") and tab.value("Estimate for question 1") == "45"

    expect tab.is_disabled("Add a reason for question 2")
    explaining = Server.estimates.explain(board.question_ids[1], board.id, Edit.of("", "Hard."))
    expect board.ann.send(explaining) fails e and e.message == "Give an estimate before its reason."
  })
}

test "clearing an estimate clears its reason" {
  play(() => {
    board = in_round_one()
    board.estimate(board.ann, [40])
    _ = board.explain(board.ann, 1, "It's taught late.")
    board.ann.send(Server.estimates.set(board.question_ids[0], board.id, none))
    board.estimate(board.ann, [45])
    expect board.ann.send(Server.estimates.mine(board.id))[0].first
      == ShownEstimate { count: 45, reason: "" }
  })
}

test "an estimate isn't called saved while the server is out of reach" with test_tabs {
  play(() => {
    board = in_round_one()
    tab = board.open(board.ann)
    tab.set_network(:offline)
    tab.type("Slider for question 1", "45")
    expect tab.is_visible("0 of 3 saved") and tab.count(css(".saved svg")) == 0
    wait(1m)
    expect tab.screen().contains("The server can't be reached")
  })
}

test "a quick typist loses nothing on a slow connection" with test_tabs {
  play(() => {
    board = in_round_one()
    tab = board.open(board.ann)
    tab.set_network(:late_request(1s))
    for number in 1..=2 {
      tab.type("Estimate for question {number}", "{number}5")
      tab.press("enter")
    }

    tab.type("Estimate for question 3", "35")
    wait(5s)
    tab.press("enter")
    expect anns_counts(board) == [some(15), some(25), some(35)]
  })
}

test "the chair watches how far each judge has got" with test_tabs {
  play(() => {
    board = in_round_one()
    tab = board.open(board.chair)
    board.estimate(board.bo, [10, 20, 30])
    board.estimate(board.cy, [10, 20])
    progress = [0, 3, 2, 0].map(count => "{count} of 3 estimated")
    expect becomes_true(5s, () => tab.texts(css(".panel progress + small")) == progress)
    expect tab.is_visible("Judges finished: 1 of 4")
    expect tab.attribute(css(".panel li:nth-child(3) progress"), "value") == "2"

    expect tab.is_visible("Take Ann off the panel") and not tab.is_visible("Take Cy off the panel")
    expect board.chair.send(Server.panel.remove(board.id, board.judge_ids[2])) fails e
      and e.message.contains("they stay on the panel")
  })
}

// ## While the cursor is in a field

const first_field = "Estimate for question 1"
const second_field = "Estimate for question 2"

fn ticks(tab: BrowserTab) -> List<Bool> {
  [1, 2].map(number => tab.count(css(".cards > li:nth-child({number}) .saved svg")) == 1)
}

fn says_finished(tab: BrowserTab) -> Bool { tab.is_visible("You've finished this round.") }

test "a correction is saved with the cursor still in its field, and only then has its tick"
    with test_tabs {
  play(() => {
    board = with_one_judge()
    tab = board.open(board.ann)
    tab.type(second_field, "90")
    expect ticks(tab) == [true, false] and tab.is_visible("1 of 2 saved") and not says_finished(tab)
    wait(5s)
    expect ticks(tab) == [true, true] and says_finished(tab) and tab.is_focused(second_field)
    expect board.open(board.ann).value(second_field) == "90"
    close_round_one(board.chair, board.id)
    expect board.report(board.chair).pass_mark == 11
  })
}

test "a correction that's typed offline has no tick until the network is back" with test_tabs {
  set_time_limit(5m)
  (outage, is_left) = (each(5s, 2m), each(false, true))
  play(() => {
    board = with_one_judge()
    tab = board.open(board.ann)
    tab.set_network(:offline)
    tab.type(second_field, "90")
    if is_left { tab.press("enter") }
    wait(outage)
    expect tab.value(second_field) == "90" and ticks(tab) == [true, false]
    expect not says_finished(tab) and anns_counts(board) == [some(20), some(20)]

    tab.set_network(:ok)
    expect becomes_true(1m, () => says_finished(tab))
    expect ticks(tab) == [true, true] and anns_counts(board) == [some(20), some(90)]
  })
}

test "a number that waited out an outage doesn't replace a later one from another device"
    with test_tabs {
  play(() => {
    board = with_one_judge()
    tab = board.open(board.ann)
    tab.set_network(:offline)
    tab.type(second_field, "90")
    wait(2m)
    expect tab.is_visible("This isn't saved yet, because the server can't be reached.")
    board.estimate(board.ann, [20, 80])
    tab.set_network(:ok)
    wait(1m)
    expect tab.value(second_field) == "80" and anns_counts(board) == [some(20), some(80)]
    expect tab.is_visible("“90” wasn't saved, because this estimate has changed since.")
  })
}

test "a save that's slow or lost doesn't disturb the typing that follows it" with test_tabs {
  play(() => {
    board = with_one_judge()
    tab = board.open(board.ann)
    tab.set_network(each(:late_reply(1500ms), :lost_reply(1), :lost_request(1)))
    tab.type(first_field, "07")
    wait(each(2500ms, 5s))
    tab.press("5")
    wait(5s)
    expect tab.value(first_field) == "075" and says_finished(tab) and notices(tab) == ""
    expect anns_counts(board) == [some(75), some(20)]
    tab.press("enter")
    expect tab.value(first_field) == "75"
  })
}

test "going back straight after typing saves a number, and clears none" with test_tabs {
  (typed, wanted) = each(("90", 90), ("", 20))
  play(() => {
    board = with_one_judge()
    tab = board.ann.open_tab("/")
    tab.click(css("main a"))
    tab.type(second_field, typed)
    tab.back()
    wait(5s)
    expect anns_counts(board) == [some(20), Count.of(wanted)]
  })
}

test "a reload straight after typing asks first, and then warns of what was lost" with test_tabs {
  play(() => {
    board = with_one_judge()
    tab = board.open(board.ann)
    tab.type(second_field, "90")
    tab.reload()
    expect tab.browser_messages() == ["Leave site?"] and tab.value(second_field) == "20"
    expect notices(tab).contains("Your last change may not have been saved")
  })
}

test "a number that's typed as the round closes is reported as not saved" with test_tabs {
  play(() => {
    board = with_one_judge()
    tab = board.open(board.ann)
    tab.type(second_field, "90")
    close_round_one(board.chair, board.id)
    wait(5s)
    expect notices(tab).contains("That wasn't saved, because round one has closed.")
  })
}

test "a field that's empty or isn't a number has no tick, and changes nothing while she's in it"
    with test_tabs {
  play(() => {
    board = with_one_judge()
    _ = board.explain(board.ann, 1, "It's taught late.")
    tab = board.open(board.ann)
    tab.type(first_field, "")
    wait(1m)
    expect ticks(tab) == [false, true] and not says_finished(tab)
    expect board.ann.send(Server.estimates.mine(board.id))[0].first
      == ShownEstimate { count: 20, reason: "It's taught late." }

    tab.press("7")
    wait(1m)
    tab.press("5")
    wait(5s)
    expect tab.value(first_field) == "75" and ticks(tab) == [true, true]
    expect board.ann.send(Server.estimates.mine(board.id))[0].first
      == ShownEstimate { count: 75, reason: "It's taught late." }

    tab.type(second_field, "abc")
    wait(1m)
    expect tab.value(second_field) == "abc" and ticks(tab) == [true, false]
    expect not says_finished(tab) and notices(tab) == ""
    close_round_one(board.chair, board.id)
    results = board.report(board.chair)
    expect "{results.exact_total}" == "9.500" and results.pass_mark == 10
  })
}

test "turning to another window isn't leaving an emptied field" with test_tabs {
  play(() => {
    board = with_one_judge()
    tab = board.open(board.ann)
    tab.type(first_field, "")
    tab.fire_event(first_field, "blur")  // A browser sends this, though the cursor stays put.
    wait(1m)
    expect anns_counts(board) == [some(20), some(20)] and ticks(tab) == [false, true]
    tab.press("tab")
    expect anns_counts(board) == [none, some(20)]
  })
}

test "a slider that's pressed straight after typing has the last word" with test_tabs {
  set_time_limit(5m)
  (drag, pause) = (each(Drag.mouse, Drag.finger), each(0s, 5s))
  play(() => {
    board = with_one_judge()
    tab = board.open(board.ann)
    tab.type(first_field, "70")
    wait(pause)
    drag_through(tab, [50], drag: drag)
    wait(5s)
    expect tab.value(first_field) == "50" and anns_counts(board) == [some(50), some(20)]
    expect says_finished(tab) and notices(tab) == ""
  })
}

test "a number that's typed on past 100 loses its tick, and goes back to what was saved on the way"
    with test_tabs {
  play(() => {
    board = with_one_judge()
    tab = board.open(board.ann)
    tab.type(first_field, "15")
    wait(5s)
    tab.press("0")
    expect tab.value(first_field) == "150" and ticks(tab) == [false, true]
    expect anns_counts(board) == [some(15), some(20)]

    tab.press("enter")
    expect tab.value(first_field) == "15" and ticks(tab) == [true, true]
    expect tab.is_visible("“150” wasn't saved. Enter a whole number from 0 to 100.")
    close_round_one(board.chair, board.id)
    expect board.report(board.chair).pass_mark == 4
  })
}

test "a typed estimate outlasts an outage, and one that was slid doesn't" with test_tabs {
  play(() => {
    board = with_one_judge()
    tab = board.open(board.ann)
    tab.set_network(:offline)
    tab.type("Slider for question 1", "45")
    tab.type(second_field, "90")
    expect tab.value(first_field) == "45" and ticks(tab) == [false, false]

    wait(2m)
    expect tab.value(first_field) == "20" and tab.value(second_field) == "90"
    expect ticks(tab) == [true, false] and notices(tab).contains("The server can't be reached")

    tab.set_network(:ok)
    wait(1m)
    expect anns_counts(board) == [some(20), some(90)] and ticks(tab) == [true, true]
  })
}

test "a reason or a revision that's past its limit is refused, and costs her nothing"
    with test_tabs {
  set_time_limit(5m)
  play(() => {
    board = with_one_judge()
    tab = board.open(board.ann)
    tab.type(first_field, "70")
    tab.click("Add a reason for question 1")
    tab.type("Your reason", "r".repeat(501))
    tab.click("Save reason")
    expect tab.is_visible("Keep your reason to 500 characters.")
    expect board.ann.send(Server.estimates.mine(board.id))[0].first
      == ShownEstimate { count: 70, reason: "" }
    tab.type("Your reason", "r".repeat(500))
    tab.click("Save reason")
    expect board.ann.send(Server.estimates.mine(board.id))[0].first?.reason == "r".repeat(500)

    close_round_one(board.chair, board.id)
    expect becomes_true(5s, () => tab.is_visible("Revise question 1"))
    wait(1s)
    tab.click("Revise question 1")
    tab.type("Your revised estimate", "101")
    tab.click("Make it final")
    expect tab.is_visible("Enter a whole number from 0 to 100.")
    tab.type("Your revised estimate", "0")
    tab.click("Make it final")
    board.chair.send(Server.rounds.close_second(board.id))
    results = board.report(board.chair)
    expect results.pass_mark == 2 and results.first_pass_mark == 9
  })
}

type Place = Int where 0 <= it <= 1

type Step =
  | enter(Place, Count)
  | empty(Place)
  | mistype(Place)
  | leave
  | slide(Place, Count)
  | save_elsewhere(Place, Count)
  | switch_network
  | pause
  | walk_away

type Steps = List<Step> where it.size <= 8

// Returns none if that takes no keys, since the field was empty already.
fn type_over(tab: BrowserTab, place: Place, text: Str) -> (Place, Text)? {
  field = "Estimate for question {place + 1}"
  takes_keys = text != "" or tab.value(field) != ""
  tab.type(field, text)
  if takes_keys { (place, Text(text)) } else { none }
}

test "whatever a judge does, a tick is only beside the number that's saved" (steps: Steps)
    with test_tabs {
  set_time_limit(5m)
  play(() => {
    board = with_one_judge()
    (tab, fields) = (board.open(board.ann), [first_field, second_field])
    var is_online = true, has_stayed_online = true
    var typing: (Place, Text)? = none  // What she has typed in the field that she's in.
    for step in steps {
      if step is not :switch_network | :pause | :walk_away { typing = none }
      match step {
        :enter(place, count) => typing = type_over(tab, place, "{count}")
        :empty(place) => typing = type_over(tab, place, "")
        :mistype(place) => typing = type_over(tab, place, "101")
        :leave => tab.focus(css("#progress"))
        :slide(place, count) => tab.type("Slider for question {place + 1}", "{count}")
        :save_elsewhere(place, count) => if has_stayed_online {
          board.ann.send(Server.estimates.set(board.question_ids[place], board.id, count))
          wait(1s)
        }
        :switch_network => {
          (is_online, has_stayed_online) = (not is_online, false)
          tab.set_network(if is_online { :ok } else { :offline }, optional: true)
        }
        :pause => wait(5s)
        :walk_away => wait(40s)  // The page gives up on a save after 30.
      }

      (shown, saved) = (fields.map(it => tab.value(it)), anns_counts(board))
      is_saved = [0, 1].map(i => saved[i] is some(count) and shown[i] == "{count}")
      expect [0, 1].all(i => is_saved[i] or not ticks(tab)[i])
      expect says_finished(tab) == (ticks(tab) == [true, true])
      if typing is some((place, text)) { expect shown[place] == text }

      // Given time and a network, every number that's shown gets saved and ticked.
      if (step is :pause and has_stayed_online) or (step is :walk_away and is_online) {
        expect ticks(tab) == shown.map(text => text is not "" | "101")
      }
    }
  })
}

// ## Round two

test "a judge revises an estimate once, even if the reply is lost" with test_tabs {
  play(() => {
    board = in_round_two()
    tab = board.open(board.cy)
    tab.click("Revise question 3")
    tab.type("Your revised estimate", "10")
    tab.click("Make it final")
    expect tab.is_visible("That's your first estimate, which stands as it is.")

    tab.type("Your revised estimate", "55")
    tab.set_network(each(:ok, :lost_reply(1), :repeat(5s)))
    tab.click("Make it final")
    wait(45s)
    expect tab.texts(css(".own p")) == ["You said 60", "You said 75", "You revised 10 to 55"]
    expect tab.is_visible("1 revised") and not tab.is_visible("Revise question 3")
    expect not tab.screen().contains("already revised")
    expect board.revise(board.cy, 3, 60) fails e and e.message.contains("already revised")
  })
}

test "a judge who has said that they're done can still revise" {
  play(() => {
    board = in_round_two()
    board.ann.send(Server.estimates.set_done(board.id, true))
    board.revise(board.ann, 1, 5)
    expect board.ann.send(Server.estimates.mine(board.id))[0].revised?.count == 5
  })
}

test "a judge who left a question blank can't fill it in after seeing the others" with test_tabs {
  play(() => {
    board = in_round_one()
    board.estimate(board.ann, [10, 20, 30])
    board.estimate(board.bo, [15])
    close_round_one(board.chair, board.id)
    tab = board.open(board.bo)
    expect tab.is_visible("Revise question 1") and not tab.is_visible("Revise question 2")
    expect board.revise(board.bo, 2, 20) fails e and e.message.contains("none to revise")
    expect board.estimate(board.bo, [15, 20]) fails e and e.message.contains("round one has closed")
  })
}
