import calls { Edit, Seen }
import server/access_test { Customer }
import server/scenarios { TestClient, anonymous }
import server/two_worlds
import ./board {
  close_round_one, in_round_one, in_round_two, invited, new_draft, open_round_one, removal_of,
  signed_in, take_to,
}
import ./candidates
import ./estimates
import ./rounds
import ./rows { Stage }
import ./main { play }
import ./people
import ./questions
import ./panel
import ./pass_list
import ./report
import ./papers

// These two fail if a user can see or change what's another's, or use what's only for chairs. They
// find each export by themselves. The first leaves out the ones that the second tries.
test "each route keeps one chair's panel from another's" with scenarios {
  set_time_limit(15m)
  access_test.run(play, set_up_panel, [
    :shared_input("/_calls/panel/add", "judge_id"),  // A chair may choose anyone as a judge.
    :shared_input("/_calls/papers/hand_over", "new_chair_id"),  // And any chair to take over.
    :untested("/_calls/account/*"),
    :untested("/_calls/people/*"),
    :untested("/_calls/reset/*"),
  ])
}

test "each route for accounts keeps users apart" with scenarios {
  set_time_limit(15m)
  access_test.run(play, set_up_users, [
    :shared("/_calls/account/join"),
    :shared("/_calls/reset/*"),
    :untested("/_calls/papers/* /_calls/questions/* /_calls/panel/*"),
    :untested("/_calls/rounds/* /_calls/estimates/* /_calls/report/*"),
    :untested("/_calls/candidates/* /_calls/pass_list/*"),
  ])
}

// Each of these plays a scene twice, changing only a secret, and fails if any route then sends an
// outsider something different.
test "nobody can tell what a judge has estimated while round one is open" with scenarios {
  set_time_limit(15m)
  two_worlds.run(
    play,
    worlds => {
      board = in_round_one()
      board.estimate(board.bo, [50, 50, 50])
      question_id = board.question_ids[0]
      _ = worlds.secretly_either(
        owner: board.ann,
        outsiders: [board.bo, board.chair],
        () => board.ann.post_call(Server.estimates.set(question_id, board.id, 10)),
        () => board.ann.post_call(Server.estimates.set(question_id, board.id, 90)),
      )
    },
    except: ["POST /_calls/rounds/close_first"],
  )
}

test "nobody can tell that a judge has given a reason while round one is open" with scenarios {
  set_time_limit(15m)
  two_worlds.run(
    play,
    worlds => {
      board = in_round_one()
      for judge in [board.ann, board.bo] { board.estimate(judge, [50, 50, 50]) }
      _ = worlds.secretly(
        owner: board.ann,
        outsiders: [board.bo, board.chair],
        () => board.explain(board.ann, 1, "It's taught late."),
      )
      _ = board.explain(board.bo, 1, "It's taught late.")
    },
    except: ["POST /_calls/rounds/close_first"],
  )
}

test "nobody can tell what was said of a withdrawn paper, even from its copy" with scenarios {
  set_time_limit(15m)
  two_worlds.run(play, worlds => {
    board = in_round_one()
    board.estimate(board.bo, [50, 50, 50])
    _ = worlds.secretly_either(
      owner: board.ann,
      outsiders: [board.bo, board.chair],
      () => {
        board.estimate(board.ann, [10])
        board.explain(board.ann, 1, "It's taught late.")
      },
      () => {
        board.estimate(board.ann, [90])
        board.explain(board.ann, 1, "It was in the mock exam.")
      },
    )
    board.chair.send(Server.rounds.withdraw(board.id))

    copy_id = board.chair.send(Server.papers.duplicate(board.id))
    open_round_one(board.chair, copy_id)
    for question in board.bo.send(Server.questions.list(copy_id)) {
      board.bo.send(Server.estimates.set(question.id, copy_id, 50))
    }

    close_round_one(board.chair, copy_id)
  })
}

test "nobody can tell that a judge has revised while round two is open" with scenarios {
  set_time_limit(15m)
  two_worlds.run(
    play,
    worlds => {
      board = in_round_two()
      revising = Server.estimates.revise(board.question_ids[2], board.id, 100, "I misread it.")
      _ = worlds.secretly(
        owner: board.ann,
        outsiders: [board.bo, board.chair],
        () => board.ann.post_call(revising),
      )
      board.revise(board.bo, 3, 55)
    },
    except: ["POST /_calls/rounds/close_second"],
  )
}

test "a judge can't tell which of the others said what" with scenarios {
  set_time_limit(15m)
  two_worlds.run(play, worlds => {
    board = in_round_one()
    board.estimate(board.bo, [50, 50, 50])
    high = Server.estimates.set(board.question_ids[0], board.id, 90)
    _ = worlds.secretly_either(
      owner: board.chair,
      outsiders: [board.bo],
      () => {
        board.estimate(board.ann, [10])
        board.cy.post_call(high)
      },
      () => {
        board.estimate(board.cy, [10])
        board.ann.post_call(high)
      },
    )
    close_round_one(board.chair, board.id)
  })
}

test "a judge can't tell who gave which reason for the same revision" with scenarios {
  set_time_limit(15m)
  two_worlds.run(play, worlds => {
    board = in_round_one()
    for judge in [board.ann, board.bo, board.cy] { board.estimate(judge, [50, 50, 50]) }
    close_round_one(board.chair, board.id)
    second = Server.estimates.revise(board.question_ids[0], board.id, 60, "two")
    _ = worlds.secretly_either(
      owner: board.chair,
      outsiders: [board.cy],
      () => {
        board.revise(board.ann, 1, 60, reason: "one")
        board.bo.post_call(second)
      },
      () => {
        board.revise(board.bo, 1, 60, reason: "one")
        board.ann.post_call(second)
      },
    )
    board.chair.send(Server.rounds.close_second(board.id))
  })
}

// Whatever the order of their ids, one of these three is saved between the other two.
test "a judge can't tell which of the others agrees with them" with scenarios {
  set_time_limit(15m)
  place = each(0..3)
  two_worlds.run(play, worlds => {
    board = in_round_one()
    var others: List<TestClient> = [board.ann, board.bo, board.cy]
    reader = others.remove(place)
    board.estimate(reader, [50, 50, 50])
    high = Server.estimates.set(board.question_ids[0], board.id, 90)
    _ = worlds.secretly_either(
      owner: board.chair,
      outsiders: [reader],
      () => {
        board.estimate(others[0], [50])
        others[1].post_call(high)
      },
      () => {
        board.estimate(others[1], [50])
        others[0].post_call(high)
      },
    )
    close_round_one(board.chair, board.id)
  })
}

test "only a paper's chair can tell who else is on its panel" with scenarios {
  set_time_limit(15m)
  two_worlds.run(play, worlds => {
    ((chair, _), (colleague, colleague_id)) = (invited("Chair", :chair), invited("Cy", :chair))
    ((_, ann_id), (_, bo_id)) = (invited("Ann"), invited("Bo"))
    id = new_draft(chair)
    chair.send(Server.panel.add(id, colleague_id))
    _ = worlds.secretly_either(
      owner: chair,
      outsiders: [colleague, signed_in("admin")],
      () => chair.post_call(Server.panel.add(id, ann_id)),
      () => chair.post_call(Server.panel.add(id, bo_id)),
    )
    open_round_one(chair, id)
  })
}

test "nobody but the chair can tell that there are scores while round one is open" with scenarios {
  set_time_limit(15m)
  two_worlds.run(play, worlds => {
    board = in_round_one()
    board.estimate(board.ann, [50, 50, 50])
    entering = Server.candidates.enter(board.id, Seen.of(none), "K1, 5")
    _ = worlds.secretly(
      owner: board.chair,
      outsiders: [board.ann, signed_in("admin")],
      () => board.chair.post_call(entering),
    )

    // These would be refused in another way if the saved list were looked at first.
    _ = board.ann.post_call(entering)
    _ = board.ann.post_call(Server.candidates.remove(board.id, Seen.of(none)))
  })
}

test "a judge can't tell who the candidates are, or their order" with scenarios {
  set_time_limit(15m)
  two_worlds.run(play, worlds => {
    board = in_round_two()
    _ = worlds.secretly_either(
      owner: board.chair,
      outsiders: [board.ann],
      () => board.chair.post_call(
        Server.candidates.enter(board.id, Seen.of(none), "Ada, 5\nBen, absent\nCal, 9")
      ),
      () => board.chair.post_call(
        Server.candidates.enter(board.id, Seen.of(none), "Dee, absent\nEli, 9\nFay, 5")
      ),
    )
    board.chair.send(Server.rounds.close_second(board.id))
  })
}

test "only a chair can tell what a member's email address is" with scenarios {
  set_time_limit(15m)
  two_worlds.run(play, worlds => {
    (admin, (bo, _)) = (signed_in("admin"), invited("bo"))
    _ = worlds.secretly_either(
      owner: admin,
      outsiders: [bo, anonymous()],
      () => admin.post_call(Server.people.invite("Ann", "ann@example.com", :judge)),
      () => admin.post_call(Server.people.invite("Ann", "amy@example.com", :judge)),
    )
  })
}

// List what a lower role may use after `except`, so that a route that's added later is refused too.
const only_for_admins =
  "/_calls/people/* except /_calls/people/list /_calls/people/invite /_calls/people/withdraw"

// This is called for each of two users, on one server. If the test can't make an export work, it
// prints a line to add here, and a release waits for that.
fn set_up_users(name: Str) -> Customer {
  (user, signed_out, admin) = (invited(name).0, invited("old-{name}").0, signed_in("admin"))
  expect signed_out.post("/_calls/sign_out", "").status() == 204
  ((clerk, _), (leaver, leaver_id)) =
    (invited("clerk-{name}", :chair), invited("left-{name}", :chair))
  Customer {
    people: [user],
    staff: [copy admin, copy clerk],  // They may see every user's data.
    staff_only: ["/_calls/people/*"],
    refused: [(signed_out, "/_calls/account/my_name"), (clerk, only_for_admins)],
    leavers: [(leaver, admin.new_call(Server.people.set_disabled(leaver_id, true)))],
  }
}

// A chair and a judge, with a paper at each stage. A second judge is to be taken off a panel.
fn set_up_panel(name: Str) -> Customer {
  ((chair, _), (judge, judge_id)) = (invited("chair-{name}", :chair), invited("judge-{name}"))
  (leaver, leaver_id) = invited("left-{name}")
  ids = Stage.all.map(stage => {
    id = new_draft(chair, title: name)
    chair.send(Server.panel.add(id, judge_id))
    if stage is :draft {
      edit_draft(chair, id)
    } else {
      run_rounds(stage, name, chair, judge, id, leaver_id)
    }

    id
  })

  open_id = ids[Int(Stage.first_round)]
  chair.send(Server.panel.add(open_id, leaver_id))
  chair.send(
    Server.papers.hand_over(new_draft(chair, title: name), invited("next-{name}", :chair).1)
  )
  Customer {
    leavers: [(leaver, chair.new_call(Server.panel.remove(open_id, leaver_id)))],
    refused: [
      (copy judge, "/_calls/papers/hand_over"),
      (copy judge, "/_calls/rounds/* /_calls/questions/* except /_calls/questions/list"),
      (copy judge, "/_calls/pass_list/* /_calls/candidates/* except /_calls/candidates/receipt"),
    ],
    people: [chair, judge],
  }
}

// The test learns how to call each route from these two, which put the customer's name in what
// they save.
fn edit_draft(chair: TestClient, id: Str) {
  listed = chair.send(Server.questions.list(id))
  change = Edit.of(listed[0].wording, listed[2].wording)
  _ = chair.send(Server.questions.update(id, listed[0].id, change))
  chair.send(Server.questions.move(id, listed[1].id, listed[0].id))
  chair.send(Server.questions.remove(id, removal_of(listed[2])))
}

fn run_rounds(
  stage: Stage,
  name: Str,
  chair: TestClient,
  judge: TestClient,
  id: Str,
  leaver_id: Str,
) {
  listed = chair.send(Server.questions.list(id))
  open_round_one(chair, id)
  for question in listed { judge.send(Server.estimates.set(question.id, id, 40)) }
  _ = judge.send(Server.estimates.explain(listed[0].id, id, Edit.of("", "{name} is hard.")))
  chair.send(Server.candidates.remove(id, Seen.of(none)))
  chair.send(Server.candidates.enter(id, Seen.of(none), "{name} Okafor, 3"))

  // The test copies this close for the leaver's paper, so it accepts their gaps.
  gaps = Map.of([leaver_id], it => (Text(it), listed.size))
  _ = take_to(stage, chair, id, accepted_gaps: gaps, () => {
    expect chair.send(Server.report.get(id)) is not none
    judge.send(Server.estimates.revise(listed[0].id, id, 50, "{name} is easier."))
  })

  if stage is :finished { expect chair.send(Server.pass_list.get(id)).lines.size == 1 }
}
