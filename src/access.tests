import calls { Edit }
import server/access_test { Customer }
import server/scenarios { anonymous }
import server/two_worlds
import ./account { joined, signed_in }
import ./main { play }
import ./people { invited }
import ./questions { new_draft }
import ./panel

// These two fail if a user can see or change what's another's, or use what's only for chairs. They
// find each export by themselves. The first leaves out the ones that the second tries.
test "each route keeps one chair's panel from another's" with scenarios {
  set_time_limit(5m)
  access_test.run(play, set_up_panel, [
    :shared_input("/_calls/panel/add", "judge_id"),  // A chair may choose anyone as a judge.
    :untested("/_calls/account/*"),
    :untested("/_calls/people/*"),
    :untested("/_calls/reset/*"),
  ])
}

test "each route for accounts keeps users apart" with scenarios {
  set_time_limit(5m)
  access_test.run(play, set_up_users, [
    :shared("/_calls/account/join"),
    :shared("/_calls/reset/*"),
    :untested("/_calls/papers/* /_calls/questions/* /_calls/panel/*"),
    :untested("/_calls/rounds/* /_calls/estimates/* /_calls/report/*"),
  ])
}

// This plays a scene twice, changing only a secret, and fails if any route then sends an outsider
// something different.
test "only a chair can tell what a member's email address is" with scenarios {
  set_time_limit(5m)
  two_worlds.run(play, worlds => {
    (admin, (bo, _)) = (signed_in("admin"), invited("bo"))
    _ = worlds.secretly_either(
      owner: admin,
      outsiders: [bo, anonymous()],
      () => admin.post_call(Server.people.invite("Ann", "ann@example.com", :judge)),
      () => admin.post_call(Server.people.invite("Ann", "amy@example.com", :judge)),
    )
  })
}

// List what a lower role may use after `except`, so that a route that's added later is refused too.
const only_for_admins = """
  /_calls/people/* except /_calls/people/list /_calls/people/invite /_calls/people/withdraw
  /_calls/people/set_disabled
  """

// This is called for each of two users, on one server. If the test can't make an export work, it
// prints a line to add here, and a release waits for that.
fn set_up_users(name: Str) -> Customer {
  (user, signed_out, admin) = (joined(name), joined("old-{name}"), signed_in("admin"))
  expect signed_out.post("/_calls/sign_out", "").status() == 204
  ((clerk, _), (leaver, leaver_id)) =
    (invited("clerk-{name}", :chair), invited("left-{name}", :chair))
  Customer {
    people: [user],
    staff: [copy admin, copy clerk],  // They may see every user's data.
    staff_only: ["/_calls/people/*"],
    refused: [(signed_out, "/_calls/account/my_name"), (clerk, only_for_admins)],
    leavers: [(leaver, admin.new_call(Server.people.set_disabled(leaver_id, true)))],
  }
}

fn set_up_panel(name: Str) -> Customer {
  ((chair, _), (judge, judge_id)) = (invited("chair-{name}", :chair), invited("judge-{name}"))
  id = new_draft(chair, title: name)
  listed = chair.send(Server.questions.list(id))
  change = Edit.of(listed[0].wording, listed[2].wording)
  _ = chair.send(Server.questions.update(id, listed[0].id, change))
  chair.send(Server.questions.move(id, listed[1].id, listed[0].id))
  chair.send(Server.panel.add(id, judge_id))
  Customer { people: [chair, judge] }
}
