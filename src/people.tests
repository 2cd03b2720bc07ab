import test_tabs { open_tab }
import server/scenarios { TestClient, anonymous, checkpoint }
import ./account
import ./board { id_of, invited, mailed_code, signed_in, with_one_gap }
import ./estimates
import ./main { play }
import ./panel
import ./people
import ./reset

test "an admin invites someone as a chair, demotes them, and disables them"
    with scenarios, test_tabs {
  play(() => {
    (office, since) = (signed_in("admin").open_tab("/account"), checkpoint())
    office.click("People")
    office.type("Their name", "ann")
    office.type("Their email", "ann@example.com")
    office.type("Their role", "chair")
    office.click("Invite")
    anonymous().send(Server.reset.set_password(mailed_code("ann", since), "a-password"))

    ann = signed_in("ann")
    expect ann.send(Server.people.list()).size == 2
    office.click("Make ann@example.com judge")
    expect ann.send(Server.people.list()) fails e and e.kind is :forbidden
    office.click("Disable ann@example.com")
    expect ann.send(Server.people.list()) fails e and e.kind is :signed_out
  })
}

test "a chair can't give a role, or change their equals or an admin" with scenarios {
  play(() => {
    ((ann, _), _) = (invited("ann", :chair), invited("bo", :chair))
    inviting = Server.people.invite("cy", "cy@example.com", :chair)
    expect ann.send(inviting) fails e and e.kind is :forbidden
    for person in ann.send(Server.people.list()) {
      expect ann.send(Server.people.set_disabled(person.id, true)) fails e and e.kind is :forbidden
    }
  })
}

test "an admin can disable another, even the first, but not themselves" with scenarios {
  play(() => {
    ((ann, ann_id), first) = (invited("ann", :admin), signed_in("admin"))
    ann.send(Server.people.set_disabled(id_of(ann, "admin"), true))
    expect first.send(Server.people.list()) fails e and e.kind is :signed_out
    expect ann.send(Server.people.set_disabled(ann_id, true)) fails e and e.kind is :forbidden
  })
}

test "no chair can disable a judge, even their own" with scenarios, test_tabs {
  play(() => {
    board = with_one_gap()
    for chair in [invited("Other", :chair).0, copy board.chair] {
      expect chair.send(Server.people.set_disabled(board.judge_ids[0], true)) fails e
        and e.kind is :forbidden
      shown = chair.open_tab("/people").screen()
      expect shown.contains("Ann") and not mentions_locking(shown)
    }

    board.estimate(board.ann, [20, 20])
    expect board.ann.send(Server.estimates.mine(board.id))[1].first?.count == 20
  })
}

// A row may still say "disabled", which offers nothing.
fn mentions_locking(shown: Str) -> Bool {
  words = shown.lower_ascii().replace("disabled", "")
  words.contains("disable") or words.contains("enable")
}

test "only an admin lets a disabled judge back in" with scenarios, test_tabs {
  play(() => {
    (board, office) = (with_one_gap(), signed_in("admin").open_tab("/people"))
    office.click("Disable Ann@example.com")
    for chair in [invited("Other", :chair).0, copy board.chair] {
      expect chair.send(Server.people.set_disabled(board.judge_ids[0], false)) fails e
        and e.kind is :forbidden
      expect not mentions_locking(chair.open_tab("/people").screen())
    }

    expect anonymous().send(Server.account.sign_in("ann@example.com", "a-password")) fails e
      and e.message == "That account has been disabled."
    office.click("Enable Ann@example.com")
    expect signed_in("Ann").send(Server.estimates.mine(board.id))[0].first?.count == 20
  })
}

test "only an admin deletes a disabled invitation" with scenarios, test_tabs {
  play(() => {
    ((chair, _), admin) = (invited("Chair", :chair), signed_in("admin"))
    for name in ["di", "ed"] {
      chair.send(Server.people.invite(name, "{name}@example.com", :judge))
    }

    di_id = id_of(admin, "di")
    admin.send(Server.people.set_disabled(di_id, true))

    expect chair.send(Server.people.withdraw(di_id)) fails e and e.kind is :forbidden
    for email in ["di@example.com", "DI@Example.com"] {
      expect chair.send(Server.people.invite("Di", email, :judge)) fails e and e.code == "taken"
    }

    desk = chair.open_tab("/people")
    expect not desk.is_visible("Delete di@example.com")
    desk.click("Delete ed@example.com")
    expect admin.send(Server.people.list()).filter(it => it.is_invited).map(it => it.id) == [di_id]
    admin.open_tab("/people").click("Delete di@example.com")
    expect not admin.send(Server.people.list()).any(it => it.is_invited)
  })
}

test "only an admin is told to disable someone whom they can't delete" with scenarios {
  play(() => {
    (board, admin) = (with_one_gap(), signed_in("admin"))
    board.chair.send(Server.people.invite("Ed", "ed@example.com", :judge))
    ed_id = id_of(admin, "ed")
    board.chair.send(Server.panel.add(board.id, ed_id))
    for (person, is_admin) in [(copy board.chair, false), (copy admin, true)] {
      expect person.send(Server.people.withdraw(ed_id)) fails e
        and e.message.contains("on a panel")
        and mentions_locking(e.message) == is_admin
    }
  })
}

type Action = disable | enable | invite | promote | ask_for_link | delete

// Ann has an account, and Di has an invitation that she hasn't accepted.
test "nothing that a judge or a chair does changes who is locked out" with scenarios {
  (is_disabled, name) = (each(false, true), each("ann", "di"))
  play(() => {
    (admin, _) = (signed_in("admin"), invited("ann"))
    admin.send(Server.people.invite("di", "di@example.com", :judge))
    (id, email) = (id_of(admin, name), "{name}@example.com")
    admin.send(Server.people.set_disabled(id, is_disabled))
    for caller in [invited("bo").0, invited("chair", :chair).0] {
      for action in Action.all {
        _ = match action {
          :disable => caller.post_call(Server.people.set_disabled(id, true))
          :enable => caller.post_call(Server.people.set_disabled(id, false))
          :invite => caller.post_call(Server.people.invite(name, email, :judge))
          :promote => caller.post_call(Server.people.set_role(id, :chair))
          :ask_for_link => caller.post_call(Server.reset.send_link(email))
          :delete => caller.post_call(Server.people.withdraw(id))
        }

        locked_out = admin.send(Server.people.list()).filter(it => it.is_disabled).map(it => it.id)
        expect locked_out == if is_disabled { [id] } else { [] }
      }
    }

    signing_in = anonymous().post_call(Server.account.sign_in("ann@example.com", "a-password"))
    expect signing_in.status() == if is_disabled and name == "ann" { 403 } else { 200 }
  })
}
