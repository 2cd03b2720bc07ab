import calls { Seen }
import test_tabs { css }
import server/scenarios { wait }
import ./board { id_of, in_round_one, invited, new_draft, signed_in }
import ./main { play }
import ./papers
import ./people
import ./questions

with scenarios

test "a chair picks judges by name, and takes one off again" with test_tabs {
  play(() => {
    for name in ["Cy", "Bo", "Ann"] { _ = invited(name) }
    (chair, _) = invited("Chair", :chair)
    tab = chair.open_tab("/papers/{new_draft(chair)}")
    for name in ["cy", "ann"] {
      tab.type("Add a judge", name)
      tab.press("enter")
      wait(1s)
    }

    expect tab.texts(css(".panel b")) == ["Ann", "Cy"]
    tab.type("Add a judge", "example")
    expect tab.texts(css("[role=option] > span")).sorted() == ["Admin", "Bo"]
    tab.press("escape")
    tab.click("Take Ann off the panel")
    expect tab.texts(css(".panel b")) == ["Cy"]
    tab.click("Papers")
    expect tab.is_visible("3 questions · 1 judge")
  })
}

test "the chair, a disabled account and a made-up one can't be put on a panel" {
  play(() => {
    ((chair, chair_id), (_, ann_id)) = (invited("Chair", :chair), invited("Ann"))
    id = new_draft(chair)
    signed_in("admin").send(Server.people.set_disabled(ann_id, true))
    for judge_id in [chair_id, ann_id, "nobody"] {
      expect chair.send(Server.panel.add(id, judge_id)) fails e and e.kind is :invalid
    }
  })
}

test "neither its panel nor an admin sees a draft, and nor does a chair who's been demoted" {
  play(() => {
    ((chair, chair_id), (ann, ann_id)) = (invited("Chair", :chair), invited("Ann"))
    (admin, id) = (signed_in("admin"), new_draft(chair))
    chair.send(Server.panel.add(id, ann_id))
    admin.send(Server.people.set_role(chair_id, :judge))
    for person in [ann, admin, chair] {
      expect person.send(Server.papers.list()).is_empty()
      expect person.send(Server.questions.list(id)) fails e and e.kind is :not_found
    }
  })
}

test "an invitation can't be withdrawn from under a panel" {
  play(() => {
    (chair, _) = invited("Chair", :chair)
    id = new_draft(chair)
    chair.send(Server.people.invite("Ann", "ann@example.com", :judge))
    ann_id = copy chair.send(Server.people.list()).filter(person => person.is_invited)[0].id
    chair.send(Server.panel.add(id, ann_id))
    expect chair.send(Server.people.withdraw(ann_id)) fails e and e.message.contains("on a panel")
    expect chair.send(Server.people.list()).any(person => person.id == ann_id and person.is_invited)
    chair.send(Server.panel.remove(id, ann_id))
    chair.send(Server.people.withdraw(ann_id))
  })
}

test "deleting a draft frees an invitation that was on its panel" {
  play(() => {
    (chair, _) = invited("Chair", :chair)
    chair.send(Server.people.invite("Ed", "ed@example.com", :judge))
    (id, ed_id) = (new_draft(chair), id_of(chair, "ed"))
    chair.send(Server.panel.add(id, ed_id))
    expect chair.send(Server.people.withdraw(ed_id)) fails e
      and e.message == "They're on a panel. Have its chair take them off it."
    chair.send(Server.papers.delete(Seen.of(chair.send(Server.papers.get(id)))))
    chair.send(Server.people.withdraw(ed_id))
    expect not chair.send(Server.people.list()).any(person => person.id == ed_id)
  })
}

test "trying to delete an account that's in use doesn't tell whether it's on a panel" {
  play(() => {
    ((chair, _), (other, _)) = (invited("Chair", :chair), invited("Other", :chair))
    ((_, ann_id), (_, bo_id)) = (invited("Ann"), invited("Bo"))
    chair.send(Server.panel.add(new_draft(chair), ann_id))
    for id in [ann_id, bo_id] {
      expect other.send(Server.people.withdraw(id)) fails e and e.code == "in_use"
    }
  })
}

test "the panel isn't printed in round one" with test_tabs {
  play(() => {
    board = in_round_one()
    tab = board.open(board.chair)
    tab.set_printing(true)
    expect tab.screen().contains("Enzymes") and not tab.screen().contains("Ann")
  })
}
