// Follows the example in README.md, step by step. Change the two together.
import test_tabs { BrowserTab, css, open_tab }
import server/scenarios { checkpoint, wait }
import ./board { mailed_code }
import ./browsing { download_pass_list, paste_questions, paste_scores, sign_in_by_form }
import ./main { play }

fn open_paper_as(tab: BrowserTab, name: Str) {
  sign_in_by_form(tab, name, "a-password")
  tab.click(css("main a", showing: "Biology"))
}

test "the example in README.md comes to a pass mark of 5" with scenarios, test_tabs {
  set_time_limit(5m)
  play(() => {
    (tab, since) = (open_tab("/"), checkpoint())
    sign_in_by_form(tab, "admin", "a-password")
    tab.click("People")
    for name in ["Ann", "Bo"] {
      tab.type("Their name", name)
      tab.type("Their email", "{name.lower_ascii()}@example.com")
      tab.click("Invite")
    }

    tab.click("Papers")
    tab.click("New paper")
    tab.type("Title", "Biology")
    tab.click("Create")
    paste_questions(tab, "Define osmosis, 4\nExplain natural selection, 6")
    for name in ["Ann", "Bo"] {
      tab.type("Add a judge", name)
      tab.press("enter")
      wait(1s)
    }

    tab.click("Open round one")
    tab.click("Open the round")

    for (name, counts) in [("ann", [60, 30]), ("bo", [70, 80])] {
      tab.visit("/reset#{mailed_code(name, since)}")
      tab.type("Password", "a-password")
      tab.click("Set password")
      tab.click("Sign in with it")
      open_paper_as(tab, name)
      for i, count in counts {
        tab.type("Estimate for question {i + 1}", "{count}")
        tab.press("enter")
      }

      expect tab.is_visible("You've finished this round.")
    }

    tab.click("Sign out")
    open_paper_as(tab, "admin")
    tab.click("Close round one")
    tab.click("Close the round")
    expect tab.is_visible("Provisional pass mark") and tab.is_visible("6 of 10 points")
    expect tab.texts(css(".sum")) == ["Total 5.900, rounded up to 6"]

    tab.click("Sign out")
    open_paper_as(tab, "bo")
    tab.click("Revise question 2")
    tab.type("Your revised estimate", "40")
    tab.click("Make it final")

    tab.click("Sign out")
    open_paper_as(tab, "admin")
    tab.click("Close round two")
    tab.click("Set the pass mark")
    expect tab.is_visible("The pass mark") and tab.is_visible("5 of 10 points")
    expect tab.texts(css(".findings td")).filter(it => not it.is_blank()).join(" | ")
      == "1 | Define osmosis | 5.0 | 4 | 65.0 | 2.600 | "
        + "2 | Explain natural selection | 5.0 | 6 | 35.0 | 2.100"
    expect tab.texts(css(".sum")) == ["Total 4.700, rounded up to 5"]

    paste_scores(tab, "K1, 4\nK2, 5\nK3, 9\nK4, absent")
    expect tab.is_visible("The pass mark of 5 passes 2, or 66.7%")
    expect download_pass_list(tab)[4..] == ["K1|4|Fail", "K2|5|Pass", "K3|9|Pass", "K4||Absent"]
  })
}
