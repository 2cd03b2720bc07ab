import test_tabs { open_tab }
import server/scenarios { anonymous, checkpoint, wait }
import ./board { invited, signed_in }
import ./browsing { sign_in_by_form }
import ./main { play }

test "signing in takes the right password, which its owner can change" with scenarios, test_tabs {
  play(() => {
    (_, tab) = (invited("ann"), open_tab("/"))
    sign_in_by_form(tab, "ann", "a-wrong-one")
    expect tab.is_visible("Those details don't match an account.")
    sign_in_by_form(tab, "ann", "a-password")
    tab.visit("/account")
    tab.type("Current password", "a-password")
    tab.type("New password", "another-password")
    tab.click("Change password")
    expect tab.is_visible("Your password has been changed.")
  })
}

// The call is spelled out, so that renaming one of its fields would fail this.
test "a direct call to join is refused, mails no code and makes no account" with scenarios {
  code = each("null", `""`, `"123456"`)
  play(() => {
    since = checkpoint()
    fields = `"name": "Bo", "email": "bo@example.com", "password": "a-password"`
    reply = anonymous().post("/_calls/account/join", "\{{fields}, \"code\": {code}\}")
    expect reply.status() == 403 and reply.contains("You need an invitation to join.")
    wait(1m)
    expect since.outgoing_calls("MAIL").is_empty()
    expect anonymous().send(Server.account.sign_in("bo@example.com", "a-password")) fails _
  })
}

test "the first admin gives their real name" with scenarios, test_tabs {
  play(() => {
    tab = signed_in("admin").open_tab("/account")
    tab.type("Your name", "Ruth Adeyemi")
    tab.click("Change name")
    expect tab.is_visible("Ruth Adeyemi")
  })
}
