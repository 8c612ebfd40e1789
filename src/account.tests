import test_tabs { BrowserTab, css, open_tab }
import server/scenarios { Reply, anonymous, checkpoint }
import ./helpers { collector, invited, send_invitation, sign_in_by_form, signed_in }
import ./main { play }
import ./people
import ./reset

fn post_join(name: Str, code: Text?) -> Reply {
  anonymous().post_call(Server.account.join(name, "{name}@example.com", "a-password", code))
}

test "signing in takes the right password, which its owner can change" with scenarios, test_tabs {
  play(() => {
    (_, tab) = (collector("ann"), open_tab("/"))
    sign_in_by_form(tab, "ann", "a-wrong-one")
    expect tab.is_visible("Those details don't match an account.")
    sign_in_by_form(tab, "ann", "a-password")
    tab.visit("/account")
    tab.type("Current password", "a-password")
    tab.type("New password", "another-password")
    tab.click("Change password")
    expect tab.is_visible("Your password has been changed.")
  })
}

test "nobody gets in without an invitation" with scenarios {
  play(() => {
    since = checkpoint()
    refusal = post_join("ann", each(none, some(""), some("123456")))
    expect refusal.status() == 403 and refusal.contains("You need an invitation")
    expect anonymous().send(Server.account.sign_in("ann@example.com", "a-password")) fails _
    _ = anonymous().post_call(Server.reset.send_link("ann@example.com"))
    _ = invited("bo")
    expect since.outgoing_calls("MAIL").size == 1
    expect signed_in("admin").send(Server.people.list()).map(person => person.email)
      == ["admin@example.com", "bo@example.com"]
  })
}

test "someone whose invitation is withdrawn can't get in until they're invited again"
    with scenarios, test_tabs {
  play(() => {
    admin = signed_in("admin")
    withdrawn = send_invitation(admin, "pia", :outreach_worker)
    office = admin.open_tab("/people")
    office.click("Change pia@example.com")
    office.click("Withdraw invitation")

    tab = open_tab("/")
    expect tab.texts(css(".sign-in :is(button, a)")) == ["Sign in", "Forgot your password?"]
    choose_password(tab, withdrawn)
    expect tab.is_visible("This link has been used or has expired.")
    refusal = post_join("pia", none)
    expect refusal.status() == 403
      and refusal.text_at("message") == "You need an invitation to join."

    choose_password(tab, send_invitation(admin, "pia", :outreach_worker))
    tab.click("Sign in with it")
    sign_in_by_form(tab, "pia", "a-password")
    expect tab.address() == "/slipped"
  })
}

fn choose_password(tab: BrowserTab, code: Str) {
  tab.visit("/reset#{code}")
  tab.type("Password", "a-password")
  tab.click("Set password")
}
