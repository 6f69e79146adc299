import test_tabs { css, open_tab }
import server/scenarios { anonymous, checkpoint, consistently }
import ./helpers/page { sign_in_by_form }
import ./helpers/setup { invited, joined, signed_in }
import ./main { play }
import ./people

test "signing in takes the right password, which its owner can change" with scenarios, test_tabs {
  play(() => {
    (_, tab) = (joined("ann"), open_tab("/"))
    sign_in_by_form(tab, "ann", "a-wrong-one")
    expect tab.is_visible("Those details don't match an account.")
    sign_in_by_form(tab, "ann", "a-password")
    tab.visit("/account")
    tab.type("Current password", "a-password")
    tab.type("New password", "another-password")
    tab.click("Change password")
    expect tab.is_visible("Your password has been changed.")
  })
}

test "a visitor who asks to join is refused, with or without a code, and is mailed nothing"
    with scenarios {
  play(() => {
    (admin, since) = (signed_in("admin"), checkpoint())
    for code in [none, some(Text("k7qm-2x9d-ht4b"))] {
      joining = Server.account.join("ann", "ann@example.com", "a-password", code)
      expect anonymous().send(joining) fails e
        and e.kind is :forbidden
        and e.message == "You need an invitation to join."
    }

    expect anonymous().send(Server.account.sign_in("ann@example.com", "a-password")) fails _
    _ = invited("bo")  // This shows that mail is being sent.
    expect consistently(20s, () => since.outgoing_calls("MAIL").size == 1)
    expect admin.send(Server.people.list()).map(it => it.name).sorted() == ["Admin", "bo"]
  })
}

test "a visitor is offered a way to sign in, and told to ask a host" with scenarios, test_tabs {
  play(() => {
    tab = open_tab("/")
    expect tab.texts(css("button, a")) == ["Sign in", "Forgot your password?"]
    expect tab.is_visible("New here? Ask a host for an invitation.")
  })
}

test "a choice of Fahrenheit follows its potter, and nobody else" with scenarios, test_tabs {
  play(() => {
    (ann, bo) = (joined("ann"), joined("bo"))
    ann.open_tab("/").click("Show °F")
    expect ann.open_tab("/", browser: "phone").attribute("Show °F", "aria-pressed") == "true"
    expect bo.send(Server.account.me()).scale is :celsius
  })
}

test "a visitor signs in, and signing out clears every tab" with scenarios, test_tabs {
  play(() => {
    (_, tab) = (joined("ann"), open_tab("/plans"))
    sign_in_by_form(tab, "ann", "a-password")
    expect tab.is_visible("Firing plans")
    open_tab("/").click("Sign out")
    expect tab.is_visible("Sign in") and not tab.is_visible("Firing plans")
  })
}
