import tasks
import test_tabs { css, open_tab }
import server/scenarios { TestClient, anonymous, checkpoint, consistently }
import ./helpers/page { sign_in_by_form, tile_cells, type_tile }
import ./helpers/setup { id_of, invited, listed, mailed_code, signed_in }
import ./main { play }
import ./people
import ./reset

test "a host invites a potter, who follows the link and reports a recipe's first tile"
    with scenarios, test_tabs {
  play(() => {
    ((host, _), cobalt, since) = (invited("hal", :host), listed("Cobalt"), checkpoint())
    office = host.open_tab("/people")
    office.type("Their name", "Bo Lind")
    office.type("Their email", "bo@example.com")
    office.click("Invite")

    tab = open_tab("/reset#{mailed_code("bo", since)}", browser: "bo's")
    tab.type("Password", "a-password")
    tab.click("Set password")
    tab.click("Sign in with it")
    sign_in_by_form(tab, "bo", "a-password")
    tab.click("Cobalt")
    tab.click("Report a tile")
    type_tile(tab, "1100", "120", "24.0")
    tab.click("Save tile")
    expect tab.texts(css(".stats dd")) == ["1", "1100 °C", "1100 °C", "12.0 mm/h"]
    expect tile_cells(tab) == ["1100 °C", "2 h", "24.0 mm", "12.0 mm/h", "Bo Lind"]
  })
}

test "an admin invites someone as a host, demotes them, and disables them"
    with scenarios, test_tabs {
  play(() => {
    (office, since) = (signed_in("admin").open_tab("/account"), checkpoint())
    office.click("People")
    office.type("Their name", "ann")
    office.type("Their email", "ann@example.com")
    office.type("Their role", "host")
    office.click("Invite")
    anonymous().send(Server.reset.set_password(mailed_code("ann", since), "a-password"))

    ann = signed_in("ann")
    expect ann.send(Server.people.list()).size == 2
    office.click("Make ann@example.com potter")
    expect ann.send(Server.people.list()) fails e and e.kind is :forbidden
    office.click("Disable ann@example.com")
    expect ann.send(Server.people.list()) fails e and e.kind is :signed_out
  })
}

test "hosts can't give a role, or change their equals or an admin" with scenarios {
  play(() => {
    ((ann, _), _) = (invited("ann", :host), invited("bo", :host))
    inviting = Server.people.invite("cy", "cy@example.com", :host)
    expect ann.send(inviting) fails e and e.kind is :forbidden
    for person in ann.send(Server.people.list()) {
      expect ann.send(Server.people.set_disabled(person.id, true)) fails e and e.kind is :forbidden
    }
  })
}

test "an admin can disable another, even the first, but not themselves" with scenarios {
  play(() => {
    ((ann, ann_id), first) = (invited("ann", :admin), signed_in("admin"))
    ann.send(Server.people.set_disabled(id_of(ann, "admin"), true))
    expect first.send(Server.people.list()) fails e and e.kind is :signed_out
    expect ann.send(Server.people.set_disabled(ann_id, true)) fails e and e.kind is :forbidden
  })
}

// ## Names

// Returns false if the invitation is refused for its name. `who` is the start of the address.
fn invites(host: TestClient, name: Str, who: Str) -> Bool {
  host.send(Server.people.invite(name, "{who}@example.com", :potter)) catch e {
    expect e.field == "name" and e.message == "Someone else has that name."
    return false
  }

  true
}

// Returns each account's address and name, in order.
fn roll(host: TestClient) -> List<Text> {
  host.send(Server.people.list()).map(it => Text("{it.email} {it.name}")).sorted()
}

test "an invitation can't have a member's name, even once they're disabled" with scenarios {
  play(() => {
    (admin, start) = (signed_in("admin"), checkpoint())
    expect invites(admin, "Bo Lind", "bo")
    anonymous().send(Server.reset.set_password(mailed_code("bo", start), "a-password"))

    since = checkpoint()
    expect not invites(admin, "bo  LIND", "other")
    admin.send(Server.people.set_disabled(id_of(admin, "bo"), true))
    expect not invites(admin, "bo  LIND", "other")
    expect not invites(admin, "admin", "other")
    expect consistently(20s, () => since.outgoing_calls("MAIL").is_empty())
    expect roll(admin) == ["admin@example.com Admin", "bo@example.com Bo Lind"]
    expect invites(admin, "Bo Lindqvist", "other")
  })
}

test "someone who is waiting holds their name until the invitation is withdrawn" with scenarios {
  play(() => {
    (admin, start) = (signed_in("admin"), checkpoint())
    expect invites(admin, "Bo Lind", "bo") and invites(admin, "Cy", "cy")
    (first_code, since) = (mailed_code("cy", start), checkpoint())
    expect invites(admin, "Cy", "cy")
    expect mailed_code("cy", since) != first_code

    expect not invites(admin, "Bo Lind", "cy") and not invites(admin, "Cy", "cy2")
    expect roll(admin) == ["admin@example.com Admin", "bo@example.com Bo Lind", "cy@example.com Cy"]
    admin.send(Server.people.withdraw(id_of(admin, "cy")))
    expect invites(admin, "Cy", "cy2")
  })
}

test "a refused invitation leaves the link that was already sent" with scenarios {
  play(() => {
    (admin, since) = (signed_in("admin"), checkpoint())
    expect invites(admin, "Cy", "cy")
    code = mailed_code("cy", since)
    expect not invites(admin, "Admin", "cy")
    anonymous().send(Server.reset.set_password(code, "a-password"))
    expect signed_in("cy").send(Server.account.me()).name == "Cy"
  })
}

test "when two hosts invite one name at the same moment, just one is accepted" with scenarios {
  play(() => {
    hosts = [invited("hal", :host).0, invited("ida", :host).0]
    simulate(only: [], () => {
      expect tasks.map_index(2, i => invites(hosts[i], "Di", "di{i}")).count(it => it) == 1
    })

    expect hosts[0].send(Server.people.list()).count(it => it.name == "Di") == 1
  })
}

test "a name that's taken is refused at its field" with scenarios, test_tabs {
  play(() => {
    tab = signed_in("admin").open_tab("/people")
    tab.type("Their name", "admin")
    tab.type("Their email", "other@example.com")
    tab.click("Invite")
    expect tab.has_text(css("form > div", showing: "Their name"), "Someone else has that name.")
    expect tab.attribute("Their name", "aria-invalid") == "true"
    expect tab.count(css(".list li")) == 1
  })
}
