// A saved plan's screen, and the galleries of plans.
import test_tabs { css }
import server/scenarios { becomes_true }
import ../share/samples { fired, slow_fast_and_bare }
import ./helpers/page { measured }
import ./helpers/setup { joined, listed, planned, reported, signed_in, tested }
import ./main { play }

with scenarios

test "an untested hold has no prediction until someone's tile covers it" with test_tabs {
  play(() => {
    ann = joined("ann")
    cobalt = tested(ann, slow_fast_and_bare())
    tab = ann.open_tab("/plans/{planned(ann, cobalt, [(1100, 60), (980, 60), (1000, 60)]).id}")
    expect tab.is_visible("Final width unknown")
    expect tab.has_text(css(".prediction"), "outside the tested 1000–1160 °C gets no prediction")
    expect tab.texts(css("tbody tr"))[1] == "2 980 °C 1 h Untested No prediction unknown"
    expect measured(tab) == ["16.0", "12.0", "12.0"] and tab.count(css(".unknown")) == 1
    expect tab.texts(css(".ring-number")) == ["1", "3"]
      and tab.texts(css("text.hold")) == ["1", "3"]

    _ = reported(joined("bo"), cobalt, fired(960, 60, 0.0))
    expect becomes_true(15s, () => tab.is_visible("18.0 mm across"))
    expect measured(tab) == ["18.0", "14.0", "12.0"]
  })
}

test "the slowest growth isn't shown as none at all" with test_tabs {
  play(() => {
    ann = joined("ann")
    cobalt = tested(ann, [fired(1100, 2880, 0.1), fired(1100, 60, 0.0), fired(1100, 60, 0.0)])
    tab = ann.open_tab("/")
    expect tab.has_text(css(".caption"), "Fastest at 1100 °C, < 0.1 mm/h")
    tab.visit("/plans/{planned(ann, cobalt, [(1100, 5)]).id}")
    expect tab.is_visible("< 0.1 mm across") and tab.count(css(".ring")) == 1
  })
}

test "only its author is offered Delete, and a reader is told when the plan has gone"
    with test_tabs {
  play(() => {
    ann = joined("ann")
    address = "/plans/{planned(ann, listed("Cobalt"), [(1100, 60)]).id}"
    (author, reader) = (ann.open_tab(address), signed_in("admin").open_tab(address))
    expect reader.is_visible("Halo") and not reader.is_visible("Delete plan")
    author.click("Delete plan")
    author.click("Delete")
    expect becomes_true(15s, () => reader.is_visible("That plan has been deleted."))
  })
}

test "the galleries show each plan with its own recipe's prediction, newest first" with test_tabs {
  play(() => {
    (ann, bo, iron) = (joined("ann"), joined("bo"), listed("Iron"))
    tab = ann.open_tab("/plans")
    expect tab.is_visible("Nobody else has saved a plan yet.")
    cobalt = tested(ann, slow_fast_and_bare())
    _ = planned(ann, iron, [(1100, 60)], name: "First")
    _ = planned(bo, cobalt, [(1000, 30)], name: "Second")
    _ = planned(ann, cobalt, [(1100, 60), (1050, 30)], name: "Third")
    tab.reload()
    expect tab.texts(css(".mine .caption")) == [
      "Third 16.0 mm across · 1 h 30 min Cobalt · ann",
      "First Final width unknown · 1 h Iron · ann",
    ]
    expect tab.texts(css(".others .caption")) == ["Second 2.0 mm across · 30 min Cobalt · bo"]

    tab.type("Search plans", "iron")
    expect tab.texts(css("h3")) == ["First"]
    tab.visit("/recipes/{cobalt}")
    expect tab.texts(css("h3")) == ["Third", "Second"]
  })
}
