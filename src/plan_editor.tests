// These make and change plans through the page.
import test_tabs { BrowserTab, css }
import server/scenarios
import ../share/reading { Reading }
import ../share/samples {
  fahrenheit, fired, out_of_range_message, out_of_range, slow_fast_and_bare, three_holds,
  three_three_and_one,
}
import ./account
import ./helpers/page { gains, measured, type_hold, widths_so_far }
import ./helpers/setup { joined, listed, planned, reported, saved_plan, tested }
import ./main { play }
import ./plans { Plan }

with scenarios

// Returns what's in a hold's fields: its degrees, their scale and its minutes.
fn typed_hold(tab: BrowserTab, number: Int) -> (Text, Text, Text) {
  (
    tab.value("Temperature of hold {number}"),
    tab.value("Temperature of hold {number}, scale"),
    tab.value("Minutes of hold {number}"),
  )
}

test "the sketch follows the holds as they're typed, moved and removed, and is saved as shown"
    with test_tabs {
  play(() => {
    ann = joined("ann")
    tab = ann.open_tab("/recipes/{tested(ann, slow_fast_and_bare())}")
    tab.click("Plan a firing")
    expect measured(tab) == ["24.0"]
    tab.click("Add a hold")
    type_hold(tab, 2, "1170", "30")
    tab.click("Add a hold")
    type_hold(tab, 3, "1025", "30")
    expect gains(tab) == ["+24.0 mm", "No prediction", "+3.0 mm"]
    expect tab.is_visible("Final width unknown")

    tab.click("Remove hold 2")
    expect measured(tab) == ["27.0", "24.0"]
    tab.focus(css(".holds > li:last-child > button"))
    for key in ["space", "up", "space"] { tab.press(key) }
    expect measured(tab) == ["27.0", "3.0"]

    tab.type("Plan name", "Dark eye")
    tab.click("Save plan")
    expect tab.texts(css("h1")) == ["Dark eye"] and measured(tab) == ["27.0", "3.0"]
  })
}

test "a new plan starts with a prediction, even if the only tile is on the other scale"
    with test_tabs {
  play(() => {
    (ann, cobalt) = (joined("ann"), listed("Cobalt"))
    _ = reported(ann, cobalt, Reading { temperature: fahrenheit(2000), minutes: 60, width: 10.0 })
    expect gains(ann.open_tab("/recipes/{cobalt}/plan")) == ["+20.0 mm"]
  })
}

test "a new plan starts on the reader's scale, where its recipe grows fastest or else at 1100 °C"
    with test_tabs {
  play(() => {
    bo = joined("bo")
    bo.send(Server.account.set_scale(:fahrenheit))
    tab = bo.open_tab("/recipes/{tested(joined("ann"), three_three_and_one())}/plan")
    expect typed_hold(tab, 1) == ("1976", "fahrenheit", "120") and gains(tab) == ["+26.0 mm"]
    tab.visit("/recipes/{listed("Iron")}/plan")
    expect typed_hold(tab, 1) == ("2012", "fahrenheit", "120") and gains(tab) == ["No prediction"]
  })
}

test "choosing another recipe redraws the plan from that one's tiles" with test_tabs {
  play(() => {
    (ann, iron) = (joined("ann"), listed("Iron"))
    _ = reported(ann, iron, fired(1100, 60, 5.0))
    tab = ann.open_tab("/plans/{planned(ann, tested(ann, slow_fast_and_bare()), [(1100, 60)]).id}")
    tab.click("Edit plan")
    tab.type("Recipe", "Iron")
    expect measured(tab) == ["5.0"]
    tab.click("Save plan")
    expect tab.is_visible("ann's plan for Iron") and measured(tab) == ["5.0"]
  })
}

test "a hold that doesn't fit is explained, and Cancel leaves the plan as it was" with test_tabs {
  play(() => {
    ann = joined("ann")
    tab = ann.open_tab(
      "/plans/{planned(ann, tested(ann, slow_fast_and_bare()), [(1100, 60)]).id}/edit"
    )
    expect tab.is_disabled("Remove hold 1")
    type_hold(tab, 1, "110", "60")
    tab.click("Save plan")
    expect tab.has_text(css(".hold-row"), "Enter a temperature from 500")
      and tab.count(css(".stale")) == 1
    tab.click("Cancel")
    tab.click("Edit plan")
    expect tab.value("Temperature of hold 1") == "1100"
  })
}

test "a temperature is refused just outside the limits, and saved at them" with test_tabs {
  play(() => {
    ann = joined("ann")
    tab = ann.open_tab("{saved_plan(ann, three_holds)}/edit")
    for (degrees, scale) in out_of_range {
      tab.type("Temperature of hold 2, scale", scale.symbol)
      tab.type("Temperature of hold 2", "{degrees}")
      tab.click("Save plan")
      expect tab.texts(css(".holds > li:nth-child(2) .field-error")) == [out_of_range_message]
    }

    tab.type("Temperature of hold 2", "2552")
    tab.click("Save plan")
    expect tab.texts(css("tbody tr"))[1] == "2 1400 °C 30 min Untested No prediction unknown"
  })
}

test "a hold that's added repeats the one before the last" with test_tabs {
  play(() => {
    ann = joined("ann")
    tab = ann.open_tab("{saved_plan(ann, three_holds)}/edit")
    for _ in 0..2 { tab.click("Add a hold") }
    expect typed_hold(tab, 4) == ("1080", "celsius", "30")
    expect typed_hold(tab, 5) == ("1105", "celsius", "60")
    expect widths_so_far(tab)[3..] == ["37.5 mm", "46.5 mm"]
    expect tab.texts(css(".ring-number")) == ["1", "2", "3", "4", "5"]
    expect tab.texts(css("text.hold")) == ["1", "2, 4", "3, 5"]
  })
}

test "a hold that's added after a half-typed one starts blank, on the same scale" with test_tabs {
  play(() => {
    ann = joined("ann")
    tab = ann.open_tab("/recipes/{tested(ann, slow_fast_and_bare())}/plan")
    tab.type("Temperature of hold 1, scale", "°F")
    tab.type("Temperature of hold 1", "19")
    tab.click("Add a hold")
    expect tab.value("Temperature of hold 2") == ""
    expect tab.value("Temperature of hold 2, scale") == "fahrenheit"
  })
}

test "another potter can't edit a plan, but can change their own copy" with test_tabs {
  play(() => {
    ann = joined("ann")
    plan = planned(ann, tested(ann, slow_fast_and_bare()), [(1100, 60)])
    tab = joined("bo").open_tab("/plans/{plan.id}")
    expect not tab.is_visible("Edit plan")
    tab.visit("/plans/{plan.id}/edit")
    expect tab.is_visible("Only ann can change this plan")
    tab.click("Start your own from a copy")
    tab.type("Minutes of hold 1", "30")
    tab.click("Save plan")
    expect tab.is_visible("bo's plan for Cobalt") and tab.is_visible("6.0 mm across")
    expect ann.send(Server.plans.one(plan.id)).sketch.plan == plan
  })
}

test "the editor says when what it would start from has gone" with test_tabs {
  play(() => {
    ann = joined("ann")
    _ = tested(ann, slow_fast_and_bare())
    tab = ann.open_tab("/plans/missing/copy")
    expect tab.texts(css("h1")) == ["That plan has been deleted."]
    tab.visit("/recipes/missing/plan")
    tab.click("Save plan")
    expect tab.has_text(css("form"), "That recipe is no longer listed.")
    tab.type("Recipe", "Cobalt")
    tab.click("Save plan")
    expect tab.is_visible("ann's plan for Cobalt")
  })
}

test "the largest plan that there can be is still drawn, and takes no more holds" with test_tabs {
  play(() => {
    (ann, cobalt) = (joined("ann"), listed("Cobalt"))
    _ = reported(ann, cobalt, fired(1400, 1, 300.0))
    tab = ann.open_tab("/plans/{planned(ann, cobalt, List.filled(20, (1400, 2880))).id}/edit")
    expect tab.is_visible("17280000.0 mm across") and tab.count(css(".ring")) == 20
    expect tab.is_disabled("Add a hold")
  })
}
