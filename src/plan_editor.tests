// These make and change plans through the page.
import calls { Edit, Seen }
import test_tabs { BrowserTab, css }
import server/scenarios { TestClient, wait }
import ../share/growth { Reading }
import ../share/samples {
  fahrenheit, fired, schedule, slow_fast_and_bare, three_holds, three_three_and_one,
}
import ./helpers/page { gains, measured, type_hold, widths_so_far }
import ./helpers/setup { final_width, glaze, joined, listed, planned, reported, signed_in, tested }
import ./main { play }
import ./plans { Plan, PlanDetails }
import ./recipes

with scenarios

test "the sketch follows the holds as they're typed, moved and removed, and is saved as shown"
    with test_tabs {
  play(() => {
    ann = joined("ann")
    tab = ann.open_tab("/recipes/{tested(ann, slow_fast_and_bare())}")
    tab.click("Plan a firing")
    expect measured(tab) == ["24.0"]
    tab.click("Add a hold")
    type_hold(tab, 2, "1170", "30")
    tab.click("Add a hold")
    type_hold(tab, 3, "1025", "30")
    expect gains(tab) == ["+24.0 mm", "No prediction", "+3.0 mm"]
    expect tab.is_visible("Final width unknown")

    tab.click("Remove hold 2")
    expect measured(tab) == ["27.0", "24.0"]
    tab.focus(css(".holds > li:last-child > button"))
    for key in ["space", "up", "space"] { tab.press(key) }
    expect measured(tab) == ["27.0", "3.0"]

    tab.type("Plan name", "Dark eye")
    tab.click("Save plan")
    expect tab.texts(css("h1")) == ["Dark eye"] and measured(tab) == ["27.0", "3.0"]
  })
}

test "a new plan starts with a prediction, even if the only tile is on the other scale"
    with test_tabs {
  play(() => {
    (ann, cobalt) = (joined("ann"), listed("Cobalt"))
    _ = reported(ann, cobalt, Reading { temperature: fahrenheit(2000), minutes: 60, width: 10.0 })
    expect gains(ann.open_tab("/recipes/{cobalt}/plan")) == ["+20.0 mm"]
  })
}

test "choosing another recipe redraws the plan from that one's tiles" with test_tabs {
  play(() => {
    (ann, iron) = (joined("ann"), listed("Iron"))
    _ = reported(ann, iron, fired(1100, 60, 5.0))
    tab = ann.open_tab("/plans/{planned(ann, tested(ann, slow_fast_and_bare()), [(1100, 60)]).id}")
    tab.click("Edit plan")
    tab.type("Recipe", "Iron")
    expect measured(tab) == ["5.0"]
    tab.click("Save plan")
    expect tab.is_visible("ann's plan for Iron") and measured(tab) == ["5.0"]
  })
}

test "a hold that doesn't fit is explained, and Cancel leaves the plan as it was" with test_tabs {
  play(() => {
    ann = joined("ann")
    tab = ann.open_tab(
      "/plans/{planned(ann, tested(ann, slow_fast_and_bare()), [(1100, 60)]).id}/edit"
    )
    expect tab.is_disabled("Remove hold 1")
    type_hold(tab, 1, "110", "60")
    tab.click("Save plan")
    expect tab.has_text(css(".hold-row"), "Enter a temperature from 500")
      and tab.count(css(".stale")) == 1
    tab.click("Cancel")
    tab.click("Edit plan")
    expect tab.value("Temperature of hold 1") == "1100"
  })
}

test "a hold that's added after a half-typed one starts blank, on the same scale" with test_tabs {
  play(() => {
    ann = joined("ann")
    tab = ann.open_tab("/recipes/{tested(ann, slow_fast_and_bare())}/plan")
    tab.type("Temperature of hold 1, scale", "°F")
    tab.type("Temperature of hold 1", "19")
    tab.click("Add a hold")
    expect tab.value("Temperature of hold 2") == ""
    expect tab.value("Temperature of hold 2, scale") == "fahrenheit"
  })
}

test "an unsaved plan lasts through a reload" with test_tabs {
  play(() => {
    ann = joined("ann")
    tab = ann.open_tab("/recipes/{tested(ann, slow_fast_and_bare())}/plan")
    tab.click("Add a hold")
    type_hold(tab, 2, "1000", "30")
    tab.reload()
    expect measured(tab) == ["26.0", "24.0"]
  })
}

test "another potter can't edit a plan, but can change their own copy" with test_tabs {
  play(() => {
    ann = joined("ann")
    plan = planned(ann, tested(ann, slow_fast_and_bare()), [(1100, 60)])
    tab = joined("bo").open_tab("/plans/{plan.id}")
    expect not tab.is_visible("Edit plan")
    tab.visit("/plans/{plan.id}/edit")
    expect tab.is_visible("Only ann can change this plan")
    tab.click("Start your own from a copy")
    tab.type("Minutes of hold 1", "30")
    tab.click("Save plan")
    expect tab.is_visible("bo's plan for Cobalt") and tab.is_visible("6.0 mm across")
    expect ann.send(Server.plans.one(plan.id)).sketch.plan == plan
  })
}

fn change(author: TestClient, plan: Plan, details: PlanDetails) {
  _ = author.send(Server.plans.update(plan.id, Edit.of(plan.details, details)))
}

type Meanwhile = new_peak | other_holds | other_recipe | plan_deleted | recipe_removed

// What the potter does between typing and saving.
type Detour = stays | reloads | reloads_twice | goes_away_and_back

fn continue_if_asked(tab: BrowserTab) {
  if tab.is_visible("Continue here") { tab.click("Continue here") }
}

test "whatever others change meanwhile, a new plan is saved as it was typed" with test_tabs {
  set_time_limit(10m)
  (is_copy, meanwhile, detour) = (each(false, true), each(Meanwhile.all), each(Detour.all))
  play(() => {
    (ann, bo, iron) = (joined("ann"), joined("bo"), listed("Iron"))
    (cobalt, nickel) = (tested(ann, slow_fast_and_bare()), listed("Nickel"))
    plan = planned(ann, iron, [(1100, 120)])
    tab = bo.open_tab(if is_copy { "/plans/{plan.id}/copy" } else { "/recipes/{iron}/plan" })
    tab.type("Plan name", "Dark eye")
    tab.type("Recipe", "Cobalt")
    tab.click("Add a hold")
    type_hold(tab, 2, "1000", "30")
    if detour is :goes_away_and_back { tab.click("Recipes") }

    match meanwhile {
      :new_peak => _ = reported(ann, iron, fired(1050, 60, 40.0))
      :other_holds => change(ann, plan, PlanDetails { ..plan.details, holds: schedule([(990, 5)]) })
      :other_recipe => change(ann, plan, PlanDetails { ..plan.details, recipe_id: nickel })
      :plan_deleted => ann.send(Server.plans.delete(Seen.of(plan)))
      :recipe_removed => {
        ann.send(Server.plans.delete(Seen.of(plan)))
        signed_in("admin").send(Server.recipes.remove(iron, Seen.of(glaze("Iron"))))
      }
    }

    wait(15s)
    match detour {
      :stays => expect not tab.is_visible("Continue here")
      :reloads => tab.reload()
      :reloads_twice => {
        tab.reload()
        continue_if_asked(tab)
        tab.type("Notes", "Cool slowly")
        tab.reload()
      }
      :goes_away_and_back => tab.back()
    }

    continue_if_asked(tab)
    tab.click("Save plan")
    expect tab.is_visible("Cool slowly") == (detour is :reloads_twice)
    expect tab.texts(css("h1")) == ["Dark eye"] and measured(tab) == ["26.0", "24.0"]
    expect bo.send(Server.plans.list(cobalt)).size == 1
  })
}

test "the editor says when what it would start from has gone" with test_tabs {
  play(() => {
    ann = joined("ann")
    _ = tested(ann, slow_fast_and_bare())
    tab = ann.open_tab("/plans/missing/copy")
    expect tab.texts(css("h1")) == ["That plan has been deleted."]
    tab.visit("/recipes/missing/plan")
    tab.click("Save plan")
    expect tab.has_text(css("form"), "That recipe is no longer listed.")
    tab.type("Recipe", "Cobalt")
    tab.click("Save plan")
    expect tab.is_visible("ann's plan for Cobalt")
  })
}

test "an unsaved copy lasts through a reload" with test_tabs {
  play(() => {
    ann = joined("ann")
    tab = ann.open_tab(
      "/plans/{planned(ann, tested(ann, slow_fast_and_bare()), [(1100, 60)]).id}/copy"
    )
    tab.type("Minutes of hold 1", "30")
    tab.reload()
    expect measured(tab) == ["6.0"]
  })
}

test "a half-typed copy comes back whole after its original is deleted" with test_tabs {
  how = each("reload", "back", "back, deleted while away")
  play(() => {
    ann = joined("ann")
    plan = planned(ann, tested(ann, three_three_and_one()), three_holds)
    tab = joined("bo").open_tab("/plans/{plan.id}/copy")
    tab.type("Plan name", "Mine")
    tab.type("Minutes of hold 2", "77")
    if how == "back, deleted while away" { tab.click("Recipes") }
    ann.send(Server.plans.delete(Seen.of(plan)))
    wait(15s)
    if how == "back" { tab.click("Recipes") }
    if how == "reload" { tab.reload() } else { tab.back() }

    tab.click("Continue here")

    // Any change has the page ask for the original again, which mustn't close the editor.
    _ = listed("Iron")
    wait(15s)
    expect tab.value("Plan name") == "Mine" and tab.value("Recipe") == plan.details.recipe_id
    expect widths_so_far(tab) == ["15.5 mm", "32.2 mm", "41.2 mm"]
    tab.click("Save plan")
    expect tab.is_visible("bo's plan for Cobalt") and tab.is_visible("41.2 mm across")

    // With nothing typed, there's nothing to bring back.
    tab.visit("/plans/{plan.id}/copy")
    expect tab.texts(css("h1")) == ["That plan has been deleted."] and tab.count(css("form")) == 0
  })
}

test "an edit doesn't overwrite one from another device until the author says so" with test_tabs {
  play(() => {
    ann = joined("ann")
    plan = planned(ann, tested(ann, slow_fast_and_bare()), [(1100, 60)])
    editor = "/plans/{plan.id}/edit"
    (laptop, phone) = (ann.open_tab(editor), ann.open_tab(editor, browser: "phone"))
    laptop.type("Minutes of hold 1", "30")
    phone.type("Minutes of hold 1", "90")
    laptop.click("Save plan")
    phone.click("Save plan")
    expect final_width(ann, plan) == 6_000
    phone.click("Keep mine")
    phone.click("Save plan")
    expect final_width(ann, plan) == 18_000
  })
}

type RowEdit = remove_first | remove_second | add

fn edit_rows(tab: BrowserTab, how: RowEdit) {
  tab.click(match how {
    :remove_first => "Remove hold 1"
    :remove_second => "Remove hold 2"
    :add => "Add a hold"
  })
}

// Each device keeps to 1 to 20 holds, but between them they can leave none, or 21.
test "however two devices' holds merge, the plan can still be put right and saved" with test_tabs {
  set_time_limit(5m)
  (size, on_laptop, on_phone) = (each(2, 19), each(RowEdit.all), each(RowEdit.all))
  play(() => {
    ann = joined("ann")
    plan = planned(ann, tested(ann, slow_fast_and_bare()), List.filled(size, (1100, 60)))
    editor = "/plans/{plan.id}/edit"
    (laptop, phone) = (ann.open_tab(editor), ann.open_tab(editor, browser: "phone"))
    edit_rows(laptop, on_laptop)
    edit_rows(phone, on_phone)
    laptop.click("Save plan")
    wait(15s)

    while phone.count(css(".hold-row")) >= 20 { phone.click("Remove hold 1") }
    phone.click("Add a hold")
    rows = phone.count(css(".hold-row"))
    type_hold(phone, rows, "1050", "60")
    phone.click("Save plan")  // This is stopped once, to point out the laptop's change.
    if phone.is_visible("Save plan") { phone.click("Save plan") }
    expect final_width(ann, plan) == (rows - 1) * 12_000 + 8_000
  })
}

test "the largest plan that there can be is still drawn, and takes no more holds" with test_tabs {
  play(() => {
    (ann, cobalt) = (joined("ann"), listed("Cobalt"))
    _ = reported(ann, cobalt, fired(1400, 1, 300.0))
    tab = ann.open_tab("/plans/{planned(ann, cobalt, List.filled(20, (1400, 2880))).id}/edit")
    expect tab.is_visible("17280000.0 mm across") and tab.count(css(".ring")) == 20
    expect tab.is_disabled("Add a hold")
  })
}
