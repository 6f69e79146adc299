// What's typed is kept on the device until it's saved, and is only thrown away by Cancel.
import calls { Seen }
import test_tabs { BrowserTab, css, role }
import server/scenarios { wait }
import ../share/samples { fired, schedule, slow_fast_and_bare, three_holds, three_three_and_one }
import ./helpers/page { measured, tile_cells, type_hold, type_tile, widths_so_far }
import ./helpers/setup { glaze, joined, listed, planned, replan, reported, signed_in, tested }
import ./main { play }
import ./plans { PlanDetails }
import ./recipes

with scenarios

// ## Dialogs

// Add a row here for each dialog that has a form.
table Form     | opener: Str                       | field: Str {
  new_recipe   | "List a recipe"                   | "Ingredients"
  edit_recipe  | "Edit recipe"                     | "Firing notes"
  new_tile     | "Report a tile"                   | "Notes"
  correct_tile | "Correct Admin's tile at 1100 °C" | "Notes"
}

type Leaving = escape | click_outside | reload | cancel

fn leave(tab: BrowserTab, how: Leaving) {
  match how {
    :escape => tab.press("escape")
    :click_outside => {
      tab.point_at(css("dialog[open]"), -10.0, -10.0)
      tab.pointer_down()
      tab.pointer_up()
    }
    :reload => tab.reload()
    :cancel => tab.click("Cancel")
  }
}

test "a dialog opens again with what was typed, unless it was canceled" with test_tabs {
  set_time_limit(5m)
  (form, how) = (each(Form.all), each(Leaving.all))
  play(() => {
    (host, cobalt) = (signed_in("admin"), listed("Cobalt"))
    _ = reported(host, cobalt, fired(1100, 60, 5.0))
    tab = host.open_tab(if form is :new_recipe { "/" } else { "/recipes/{cobalt}" })
    tab.click(form.opener)
    tab.type(role(:field, form.field), "Zinc oxide 25")
    leave(tab, how)
    expect tab.count(css("dialog[open]")) == 0
    tab.click(form.opener)
    expect tab.value(role(:field, form.field)) == if how is :cancel { "" } else { "Zinc oxide 25" }
  })
}

test "a half-typed tile outlasts a stray Escape" with test_tabs {
  play(() => {
    tab = joined("ann").open_tab("/recipes/{listed("Cobalt")}")
    tab.click("Report a tile")
    type_tile(tab, "1100", "90", "18.6")
    tab.press("escape")
    tab.click("Report a tile")
    tab.click("Save tile")
    expect tile_cells(tab) == ["1100 °C", "1 h 30 min", "18.6 mm", "12.4 mm/h", "ann"]
  })
}

test "a half-typed temperature keeps its scale through a reload" with test_tabs {
  degrees = each("", "19", "19 85")
  play(() => {
    tab = joined("ann").open_tab("/recipes/{listed("Cobalt")}")
    tab.click("Report a tile")
    tab.type("Held at, scale", "°F")
    type_tile(tab, degrees, "90", "18.6")
    tab.reload()
    tab.click("Report a tile")
    expect tab.value(role(:field, "Held at")) == degrees
    tab.type(role(:field, "Held at"), "1,985")
    tab.click("Save tile")
    expect tile_cells(tab)[0] == "1085 °C"
  })
}

// ## Plans

test "an unsaved plan lasts through a reload" with test_tabs {
  play(() => {
    ann = joined("ann")
    tab = ann.open_tab("/recipes/{tested(ann, slow_fast_and_bare())}/plan")
    tab.click("Add a hold")
    type_hold(tab, 2, "1000", "30")
    tab.reload()
    expect measured(tab) == ["26.0", "24.0"]
  })
}

test "an unsaved copy lasts through a reload" with test_tabs {
  play(() => {
    ann = joined("ann")
    tab = ann.open_tab(
      "/plans/{planned(ann, tested(ann, slow_fast_and_bare()), [(1100, 60)]).id}/copy"
    )
    tab.type("Minutes of hold 1", "30")
    tab.reload()
    expect measured(tab) == ["6.0"]
  })
}

test "Cancel discards a new plan or a copy, and goes back to what it started from" with test_tabs {
  play(() => {
    ann = joined("ann")
    plan = planned(ann, tested(ann, three_three_and_one()), three_holds)
    tab = joined("bo").open_tab("/")
    for (address, opener, first_name) in [
      ("/recipes/{plan.details.recipe_id}", "Plan a firing", "New firing"),
      ("/plans/{plan.id}", "Make a copy", "Halo"),
    ] {
      tab.visit(address)
      tab.click(opener)
      tab.type("Plan name", "Mine")
      tab.click("Cancel")
      expect tab.address() == address
      tab.click(opener)
      expect tab.value("Plan name") == first_name and not tab.is_visible("Continue here")
    }
  })
}

type Meanwhile = new_peak | other_holds | other_recipe | plan_deleted | recipe_removed

// What the potter does between typing and saving.
type Detour = stays | reloads | reloads_twice | goes_away_and_back

fn continue_if_asked(tab: BrowserTab) {
  if tab.is_visible("Continue here") { tab.click("Continue here") }
}

test "whatever others change meanwhile, a new plan is saved as it was typed" with test_tabs {
  set_time_limit(10m)
  (is_copy, meanwhile, detour) = (each(false, true), each(Meanwhile.all), each(Detour.all))
  play(() => {
    (ann, bo, iron) = (joined("ann"), joined("bo"), listed("Iron"))
    (cobalt, nickel) = (tested(ann, slow_fast_and_bare()), listed("Nickel"))
    plan = planned(ann, iron, [(1100, 120)])
    tab = bo.open_tab(if is_copy { "/plans/{plan.id}/copy" } else { "/recipes/{iron}/plan" })
    tab.type("Plan name", "Dark eye")
    tab.type("Recipe", "Cobalt")
    tab.click("Add a hold")
    type_hold(tab, 2, "1000", "30")
    if detour is :goes_away_and_back { tab.click("Recipes") }

    match meanwhile {
      :new_peak => _ = reported(ann, iron, fired(1050, 60, 40.0))
      :other_holds => replan(ann, plan, PlanDetails { ..plan.details, holds: schedule([(990, 5)]) })
      :other_recipe => replan(ann, plan, PlanDetails { ..plan.details, recipe_id: nickel })
      :plan_deleted => ann.send(Server.plans.delete(Seen.of(plan)))
      :recipe_removed => {
        ann.send(Server.plans.delete(Seen.of(plan)))
        signed_in("admin").send(Server.recipes.remove(iron, Seen.of(glaze("Iron"))))
      }
    }

    wait(15s)
    match detour {
      :stays => expect not tab.is_visible("Continue here")
      :reloads => tab.reload()
      :reloads_twice => {
        tab.reload()
        continue_if_asked(tab)
        tab.type("Notes", "Cool slowly")
        tab.reload()
      }
      :goes_away_and_back => tab.back()
    }

    continue_if_asked(tab)
    tab.click("Save plan")
    expect tab.is_visible("Cool slowly") == (detour is :reloads_twice)
    expect tab.texts(css("h1")) == ["Dark eye"] and measured(tab) == ["26.0", "24.0"]
    expect bo.send(Server.plans.list(cobalt)).size == 1
  })
}

// ## A copy whose original has been deleted

fn expect_nothing_to_continue(tab: BrowserTab) {
  expect tab.texts(css("h1")) == ["That plan has been deleted."]
  expect tab.count(css("form")) == 0 and not tab.is_visible("Continue here")
}

test "a half-typed copy comes back whole after its original is deleted" with test_tabs {
  how = each("reload", "back", "back, deleted while away")
  play(() => {
    ann = joined("ann")
    plan = planned(ann, tested(ann, three_three_and_one()), three_holds)
    tab = joined("bo").open_tab("/plans/{plan.id}/copy")
    tab.type("Plan name", "Mine")
    tab.type("Minutes of hold 2", "77")
    if how == "back, deleted while away" { tab.click("Recipes") }
    ann.send(Server.plans.delete(Seen.of(plan)))
    wait(15s)
    if how == "back" { tab.click("Recipes") }
    if how == "reload" { tab.reload() } else { tab.back() }

    tab.click("Continue here")

    // Any change has the page ask for the original again, which mustn't close the editor.
    _ = listed("Iron")
    wait(15s)
    expect tab.value("Plan name") == "Mine" and tab.value("Recipe") == plan.details.recipe_id
    expect widths_so_far(tab) == ["15.5 mm", "32.2 mm", "41.2 mm"]
    tab.click("Save plan")
    expect tab.is_visible("bo's plan for Cobalt") and tab.is_visible("41.2 mm across")

    // With nothing typed, there's nothing to bring back.
    tab.visit("/plans/{plan.id}/copy")
    expect_nothing_to_continue(tab)
  })
}

test "a copy whose original is deleted waits to be continued, and can be given up" with test_tabs {
  is_continued = each(false, true)
  play(() => {
    ann = joined("ann")
    plan = planned(ann, tested(ann, three_three_and_one()), three_holds)
    tab = joined("bo").open_tab("/plans/{plan.id}/copy")
    tab.type("Plan name", "Mine")
    ann.send(Server.plans.delete(Seen.of(plan)))
    tab.reload()
    expect tab.is_visible("The original can't be opened, but your copy was kept on this device.")
    expect tab.count(css(".plan-layout")) == 0
    if is_continued {
      tab.click("Continue here")
      tab.click("Cancel")
      expect tab.address() == "/plans/{plan.id}"
    } else {
      tab.click("Discard")
    }

    expect_nothing_to_continue(tab)
    tab.visit("/plans/{plan.id}/copy")
    expect_nothing_to_continue(tab)
  })
}

test "a plan that was started from the recipe isn't offered as a deleted plan's copy"
    with test_tabs {
  play(() => {
    ann = joined("ann")
    plan = planned(ann, tested(ann, three_three_and_one()), three_holds)
    tab = joined("bo").open_tab("/recipes/{plan.details.recipe_id}/plan")
    tab.type("Plan name", "Mine")
    ann.send(Server.plans.delete(Seen.of(plan)))
    tab.visit("/plans/{plan.id}/copy")
    expect_nothing_to_continue(tab)
  })
}
