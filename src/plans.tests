import test_tabs { BrowserTab, css }
import server/scenarios { TestClient, anonymous, becomes_true, kill, start }
import ../share/crystal { schedule }
import ../share/growth { fired }
import ./account { joined, signed_in }
import ./main { play }
import ./recipes { listed }
import ./tiles { reported }

with scenarios

// Each step is a temperature in Celsius and its minutes.
pub fn planned(
  potter: TestClient,
  recipe_id: Str,
  steps: [(Int, Int)],
  name: Str = "Halo",
) -> Plan {
  details = PlanDetails { name, recipe_id, holds: schedule(steps) }
  Plan { id: potter.send(Server.plans.add(details)), details }
}

fn final_width(potter: TestClient, plan: Plan) -> Int? {
  potter.send(Server.plans.one(plan.id)).sketch.crystal.final_width()
}

test "a plan's prediction follows its own recipe's tiles, as they come and go" {
  play(() => {
    (ann, bo, cobalt, iron) = (joined("ann"), joined("bo"), listed("Cobalt"), listed("Iron"))
    plan = planned(ann, cobalt, [(1050, 120)])
    _ = reported(bo, iron, fired(1050, 60, 40.0))
    _ = reported(bo, cobalt, fired(1000, 60, 4.0))
    expect final_width(ann, plan) is none
    hotter = reported(bo, cobalt, fired(1100, 60, 12.0))
    expect final_width(ann, plan) == 16_000
    bo.send(Server.tiles.remove(Seen.of(hotter)))
    expect final_width(ann, plan) is none
  })
}

test "others can read a plan, but not even an admin can change or delete it" {
  play(() => {
    plan = planned(joined("ann"), listed("Cobalt"), [(1050, 120)])
    renaming = Edit.of(plan.details, PlanDetails { ..plan.details, name: "Mine now" })
    for other in [joined("bo"), signed_in("admin")] {
      expect other.send(Server.plans.update(plan.id, renaming)) fails e
        and e.message == "Only a plan's author can change it."
      expect other.send(Server.plans.delete(Seen.of(plan))) fails e and e.kind is :forbidden
      expect other.send(Server.plans.one(plan.id)).sketch.plan == plan
    }

    expect anonymous().send(Server.plans.one(plan.id)) fails e and e.kind is :signed_out
  })
}

test "a plan that has changed isn't deleted from a screen that's behind, even after a restart" {
  play(() => {
    ann = joined("ann")
    plan = planned(ann, listed("Cobalt"), [(1050, 120)])
    details = PlanDetails { ..plan.details, holds: schedule([(1100, 30), (1000, 10)]) }
    _ = ann.send(Server.plans.update(plan.id, Edit.of(plan.details, details)))
    kill()
    start([])
    expect ann.send(Server.plans.delete(Seen.of(plan))) fails e and e.code == "changed_elsewhere"
    ann.send(Server.plans.delete(Seen.of(Plan { id: plan.id, details })))
    expect ann.send(Server.plans.list(none)).is_empty()
  })
}

test "a plan can't be saved for a recipe that isn't listed" {
  play(() => {
    ann = joined("ann")
    plan = planned(ann, listed("Cobalt"), [(1050, 120)])
    stray = PlanDetails { ..plan.details, recipe_id: "missing" }
    expect ann.send(Server.plans.add(stray)) fails e
      and e.message == "That recipe is no longer listed."
    expect ann.send(Server.plans.update(plan.id, Edit.of(plan.details, stray))) fails e
      and e.kind is :not_found
  })
}

test "holds that the page would never send are refused" {
  play(() => {
    (ann, cobalt) = (joined("ann"), listed("Cobalt"))
    hold = `{"id":1,"temperature":{"degrees":1100,"scale":"celsius"},"minutes":60}`
    expect status_of_adding(ann, cobalt, hold) == 200
    too_many = List.filled_by(21, id => hold.replace(":1,", ":{id},")).join(",")
    for holds in [
      too_many,
      "",
      "{hold},{hold}",
      hold.replace("60", "0"),
      hold.replace("1100", "1401"),
    ] {
      expect status_of_adding(ann, cobalt, holds) == 400
    }
  })
}

fn status_of_adding(potter: TestClient, recipe_id: Str, holds: Str) -> Int {
  body = `{"details":{"name":"Raw","recipe_id":"RECIPE","holds":[HOLDS]}}`
  potter.post("/_calls/plans/add", body.replace("RECIPE", recipe_id).replace("HOLDS", holds))
    .status()
}

// ## Through the page

// Lists a recipe that grows 4 mm an hour at 1000 °C, 12 at 1100 °C, and nothing at 1160 °C.
fn tested_cobalt(potter: TestClient) -> Text {
  cobalt = listed("Cobalt")
  for reading in [fired(1000, 120, 8.0), fired(1100, 30, 6.0), fired(1160, 60, 0.0)] {
    _ = reported(potter, cobalt, reading)
  }

  cobalt
}

fn number_in(tab: BrowserTab, selector: Str, attribute: Str) -> F64 {
  tab.attribute(css(selector), attribute)?.to_float() else panic("it isn't a number")
}

// Measures across each circle against the scale bar, as a reader would. The widest comes first,
// and any dashed ones last.
fn measured(tab: BrowserTab) -> List<Text> {
  label = tab.texts(css(".scale-bar text"))[0].replace(" mm", "")
  per_unit = (label.to_float() else panic("no scale")) / number_in(tab, ".scale-bar rect", "width")
  List.filled_by(tab.count(css(".crystal > circle")), i => {
    (2.0 * number_in(tab, ".crystal > circle:nth-of-type({i + 1})", "r") * per_unit).to_fixed(1)
  })
}

test "a plan's rings are drawn to scale, and agree with its figures" with test_tabs {
  play(() => {
    ann = joined("ann")
    plan = planned(ann, tested_cobalt(ann), [(1100, 90), (1000, 15), (1050, 45), (1100, 10)])
    tab = ann.open_tab("/plans/{plan.id}")
    expect measured(tab) == ["27.0", "25.0", "19.0", "18.0"]
    expect tab.is_visible("27.0 mm across") and tab.is_visible("4 holds, 2 h 40 min")
    expect tab.texts(css("tbody tr")) == [
      "1 1100 °C 1 h 30 min 12.0 mm/h +18.0 mm",
      "2 1000 °C 15 min 4.0 mm/h +1.0 mm",
      "3 1050 °C 45 min 8.0 mm/h +6.0 mm",
      "4 1100 °C 10 min 12.0 mm/h +2.0 mm",
    ]

    // The chart runs from 980 to 1180 °C, and from 15 mm/h at the top down to 0.
    mark = css("text.hold", text: "1, 4")
    expect tab.attribute(mark, "x") == "60%" and tab.attribute(mark, "y") == "20%"
  })
}

test "an untested hold has no prediction until someone's tile covers it" with test_tabs {
  play(() => {
    ann = joined("ann")
    cobalt = tested_cobalt(ann)
    tab = ann.open_tab("/plans/{planned(ann, cobalt, [(1100, 60), (980, 60), (1000, 60)]).id}")
    expect tab.is_visible("Final width unknown")
    expect tab.has_text(css(".prediction"), "outside the tested 1000–1160 °C gets no prediction")
    expect tab.texts(css("tbody tr"))[1] == "2 980 °C 1 h Untested No prediction"
    expect measured(tab) == ["16.0", "12.0", "12.0"] and tab.count(css(".unknown")) == 1
    expect tab.texts(css(".ring-number")) == ["1", "3"]
      and tab.texts(css("text.hold")) == ["1", "3"]

    _ = reported(joined("bo"), cobalt, fired(960, 60, 0.0))
    expect becomes_true(15s, () => tab.is_visible("18.0 mm across"))
    expect measured(tab) == ["18.0", "14.0", "12.0"]
  })
}

test "a plan with nothing to draw says why" with test_tabs {
  play(() => {
    ann = joined("ann")
    tab = ann.open_tab("/plans/{planned(ann, tested_cobalt(ann), [(1160, 60)]).id}")
    expect tab.is_visible("No growth predicted") and tab.count(css(".ring")) == 0
    tab.visit("/plans/{planned(ann, listed("Iron"), [(1100, 60)]).id}")
    expect tab.has_text(css(".prediction"), "Iron has no test tiles yet")
      and tab.count(css(".ring")) == 0
  })
}

test "only its author is offered Delete, and a reader is told when the plan has gone"
    with test_tabs {
  play(() => {
    ann = joined("ann")
    address = "/plans/{planned(ann, listed("Cobalt"), [(1100, 60)]).id}"
    (author, reader) = (ann.open_tab(address), signed_in("admin").open_tab(address))
    expect reader.is_visible("Halo") and not reader.is_visible("Delete plan")
    author.click("Delete plan")
    author.click("Delete")
    expect becomes_true(15s, () => reader.is_visible("That plan has been deleted."))
  })
}

test "the galleries show each plan with its own recipe's prediction, newest first" with test_tabs {
  play(() => {
    (ann, bo, iron) = (joined("ann"), joined("bo"), listed("Iron"))
    tab = ann.open_tab("/plans")
    expect tab.is_visible("Nobody else has saved a plan yet.")
    cobalt = tested_cobalt(ann)
    _ = planned(ann, iron, [(1100, 60)], name: "First")
    _ = planned(bo, cobalt, [(1000, 30)], name: "Second")
    _ = planned(ann, cobalt, [(1100, 60), (1050, 30)], name: "Third")
    tab.reload()
    expect tab.texts(css(".mine .caption")) == [
      "Third 16.0 mm across · 1 h 30 min Cobalt · ann",
      "First Final width unknown · 1 h Iron · ann",
    ]
    expect tab.texts(css(".others .caption")) == ["Second 2.0 mm across · 30 min Cobalt · bo"]

    tab.type("Search plans", "iron")
    expect tab.texts(css("h3")) == ["First"]
    tab.visit("/recipes/{cobalt}")
    expect tab.texts(css("h3")) == ["Third", "Second"]
  })
}

// ## The editor

fn type_hold(tab: BrowserTab, number: Int, degrees: Str, minutes: Str) {
  tab.type("Temperature of hold {number}", degrees)
  tab.type("Minutes of hold {number}", minutes)
}

test "the sketch follows the holds as they're typed, moved and removed, and is saved as shown"
    with test_tabs {
  play(() => {
    ann = joined("ann")
    tab = ann.open_tab("/recipes/{tested_cobalt(ann)}")
    tab.click("Plan a firing")
    expect measured(tab) == ["24.0"]
    tab.click("Add a hold")
    type_hold(tab, 2, "1170", "30")
    tab.click("Add a hold")
    type_hold(tab, 3, "1025", "30")
    expect tab.texts(css(".gain")) == ["+24.0 mm", "No prediction", "+3.0 mm"]
    expect tab.is_visible("Final width unknown")

    tab.click("Remove hold 2")
    expect measured(tab) == ["27.0", "24.0"]
    tab.focus(css(".holds > li:last-child > button"))
    for key in ["space", "up", "space"] { tab.press(key) }
    expect measured(tab) == ["27.0", "3.0"]

    tab.type("Plan name", "Dark eye")
    tab.click("Save plan")
    expect tab.texts(css("h1")) == ["Dark eye"] and measured(tab) == ["27.0", "3.0"]
  })
}

test "choosing another recipe redraws the plan from that one's tiles" with test_tabs {
  play(() => {
    (ann, iron) = (joined("ann"), listed("Iron"))
    _ = reported(ann, iron, fired(1100, 60, 5.0))
    tab = ann.open_tab("/plans/{planned(ann, tested_cobalt(ann), [(1100, 60)]).id}")
    tab.click("Edit plan")
    tab.type("Recipe", "Iron")
    expect measured(tab) == ["5.0"]
    tab.click("Save plan")
    expect tab.is_visible("ann's plan for Iron") and measured(tab) == ["5.0"]
  })
}

test "a hold that doesn't fit is explained, and Cancel leaves the plan as it was" with test_tabs {
  play(() => {
    ann = joined("ann")
    tab = ann.open_tab("/plans/{planned(ann, tested_cobalt(ann), [(1100, 60)]).id}/edit")
    expect tab.is_disabled("Remove hold 1")
    type_hold(tab, 1, "110", "60")
    tab.click("Save plan")
    expect tab.has_text(css(".hold-row"), "Enter a temperature from 500")
      and tab.count(css(".stale")) == 1
    tab.click("Cancel")
    tab.click("Edit plan")
    expect tab.value("Temperature of hold 1") == "1100"
  })
}

test "an unsaved plan lasts through a reload" with test_tabs {
  play(() => {
    ann = joined("ann")
    tab = ann.open_tab("/recipes/{tested_cobalt(ann)}/plan")
    tab.click("Add a hold")
    type_hold(tab, 2, "1000", "30")
    tab.reload()
    expect measured(tab) == ["26.0", "24.0"]
  })
}

test "another potter can't edit a plan, but can change their own copy" with test_tabs {
  play(() => {
    ann = joined("ann")
    plan = planned(ann, tested_cobalt(ann), [(1100, 60)])
    tab = joined("bo").open_tab("/plans/{plan.id}")
    expect not tab.is_visible("Edit plan")
    tab.visit("/plans/{plan.id}/edit")
    expect tab.is_visible("Only ann can change this plan")
    tab.click("Start your own from a copy")
    tab.type("Minutes of hold 1", "30")
    tab.click("Save plan")
    expect tab.is_visible("bo's plan for Cobalt") and tab.is_visible("6.0 mm across")
    expect ann.send(Server.plans.one(plan.id)).sketch.plan == plan
  })
}

test "an edit doesn't overwrite one from another device until the author says so" with test_tabs {
  play(() => {
    ann = joined("ann")
    plan = planned(ann, tested_cobalt(ann), [(1100, 60)])
    editor = "/plans/{plan.id}/edit"
    (laptop, phone) = (ann.open_tab(editor), ann.open_tab(editor, browser: "phone"))
    laptop.type("Minutes of hold 1", "30")
    phone.type("Minutes of hold 1", "90")
    laptop.click("Save plan")
    phone.click("Save plan")
    expect final_width(ann, plan) == 6_000
    phone.click("Keep mine")
    phone.click("Save plan")
    expect final_width(ann, plan) == 18_000
  })
}
