// Ann edits the same tile or plan on her phone and her laptop.
import test_tabs { BrowserTab, css, role }
import server/scenarios { TestClient, wait }
import ../share/samples {
  celsius, fahrenheit, slow_fast_and_bare, three_holds, three_three_and_one,
}
import ../share/temperature { Scale, Temperature }
import ./helpers/page { type_hold }
import ./helpers/setup { final_width, joined, planned, tested }
import ./main { play }
import ./plans { Plan }
import ./tiles

with scenarios

// ## A temperature

table Form | field: Str              | save: Str {
  hold     | "Temperature of hold 2" | "Save plan"
  tile     | "Held at"               | "Save tile"
}

table Answer | button: Str {
  mine       | "Keep mine"
  theirs     | "Use theirs"
}

// Both devices have the form open, for hold 2 at 1080 °C or for the tile at 1130 °C.
data Editing { ann: TestClient, plan: Plan, form: Form, phone: BrowserTab, laptop: BrowserTab }

fn Editing.new(form: Form) -> Editing {
  ann = joined("ann")
  plan = planned(ann, tested(ann, three_three_and_one()), three_holds)
  address = match form {
    :hold => "/plans/{plan.id}/edit"
    :tile => "/recipes/{plan.details.recipe_id}"
  }

  (phone, laptop) = (ann.open_tab(address, browser: "phone"), ann.open_tab(address))
  if form is :tile {
    for tab in [phone, laptop] { tab.click("Correct ann's tile at 1130 °C") }
  }

  Editing { ann, plan, form, phone, laptop }
}

// Only the fields that differ are touched.
fn Editing.type(self, tab: BrowserTab, wanted: Temperature) {
  (degrees, scale) = (role(:field, @form.field), "{@form.field}, scale")
  if tab.value(degrees) != "{wanted.degrees}" { tab.type(degrees, "{wanted.degrees}") }
  if tab.value(scale) != wanted.scale.name { tab.type(scale, wanted.scale.symbol) }
}

fn Editing.save_on_laptop(self, theirs: Temperature) {
  @type(@laptop, theirs)
  @laptop.click(@form.save)
  wait(15s)
  expect @saved() == theirs
}

fn Editing.expect_on_phone(self, shown: Temperature) {
  expect @phone.value(role(:field, @form.field)) == "{shown.degrees}"
  expect @phone.value("{@form.field}, scale") == shown.scale.name
}

fn Editing.saved(self) -> Temperature {
  match @form {
    :hold => @ann.send(Server.plans.one(@plan.id)).sketch.plan.details.holds[1].temperature
    :tile => {
      readings =
        @ann.send(Server.tiles.list(@plan.details.recipe_id)).map(it => it.tile.report.reading)
      readings.first_where(it => it.width == 5.0)?.temperature else panic("the tile has gone")
    }
  }
}

fn Editing.expect_question_about(self, theirs: Temperature) {
  expect @phone.count(role(:button, "Keep mine")) == 1
  expect @phone.has_text(css(".field-error"), "“{theirs.degrees} {theirs.scale.symbol}”")
}

test "a hold gets the whole of the temperature that she chooses" with test_tabs {
  set_time_limit(5m)
  (mine, theirs) = each(
    (fahrenheit(1985), celsius(1075)),
    (celsius(1075), fahrenheit(1985)),
    (celsius(1075), fahrenheit(1080)),
  )
  answer = each(Answer.all)
  play(() => {
    editing = Editing(:hold)
    editing.type(editing.phone, mine)
    editing.save_on_laptop(theirs)
    editing.phone.click("Save plan")
    editing.expect_question_about(theirs)
    editing.phone.click(answer.button)
    editing.phone.click("Save plan")
    expect editing.saved() == if answer is :mine { mine } else { theirs }
  })
}

test "a tile that's corrected to the same heat on both scales is saved at that heat"
    with test_tabs {
  answer = each(Answer.all)
  play(() => {
    editing = Editing(:tile)
    (ann, phone) = (editing.ann, editing.phone)
    editing.type(phone, celsius(1135))
    editing.save_on_laptop(fahrenheit(2075))
    editing.expect_on_phone(celsius(1135))
    phone.click("Save tile")
    phone.click(answer.button)
    phone.click("Save tile")
    expect phone.count(css("dialog[open]")) == 0 and phone.is_visible("1040–1135 °C")
    expect final_width(ann, planned(ann, editing.plan.details.recipe_id, [(900, 60)])) is none
    phone.visit("/plans/{editing.plan.id}")
    expect phone.is_visible("31.4 mm across")
  })
}

test "one device's minutes and the other's temperature are both kept, with no question"
    with test_tabs {
  play(() => {
    editing = Editing(:hold)
    phone = editing.phone
    phone.type("Minutes of hold 2", "77")
    editing.save_on_laptop(fahrenheit(1985))
    phone.click("Save plan")  // This is stopped once, to point out the laptop's change.
    expect not phone.is_visible("Keep mine")
    phone.click("Save plan")
    expect editing.saved() == fahrenheit(1985)
    expect phone.is_visible("1 h 17 min") and phone.is_visible("40.2 mm across")
  })
}

type Press = mouse | finger | keyboard

fn press(tab: BrowserTab, button: Str, how: Press) {
  match how {
    :mouse => {
      box = tab.bounding_box(button)  // This also has the test run in a real browser.
      tab.point_at(button, box.width / 2.0, box.height / 2.0)
      tab.pointer_down()
      wait(100ms)
      tab.pointer_up()
    }
    :finger => tab.tap(button)
    :keyboard => {
      for _ in 0..3 {
        if not tab.is_focused(button) { tab.press("tab") }
      }

      tab.press("enter")
    }
  }
}

test "one click, tap or press of Enter settles the question" with test_tabs {
  set_time_limit(5m)
  (form, answer, how) = (each(Form.all), each(Answer.all), each(Press.all))
  play(() => {
    editing = Editing(form)
    (mine, theirs) = (celsius(1075), fahrenheit(1985))
    if how is :finger { editing.phone.resize(390, 800) }
    editing.type(editing.phone, mine)
    editing.save_on_laptop(theirs)
    editing.phone.click(form.save)
    press(editing.phone, answer.button, how)
    expect not editing.phone.is_visible(answer.button)
    editing.phone.click(form.save)
    expect editing.saved() == if answer is :mine { mine } else { theirs }
  })
}

test "a hold's question is in view once Save has been refused, on any screen" with test_tabs {
  set_time_limit(5m)
  (width, height) = each((360, 640), (390, 844), (667, 375), (1280, 800))
  play(() => {
    editing = Editing(:hold)
    phone = editing.phone
    phone.resize(width, height)
    editing.type(phone, fahrenheit(1985))
    editing.save_on_laptop(celsius(1075))
    phone.click("Save plan")
    question = phone.bounding_box(css(".field-error"))
    expect question.y > 0.0 and question.y + question.height < F64(height)
    bars = phone.bounding_boxes(css(".shell > header, .shell nav"))
    expect not bars.any(bar => bar.overlaps(question))

    press(phone, "Use theirs", :mouse)
    press(phone, "Save plan", :mouse)
    expect phone.is_visible("Edit plan") and editing.saved() == celsius(1075)
  })
}

// ## Whichever half of a temperature each device changes

type Change = degrees | scale | both

// Both scales allow these degrees, so a mixed-up temperature wouldn't be refused for its range.
fn changed(before: Temperature, change: Change?, degrees: Int) -> Temperature {
  match change {
    none => before
    some(:degrees) => celsius(degrees)
    some(:scale) => fahrenheit(before.degrees)
    some(:both) => fahrenheit(degrees)
  }
}

// Where the phone is while the laptop saves.
type Meanwhile = watching | offline | on_another_screen

test "a temperature comes whole from one device, and she's asked just when the two clash" (
  form: Form,
  on_phone: Change?,
  on_laptop: Change,
  meanwhile: Meanwhile,
  answer: Answer,
) with test_tabs {
  set_time_limit(10m)
  play(() => {
    editing = Editing(form)
    (phone, before) = (editing.phone, editing.saved())
    (mine, theirs) = (changed(before, on_phone, 1075), changed(before, on_laptop, 1200))
    editing.type(phone, mine)
    address = phone.address()
    if meanwhile is :offline { phone.set_network(:offline) }
    if meanwhile is :on_another_screen { phone.visit("/plans") }
    editing.save_on_laptop(theirs)
    phone.set_network(:ok)
    if meanwhile is :on_another_screen {
      phone.visit(address)
      if form is :tile {
        phone.click("Correct ann's tile at {Scale.celsius.show(theirs.heat())}")
      }
    }

    if mine != before { editing.expect_on_phone(mine) }
    phone.click(form.save)
    is_clash = mine != before and mine != theirs
    if is_clash {
      expect editing.saved() == theirs
      editing.expect_question_about(theirs)
      phone.click(answer.button)
    }

    chosen = if is_clash and answer is :mine { mine } else { theirs }
    if phone.is_visible(form.save) {
      expect not phone.is_visible("Keep mine")
      editing.expect_on_phone(chosen)
      phone.click(form.save)
    }

    expect not phone.is_visible(form.save) and editing.saved() == chosen
  })
}

// ## A plan's minutes and its list of holds

test "an edit doesn't overwrite one from another device until the author says so" with test_tabs {
  play(() => {
    ann = joined("ann")
    plan = planned(ann, tested(ann, slow_fast_and_bare()), [(1100, 60)])
    editor = "/plans/{plan.id}/edit"
    (laptop, phone) = (ann.open_tab(editor), ann.open_tab(editor, browser: "phone"))
    laptop.type("Minutes of hold 1", "30")
    phone.type("Minutes of hold 1", "90")
    laptop.click("Save plan")
    phone.click("Save plan")
    expect final_width(ann, plan) == 6_000
    phone.click("Keep mine")
    phone.click("Save plan")
    expect final_width(ann, plan) == 18_000
  })
}

type RowEdit = remove_first | remove_second | add

fn edit_rows(tab: BrowserTab, how: RowEdit) {
  tab.click(match how {
    :remove_first => "Remove hold 1"
    :remove_second => "Remove hold 2"
    :add => "Add a hold"
  })
}

// Each device keeps to 1 to 20 holds, but between them they can leave none, or 21.
test "however two devices' holds merge, the plan can still be put right and saved" with test_tabs {
  set_time_limit(5m)
  (size, on_laptop, on_phone) = (each(2, 19), each(RowEdit.all), each(RowEdit.all))
  play(() => {
    ann = joined("ann")
    plan = planned(ann, tested(ann, slow_fast_and_bare()), List.filled(size, (1100, 60)))
    editor = "/plans/{plan.id}/edit"
    (laptop, phone) = (ann.open_tab(editor), ann.open_tab(editor, browser: "phone"))
    edit_rows(laptop, on_laptop)
    edit_rows(phone, on_phone)
    laptop.click("Save plan")
    wait(15s)

    while phone.count(css(".hold-row")) >= 20 { phone.click("Remove hold 1") }
    phone.click("Add a hold")
    rows = phone.count(css(".hold-row"))
    type_hold(phone, rows, "1050", "60")
    phone.click("Save plan")  // This is stopped once, to point out the laptop's change.
    if phone.is_visible("Save plan") { phone.click("Save plan") }
    expect final_width(ann, plan) == (rows - 1) * 12_000 + 8_000
  })
}
