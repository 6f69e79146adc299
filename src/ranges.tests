// These read pools and ranges back from the page, and compare them with answers worked out by hand.
import test_tabs { BrowserTab, css }
import server/scenarios { becomes_true }
import ../share/samples {
  hour_tiles, one_bare_among_four, one_crystal_beside_three_bare, three_three_and_one,
}
import ./helpers/layout { expect_figures_fit, is_inside, tall_screen }
import ./helpers/page { type_hold }
import ./helpers/setup { joined, planned, report_all, tested }
import ./main { play }

with scenarios

// ## Holds and plans

// A saved plan and its editor both have to show these. `total` is the final width and its range.
fn expect_shown(tab: BrowserTab, gains: [Text], evidence: [Text], total: Str, tiles: Int?) {
  expect tab.texts(css(".gain, .hold-gain > span, td > .badge")) == gains
  expect tab.texts(css(".evidence")) == evidence
  expect tab.texts(css(".headline")) == [total]
  expect match tiles {
    some(count) => tab.has_text(css(".prediction"), "from {count} test tiles.")
    none => not tab.has_text(css(".prediction"), "test tile")
  }
}

test "holds beside a bare tile agree, and those just outside the tests show nothing"
    with test_tabs {
  play(() => {
    ann = joined("ann")
    holds = [(1095, 120), (1092, 120), (1093, 120), (1101, 120)]
    plan = planned(ann, tested(ann, one_bare_among_four()), holds)
    expect_shown(
      ann.open_tab("/plans/{plan.id}{each("", "/edit")}"),
      ["+21.0 mm", "No prediction", "+21.0 mm", "No prediction"],
      ["Range 21.0–26.7 mm From 5 tiles, 1 bare", "Range 21.0–26.7 mm From 5 tiles, 1 bare"],
      "Final width unknown",
      none,
    )
  })
}

const from_six = "Range 11.0–20.5 mm From 6 tiles, none bare"
const from_three = "Range 5.0–8.5 mm From 3 tiles, none bare"

test "a plan has the same ranges before and after it's saved, and its card has none"
    with test_tabs {
  play(() => {
    ann = joined("ann")
    cobalt = tested(ann, three_three_and_one())
    tab = ann.open_tab("/recipes/{cobalt}/plan")
    type_hold(tab, 1, "1050", "120")
    tab.click("Add a hold")
    type_hold(tab, 2, "1080", "30")
    for button in ["Save plan", "Cobalt"] {
      total = "22.0 mm across Range 16.0–29.0 mm"
      expect_shown(tab, ["+15.5 mm", "+6.5 mm"], [from_six, from_three], total, 6)
      expect tab.has_text(css(".chart"), "many firings will fall outside it")
      tab.click(button)
    }

    expect tab.texts(css(".plans .caption"))
      == ["New firing 22.0 mm across · 2 h 30 min Cobalt · ann"]
  })
}

test "a plan has no range until its own recipe has enough tiles for every hold" with test_tabs {
  play(() => {
    (ann, bo) = (joined("ann"), joined("bo"))
    cobalt = tested(ann, three_three_and_one())
    plan = planned(ann, cobalt, [(1050, 120), (1080, 30), (1105, 60)])
    more = hour_tiles([(1130, 3.0), (1130, 7.0)])
    _ = tested(bo, more, name: "Iron")
    tab = ann.open_tab("/plans/{plan.id}{each("", "/edit")}")
    gains: List<Text> = ["+15.5 mm", "+6.5 mm", "+9.0 mm"]
    too_few = "Too few tiles near 1130 °C for a range From 4 tiles, none bare"
    expect_shown(tab, gains, [from_six, from_three, too_few], "31.0 mm across", 7)

    report_all(bo, cobalt, more)
    expect becomes_true(15s, () => tab.has_text(css(".prediction"), "from 9 test tiles"))
    enough = "Range 6.5–12.0 mm From 6 tiles, none bare"
    expect_shown(tab, gains, [from_six, from_three, enough], "31.0 mm across Range 22.5–41.0 mm", 9)
  })
}

test "a hold names each of its points that lacks a range, on the reader's scale" with test_tabs {
  play(() => {
    ann = joined("ann")
    cobalt = tested(ann, three_three_and_one() + hour_tiles([(1000, 2.0), (1170, 0.0)]))
    plan = planned(ann, cobalt, [(1105, 60), (1130, 60), (1150, 60), (1020, 60)])
    tab = ann.open_tab("/plans/{plan.id}{each("", "/edit")}")
    expect tab.texts(css(".evidence")) == [
      "Too few tiles near 1130 °C for a range From 4 tiles, none bare",
      "Too few tiles near 1130 °C for a range From 1 tile, none bare",
      "Too few tiles near 1130 °C and 1170 °C for a range From 2 tiles, 1 bare",
      "Too few tiles near 1000 °C for a range From 4 tiles, none bare",
    ]

    tab.click("Show °F")
    expect tab.is_visible("Too few tiles near 2066 °F for a range")
    expect tab.is_visible("Too few tiles near 2066 °F and 2138 °F for a range")
  })
}

test "a hold whose tiles were all bare has a range of zero, and leaves no ring" with test_tabs {
  play(() => {
    ann = joined("ann")
    plan = planned(ann, tested(ann, one_crystal_beside_three_bare()), [(1170, 60), (1165, 60)])
    tab = ann.open_tab("/plans/{plan.id}{each("", "/edit")}")
    expect_shown(
      tab,
      ["+0.0 mm", "+1.0 mm"],
      ["Range 0.0–0.0 mm From 3 tiles, 3 bare", "Range 0.0–3.0 mm From 4 tiles, 3 bare"],
      "1.0 mm across Range 0.0–3.0 mm",
      4,
    )

    expect tab.count(css(".ring")) == 1 and tab.texts(css(".ring-number")) == ["2"]
  })
}

// ## The drawing

const untested_at_both_ends: List<(Int, Int)> = [(1270, 60), (1080, 60), (1040, 60), (980, 60)]

fn shades(tab: BrowserTab) -> List<Text?> {
  List.filled_by(
    tab.count(css(".ring")),
    i => tab.attribute(css(".ring:nth-of-type({i + 1})"), "style"),
  )
}

test "untested holds don't change the rings' shades" with test_tabs {
  play(() => {
    ann = joined("ann")
    cobalt = tested(ann, three_three_and_one())
    tab = ann.open_tab("/plans/{planned(ann, cobalt, untested_at_both_ends).id}")
    alone = ann.open_tab("/plans/{planned(ann, cobalt, [(1080, 60), (1040, 60)]).id}")
    expect shades(tab).size == 2 and shades(tab) == shades(alone)
  })
}

test "on a phone, every figure, dashed mark and ring's number can be seen" with test_tabs {
  set_time_limit(2m)
  play(() => {
    ann = joined("ann")
    plan = planned(ann, tested(ann, three_three_and_one()), untested_at_both_ends)
    tab = ann.open_tab("/plans/{plan.id}{each("", "/edit")}")
    tab.resize(390, tall_screen)
    expect_shown(
      tab,
      ["No prediction", "+13.0 mm", "+6.0 mm", "No prediction"],
      ["Range 10.0–17.0 mm From 3 tiles, none bare", "Range 4.0–8.0 mm From 3 tiles, none bare"],
      "Final width unknown",
      none,
    )

    expect_figures_fit(tab, 390, also: [".hold-row input"])

    // The first mark goes around the center's number, and the last around both numbers.
    expect tab.texts(css(".ring-number")) == ["2", "3"]
    (marks, numbers) =
      (tab.bounding_boxes(css(".unknown")), tab.bounding_boxes(css(".ring-number")))
    expect marks.size == 2 and is_inside(numbers[0], marks[0], margin: 3.0)
    expect not numbers[1].overlaps(marks[0]) and is_inside(numbers[1], marks[1])
  })
}
