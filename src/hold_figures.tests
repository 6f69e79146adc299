// What a saved plan and its editor say about each hold. These read the figures back, and compare
// them with answers worked out by hand.
import test_tabs { BrowserTab, css }
import server/scenarios { becomes_true, wait }
import ../share/samples {
  close_holds, fired, hour_tiles, one_bare_among_four, one_crystal_beside_three_bare, three_holds,
  three_three_and_one,
}
import ./helpers/layout { expect_figures_fit, expect_no_sideways_scroll, tall_screen }
import ./helpers/page { expect_shown, gains, type_hold, widths_so_far }
import ./helpers/setup { joined, listed, planned, report_all, reported, saved_plan, tested }
import ./main { play }

with scenarios

// ## Widths added and widths so far

test "a plan and its editor give each hold a labeled width so far, and its card has none"
    with test_tabs {
  play(() => {
    ann = joined("ann")
    address = saved_plan(ann, three_holds)
    (plan, editor) = (ann.open_tab(address), ann.open_tab("{address}/edit"))
    for tab in [plan, editor, joined("bo").open_tab(address)] {
      expect gains(tab) == ["+15.5 mm", "+6.5 mm", "+9.0 mm"]
      expect widths_so_far(tab) == ["15.5 mm", "22.0 mm", "31.0 mm"]
      expect tab.is_visible("31.0 mm across")
    }

    expect plan.texts(css("thead th"))[4..] == ["Width added", "Width so far"]
    expect editor.texts(css(".running-total"))[1] == "Width so far 22.0 mm"
    plan.visit("/plans")
    expect plan.texts(css(".caption")) == ["Halo 31.0 mm across · 3 h 30 min Cobalt · ann"]
  })
}

test "the widths follow the holds as they're moved, changed and removed" with test_tabs {
  set_time_limit(2m)
  play(() => {
    ann = joined("ann")
    tab = ann.open_tab("{saved_plan(ann, three_holds)}/edit")
    tab.focus(css(".holds > li:last-child > button"))
    for key in ["space", "up", "up", "space"] { tab.press(key) }
    expect widths_so_far(tab) == ["9.0 mm", "24.5 mm", "31.0 mm"]
    tab.type("Minutes of hold 1", "20")
    expect widths_so_far(tab) == ["3.0 mm", "18.5 mm", "25.0 mm"]
    tab.click("Remove hold 2")
    expect widths_so_far(tab) == ["3.0 mm", "9.5 mm"]
    tab.click("Save plan")
    expect tab.is_visible("Edit plan") and widths_so_far(tab) == ["3.0 mm", "9.5 mm"]
  })
}

test "neither a half-typed hold nor a later one has a width so far" with test_tabs {
  play(() => {
    ann = joined("ann")
    tab = ann.open_tab("{saved_plan(ann, three_holds)}/edit")
    tab.type("Minutes of hold 2", "")
    expect widths_so_far(tab) == ["15.5 mm"]
      and tab.has_text(css(".holds > li:first-child"), "so far")
    expect tab.texts(css(".holds > li:last-child .gain")) == ["+9.0 mm"]
    tab.type("Minutes of hold 2", "60")
    expect widths_so_far(tab) == ["15.5 mm", "28.5 mm", "37.5 mm"]

    // An earlier hold is still followed meanwhile.
    tab.type("Temperature of hold 3", "110")
    tab.type("Minutes of hold 1", "240")
    expect widths_so_far(tab) == ["31.0 mm", "44.0 mm"]
    tab.type("Temperature of hold 1", "")
    expect widths_so_far(tab).is_empty()
  })
}

test "the holds after a half-typed one say what they add, and the drawing waits" with test_tabs {
  play(() => {
    ann = joined("ann")
    tab = ann.open_tab("{saved_plan(ann, three_holds)}/edit")
    tab.type("Minutes of hold 1", "")
    tab.type("Temperature of hold 2", "1150")
    expect gains(tab) == ["", "No prediction", "+9.0 mm"] and widths_so_far(tab).is_empty()
    expect tab.texts(css(".evidence"))
      == ["Too few tiles near 1130 °C for a range From 4 tiles, none bare"]
    expect tab.texts(css(".stale .headline")) == ["31.0 mm across"]

    tab.type("Minutes of hold 1", "60")
    expect widths_so_far(tab) == ["7.8 mm", "unknown", "unknown"]
    expect tab.count(css(".stale")) == 0 and tab.is_visible("Final width unknown")
  })
}

test "widths are added before they're rounded" with test_tabs {
  play(() => {
    ann = joined("ann")
    tab = ann.open_tab("{saved_plan(ann, List.filled(3, (1080, 20)))}{each("", "/edit")}")
    expect gains(tab) == ["+4.3 mm", "+4.3 mm", "+4.3 mm"]
    expect widths_so_far(tab) == ["4.3 mm", "8.7 mm", "13.0 mm"]
  })
}

test "the widths follow new tiles, of the plan's own recipe only" with test_tabs {
  play(() => {
    (ann, bo) = (joined("ann"), joined("bo"))
    (cobalt, iron) = (tested(ann, three_three_and_one()), listed("Iron"))
    tab = ann.open_tab("/plans/{planned(ann, cobalt, three_holds).id}{each("", "/edit")}")
    _ = reported(bo, iron, fired(1130, 60, 11.0))
    wait(15s)
    expect widths_so_far(tab) == ["15.5 mm", "22.0 mm", "31.0 mm"]
    _ = reported(bo, cobalt, fired(1130, 60, 11.0))
    expect becomes_true(15s, () => widths_so_far(tab) == ["15.5 mm", "22.0 mm", "32.5 mm"])
  })
}

test "a hold that adds nothing repeats the width before it" with test_tabs {
  play(() => {
    ann = joined("ann")
    cobalt = tested(ann, three_three_and_one() + [fired(1170, 60, 0.0)])
    plan = planned(ann, cobalt, [(1170, 60), (1080, 60), (1170, 60), (1040, 60)])
    tab = ann.open_tab("/plans/{plan.id}{each("", "/edit")}")
    expect widths_so_far(tab) == ["0.0 mm", "13.0 mm", "13.0 mm", "19.0 mm"]
  })
}

test "from an untested hold onward, the width is unknown until a tile covers it" with test_tabs {
  play(() => {
    ann = joined("ann")
    cobalt = tested(ann, three_three_and_one())
    plan = planned(ann, cobalt, [(1080, 60), (1150, 60), (1040, 60)])
    tab = ann.open_tab("/plans/{plan.id}{each("", "/edit")}")
    expect widths_so_far(tab) == ["13.0 mm", "unknown", "unknown"]
    _ = reported(ann, cobalt, fired(1170, 60, 0.0))
    expect becomes_true(15s, () => widths_so_far(tab) == ["13.0 mm", "15.5 mm", "21.5 mm"])
  })
}

// ## Ranges, and the tiles behind them

test "holds beside a bare tile agree, and those just outside the tests show nothing"
    with test_tabs {
  play(() => {
    ann = joined("ann")
    holds = [(1095, 120), (1092, 120), (1093, 120), (1101, 120)]
    plan = planned(ann, tested(ann, one_bare_among_four()), holds)
    expect_shown(
      ann.open_tab("/plans/{plan.id}{each("", "/edit")}"),
      ["+21.0 mm", "No prediction", "+21.0 mm", "No prediction"],
      ["Range 21.0–26.7 mm From 5 tiles, 1 bare", "Range 21.0–26.7 mm From 5 tiles, 1 bare"],
      "Final width unknown",
      none,
    )
  })
}

const from_six = "Range 11.0–20.5 mm From 6 tiles, none bare"
const from_three = "Range 5.0–8.5 mm From 3 tiles, none bare"

test "a plan has the same ranges before and after it's saved, and its card has none"
    with test_tabs {
  play(() => {
    ann = joined("ann")
    cobalt = tested(ann, three_three_and_one())
    tab = ann.open_tab("/recipes/{cobalt}/plan")
    type_hold(tab, 1, "1050", "120")
    tab.click("Add a hold")
    type_hold(tab, 2, "1080", "30")
    for button in ["Save plan", "Cobalt"] {
      total = "22.0 mm across Range 16.0–29.0 mm"
      expect_shown(tab, ["+15.5 mm", "+6.5 mm"], [from_six, from_three], total, 6)
      expect tab.has_text(css(".chart"), "many firings will fall outside it")
      tab.click(button)
    }

    expect tab.texts(css(".plans .caption"))
      == ["New firing 22.0 mm across · 2 h 30 min Cobalt · ann"]
  })
}

test "a plan has no range until its own recipe has enough tiles for every hold" with test_tabs {
  play(() => {
    (ann, bo) = (joined("ann"), joined("bo"))
    cobalt = tested(ann, three_three_and_one())
    plan = planned(ann, cobalt, [(1050, 120), (1080, 30), (1105, 60)])
    more = hour_tiles([(1130, 3.0), (1130, 7.0)])
    _ = tested(bo, more, name: "Iron")
    tab = ann.open_tab("/plans/{plan.id}{each("", "/edit")}")
    added: List<Text> = ["+15.5 mm", "+6.5 mm", "+9.0 mm"]
    too_few = "Too few tiles near 1130 °C for a range From 4 tiles, none bare"
    expect_shown(tab, added, [from_six, from_three, too_few], "31.0 mm across", 7)

    report_all(bo, cobalt, more)
    expect becomes_true(15s, () => tab.has_text(css(".prediction"), "from 9 test tiles"))
    enough = "Range 6.5–12.0 mm From 6 tiles, none bare"
    expect_shown(tab, added, [from_six, from_three, enough], "31.0 mm across Range 22.5–41.0 mm", 9)
  })
}

test "a hold names each of its points that lacks a range, on the reader's scale" with test_tabs {
  play(() => {
    ann = joined("ann")
    cobalt = tested(ann, three_three_and_one() + hour_tiles([(1000, 2.0), (1170, 0.0)]))
    plan = planned(ann, cobalt, [(1105, 60), (1130, 60), (1150, 60), (1020, 60)])
    tab = ann.open_tab("/plans/{plan.id}{each("", "/edit")}")
    expect tab.texts(css(".evidence")) == [
      "Too few tiles near 1130 °C for a range From 4 tiles, none bare",
      "Too few tiles near 1130 °C for a range From 1 tile, none bare",
      "Too few tiles near 1130 °C and 1170 °C for a range From 2 tiles, 1 bare",
      "Too few tiles near 1000 °C for a range From 4 tiles, none bare",
    ]

    tab.click("Show °F")
    expect tab.is_visible("Too few tiles near 2066 °F for a range")
    expect tab.is_visible("Too few tiles near 2066 °F and 2138 °F for a range")
  })
}

test "a hold whose tiles were all bare has a range of zero, and leaves no ring" with test_tabs {
  play(() => {
    ann = joined("ann")
    plan = planned(ann, tested(ann, one_crystal_beside_three_bare()), [(1170, 60), (1165, 60)])
    tab = ann.open_tab("/plans/{plan.id}{each("", "/edit")}")
    expect_shown(
      tab,
      ["+0.0 mm", "+1.0 mm"],
      ["Range 0.0–0.0 mm From 3 tiles, 3 bare", "Range 0.0–3.0 mm From 4 tiles, 3 bare"],
      "1.0 mm across Range 0.0–3.0 mm",
      4,
    )

    expect tab.count(css(".ring")) == 1 and tab.texts(css(".ring-number")) == ["2"]
  })
}

test "a hold that's typed in °F has the same figures before and after it's saved" with test_tabs {
  play(() => {
    ann = joined("ann")
    tab = ann.open_tab("{saved_plan(ann, three_holds)}/edit")
    tab.type("Temperature of hold 2, scale", "°F")
    type_hold(tab, 2, "1940", "90")
    for is_saved in [false, true] {
      if is_saved { tab.click("Save plan") }
      expect gains(tab)[1] == "+14.3 mm"
      expect tab.texts(css(".evidence"))[1] == "Range 10.5–18.8 mm From 6 tiles, none bare"
      expect widths_so_far(tab) == ["15.5 mm", "29.8 mm", "38.8 mm"]
    }

    expect tab.texts(css("tr:nth-child(2) td"))[1..4] == ["1060 °C", "1 h 30 min", "9.5 mm/h"]
  })
}

// ## What can be read on the screen

test "on any screen, every figure can be read" with test_tabs {
  set_time_limit(2m)
  play(() => {
    ann = joined("ann")
    tab = ann.open_tab("{saved_plan(ann, close_holds)}{each("", "/edit")}")
    for width in [390, 640, 960, 1280] {
      tab.resize(width, tall_screen)
      expect widths_so_far(tab) == ["13.0 mm", "38.3 mm", "44.3 mm", "57.3 mm"]
      expect_figures_fit(tab, width)
    }
  })
}

// A figure is under its column's heading, or else the rows are cards. A card's label is drawn by a
// style at the start of its cell, so it only shows if the figure leaves room for it.
fn is_labeled(tab: BrowserTab, cell: Str, label: Str) -> Bool {
  (box, heading) = (tab.bounding_box(css(cell)), css("th", text: label))
  if tab.is_visible(heading) { return (tab.bounding_box(heading).x - box.x).abs() < 1.0 }
  room = tab.bounding_box(css("{cell} > *")).x - box.x
  tab.attribute(css(cell), "data-label") == label and room >= 8.0 * F64(label.size)
}

test "a hold's width added has a label on a tablet, as on a phone and a laptop" with test_tabs {
  play(() => {
    ann = joined("ann")
    tab = ann.open_tab(saved_plan(ann, three_holds))
    for width in [360, 639, 640, 667, 768, 769, 1280] {
      tab.resize(width, tall_screen)
      expect gains(tab)[1] == "+6.5 mm" and widths_so_far(tab)[1] == "22.0 mm"
      expect is_labeled(tab, "tr:nth-child(2) td:nth-child(5)", "Width added")
      expect_figures_fit(tab, width)
    }
  })
}

test "at any width, each of a hold's figures has a label" with test_tabs {
  set_time_limit(3m)
  play(() => {
    ann = joined("ann")
    tab = ann.open_tab(saved_plan(ann, [(1050, 120), (1150, 30)]))

    // A style sheet's breakpoints are whole rems, so this tries each one and the pixel after it.
    for rems in 23..=64 {
      for width in [rems * 16, rems * 16 + 1] {
        tab.resize(width, tall_screen)
        for i, label in ["Held at", "Time", "Growth", "Width added", "Width so far"] {
          expect is_labeled(tab, "tr:nth-child({1 + rems % 2}) td:nth-child({i + 2})", label)
        }

        expect_no_sideways_scroll(tab)
      }
    }
  })
}
