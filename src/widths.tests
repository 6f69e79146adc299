// These read each hold's width so far back from the page, and compare it with an answer worked out
// by hand.
import test_tabs { BrowserTab, css }
import server/scenarios { becomes_true, wait }
import ../share/samples { close_holds, fired, three_holds, three_three_and_one }
import ./helpers/layout { expect_figures_fit, expect_no_sideways_scroll, tall_screen }
import ./helpers/setup { joined, listed, planned, reported, saved_plan, tested }
import ./main { play }

with scenarios

fn gains(tab: BrowserTab) -> List<Text> { tab.texts(css(".gain, .hold-gain > span")) }
fn widths_so_far(tab: BrowserTab) -> List<Text> { tab.texts(css(".so-far")) }

test "a plan and its editor give each hold a labeled width so far, and its card has none"
    with test_tabs {
  play(() => {
    ann = joined("ann")
    address = saved_plan(ann, three_holds)
    (plan, editor) = (ann.open_tab(address), ann.open_tab("{address}/edit"))
    for tab in [plan, editor, joined("bo").open_tab(address)] {
      expect gains(tab) == ["+15.5 mm", "+6.5 mm", "+9.0 mm"]
      expect widths_so_far(tab) == ["15.5 mm", "22.0 mm", "31.0 mm"]
      expect tab.is_visible("31.0 mm across")
    }

    expect plan.texts(css("thead th"))[4..] == ["Width added", "Width so far"]
    expect editor.texts(css(".running-total"))[1] == "Width so far 22.0 mm"
    plan.visit("/plans")
    expect plan.texts(css(".caption")) == ["Halo 31.0 mm across · 3 h 30 min Cobalt · ann"]
  })
}

test "the widths follow the holds as they're moved, changed and removed" with test_tabs {
  set_time_limit(2m)
  play(() => {
    ann = joined("ann")
    tab = ann.open_tab("{saved_plan(ann, three_holds)}/edit")
    tab.focus(css(".holds > li:last-child > button"))
    for key in ["space", "up", "up", "space"] { tab.press(key) }
    expect widths_so_far(tab) == ["9.0 mm", "24.5 mm", "31.0 mm"]
    tab.type("Minutes of hold 1", "20")
    expect widths_so_far(tab) == ["3.0 mm", "18.5 mm", "25.0 mm"]
    tab.click("Remove hold 2")
    expect widths_so_far(tab) == ["3.0 mm", "9.5 mm"]
    tab.click("Save plan")
    expect tab.is_visible("Edit plan") and widths_so_far(tab) == ["3.0 mm", "9.5 mm"]
  })
}

test "neither a half-typed hold nor a later one has a width so far" with test_tabs {
  play(() => {
    ann = joined("ann")
    tab = ann.open_tab("{saved_plan(ann, three_holds)}/edit")
    tab.type("Minutes of hold 2", "")
    expect widths_so_far(tab) == ["15.5 mm"]
      and tab.has_text(css(".holds > li:first-child"), "so far")
    expect tab.texts(css(".holds > li:last-child .gain")) == ["+9.0 mm"]
    tab.type("Minutes of hold 2", "60")
    expect widths_so_far(tab) == ["15.5 mm", "28.5 mm", "37.5 mm"]

    // An earlier hold is still followed meanwhile.
    tab.type("Temperature of hold 3", "110")
    tab.type("Minutes of hold 1", "240")
    expect widths_so_far(tab) == ["31.0 mm", "44.0 mm"]
    tab.type("Temperature of hold 1", "")
    expect widths_so_far(tab).is_empty()
  })
}

test "widths are added before they're rounded" with test_tabs {
  play(() => {
    ann = joined("ann")
    tab = ann.open_tab("{saved_plan(ann, List.filled(3, (1080, 20)))}{each("", "/edit")}")
    expect gains(tab) == ["+4.3 mm", "+4.3 mm", "+4.3 mm"]
    expect widths_so_far(tab) == ["4.3 mm", "8.7 mm", "13.0 mm"]
  })
}

test "the widths follow new tiles, of the plan's own recipe only" with test_tabs {
  play(() => {
    (ann, bo) = (joined("ann"), joined("bo"))
    (cobalt, iron) = (tested(ann, three_three_and_one()), listed("Iron"))
    tab = ann.open_tab("/plans/{planned(ann, cobalt, three_holds).id}{each("", "/edit")}")
    _ = reported(bo, iron, fired(1130, 60, 11.0))
    wait(15s)
    expect widths_so_far(tab) == ["15.5 mm", "22.0 mm", "31.0 mm"]
    _ = reported(bo, cobalt, fired(1130, 60, 11.0))
    expect becomes_true(15s, () => widths_so_far(tab) == ["15.5 mm", "22.0 mm", "32.5 mm"])
  })
}

test "a hold that adds nothing repeats the width before it" with test_tabs {
  play(() => {
    ann = joined("ann")
    cobalt = tested(ann, three_three_and_one() + [fired(1170, 60, 0.0)])
    plan = planned(ann, cobalt, [(1170, 60), (1080, 60), (1170, 60), (1040, 60)])
    tab = ann.open_tab("/plans/{plan.id}{each("", "/edit")}")
    expect widths_so_far(tab) == ["0.0 mm", "13.0 mm", "13.0 mm", "19.0 mm"]
  })
}

test "from an untested hold onward, the width is unknown until a tile covers it" with test_tabs {
  play(() => {
    ann = joined("ann")
    cobalt = tested(ann, three_three_and_one())
    plan = planned(ann, cobalt, [(1080, 60), (1150, 60), (1040, 60)])
    tab = ann.open_tab("/plans/{plan.id}{each("", "/edit")}")
    expect widths_so_far(tab) == ["13.0 mm", "unknown", "unknown"]
    _ = reported(ann, cobalt, fired(1170, 60, 0.0))
    expect becomes_true(15s, () => widths_so_far(tab) == ["13.0 mm", "15.5 mm", "21.5 mm"])
  })
}

// ## What can be read on the screen

test "on any screen, every figure can be read" with test_tabs {
  set_time_limit(2m)
  play(() => {
    ann = joined("ann")
    tab = ann.open_tab("{saved_plan(ann, close_holds)}{each("", "/edit")}")
    for width in [390, 640, 960, 1280] {
      tab.resize(width, tall_screen)
      expect widths_so_far(tab) == ["13.0 mm", "38.3 mm", "44.3 mm", "57.3 mm"]
      expect_figures_fit(tab, width)
    }
  })
}

// A figure is under its column's heading, or else the rows are cards. A card's label is drawn by a
// style at the start of its cell, so it only shows if the figure leaves room for it.
fn is_labeled(tab: BrowserTab, cell: Str, label: Str) -> Bool {
  (box, heading) = (tab.bounding_box(css(cell)), css("th", text: label))
  if tab.is_visible(heading) { return (tab.bounding_box(heading).x - box.x).abs() < 1.0 }
  room = tab.bounding_box(css("{cell} > *")).x - box.x
  tab.attribute(css(cell), "data-label") == label and room >= 8.0 * F64(label.size)
}

test "a hold's width added has a label on a tablet, as on a phone and a laptop" with test_tabs {
  play(() => {
    ann = joined("ann")
    tab = ann.open_tab(saved_plan(ann, three_holds))
    for width in [360, 639, 640, 667, 768, 769, 1280] {
      tab.resize(width, tall_screen)
      expect gains(tab)[1] == "+6.5 mm" and widths_so_far(tab)[1] == "22.0 mm"
      expect is_labeled(tab, "tr:nth-child(2) td:nth-child(5)", "Width added")
      expect_figures_fit(tab, width)
    }
  })
}

test "at any width, each of a hold's figures has a label" with test_tabs {
  set_time_limit(3m)
  play(() => {
    ann = joined("ann")
    tab = ann.open_tab(saved_plan(ann, [(1050, 120), (1150, 30)]))

    // A style sheet's breakpoints are whole rems, so this tries each one and the pixel after it.
    for rems in 23..=64 {
      for width in [rems * 16, rems * 16 + 1] {
        tab.resize(width, tall_screen)
        for i, label in ["Held at", "Time", "Growth", "Width added", "Width so far"] {
          expect is_labeled(tab, "tr:nth-child({1 + rems % 2}) td:nth-child({i + 2})", label)
        }

        expect_no_sideways_scroll(tab)
      }
    }
  })
}
