// The chart of a recipe's growth. These read it back, and compare it with answers worked out by
// hand.
import calls { Seen }
import test_tabs { BrowserTab, css, role }
import server/scenarios { becomes_true }
import ../share/reading { Reading }
import ../share/samples { close_holds, fahrenheit, fired, hour_tiles, one_bare_among_four }
import ./helpers/layout { expect_apart, is_inside, tall_screen }
import ./helpers/setup { correcting, joined, planned, reported, saved_plan, tested }
import ./main { play }
import ./tiles

with scenarios

// ## Tiles and averages

fn position_of(tab: BrowserTab, tip: Str) -> Text {
  dot = css("circle[data-tip='{tip}']")
  "{tab.attribute(dot, "cx") else ""} {tab.attribute(dot, "cy") else ""}"
}

test "the chart places each tile, and its line follows the averages as tiles come in"
    with test_tabs {
  play(() => {
    (ann, bo) = (joined("ann"), joined("bo"))
    cobalt = tested(ann, [fired(1160, 30, 4.0), fired(1000, 120, 8.0), fired(1100, 60, 16.0)])
    _ = tested(ann, [fired(1050, 60, 50.0)], name: "Iron")
    tab = ann.open_tab("/recipes/{cobalt}")

    // The chart runs from 980 to 1180 °C, and from 20 mm/h at the top down to 0.
    expect tab.texts(css(".tick.across")) == ["1000", "1050", "1100", "1150"]
    expect tab.attribute(css(".tick.across", text: "1100"), "x") == "60%"
    expect tab.attribute(css(".tick.up", text: "15"), "y") == "25%"
    expect tab.attribute(css(".chart polyline"), "points") == "10,80 60,20 90,60"
    expect position_of(tab, "8.0 mm in 2 h at 1000 °C") == "10% 80%"
    expect tab.attribute(css("rect.untested:first-of-type"), "width") == "10%"
    expect tab.attribute(css("rect.untested:last-of-type"), "x") == "90%"

    _ = reported(bo, cobalt, fired(1100, 60, 0.0))
    expect becomes_true(15s, () => tab.count(css("circle.tile")) == 4)
    expect position_of(tab, "No crystals in 1 h at 1100 °C") == "60% 100%"
    expect position_of(
      tab,
      "On average, 8.0 mm/h at 1100 °C, from 2 tiles. Too few tiles for a range.",
    ) == "60% 60%"
    expect tab.attribute(css(".chart polyline"), "points") == "10,80 60,60 90,60"

    tab.click("Show °F")
    expect tab.texts(css(".tick.across")) == ["1800", "1900", "2000", "2100"]
    expect tab.attribute(css(".chart polyline"), "points") == "10,80 60,60 90,60"
  })
}

test "an average can be read without a mouse" with test_tabs {
  play(() => {
    ann = joined("ann")
    cobalt = tested(ann, hour_tiles([(1000, 3.0), (1000, 6.0), (1100, 12.0)]))
    tab = ann.open_tab("/recipes/{cobalt}")
    tab.focus("Report a tile")
    tab.press("tab")
    expect becomes_true(
      2s,
      () => tab.texts(role(:tooltip))
        == ["On average, 4.5 mm/h at 1000 °C, from 2 tiles. Too few tiles for a range."],
    )
  })
}

// ## Pools and ranges

fn tooltips(tab: BrowserTab) -> List<Text> {
  tiles = tab.count(css("circle.tile"))
  List.filled_by(tab.count(css("circle.average")), i => {
    tab.attribute(css("circle.average:nth-of-type({tiles + i + 1})"), "data-tip") else ""
  })
}

test "one bare tile among four good ones is pooled with them" with test_tabs {
  play(() => {
    ann = joined("ann")
    tab = ann.open_tab("/recipes/{tested(ann, one_bare_among_four())}")
    expect tab.texts(css(".stats dd")) == ["5", "1093–1100 °C", "1093 °C", "10.5 mm/h"]
    expect tooltips(tab) == [1093, 1095, 1100].map(degrees => {
      "On average, 10.5 mm/h at {degrees} °C, from 5 tiles. Middle range 10.5–13.3 mm/h."
    })

    expect tab.is_visible(
      "A range is how the middle half of nearby tiles came out, and many firings will fall outside it."
    )
  })
}

test "a lone range becomes a band when a corrected tile gives its neighbor one" with test_tabs {
  play(() => {
    ann = joined("ann")
    cobalt = tested(ann, hour_tiles([(1080, 6.0), (1090, 12.0), (1100, 15.0)]))
    last = Reading { temperature: fahrenheit(2031), minutes: 60, width: 3.0 }
    tile = reported(ann, cobalt, last)
    tab = ann.open_tab("/recipes/{cobalt}")
    expect tooltips(tab) == [
      "On average, 9.0 mm/h at 1080 °C, from 2 tiles. Too few tiles for a range.",
      "On average, 11.0 mm/h at 1090 °C, from 3 tiles. Middle range 6.0–15.0 mm/h.",
      "On average, 13.5 mm/h at 1100 °C, from 2 tiles. Too few tiles for a range.",
      "On average, 3.0 mm/h at 1110.6 °C, from 1 tile. Too few tiles for a range.",
    ]
    expect tab.count(css(".bar")) == 1 and tab.count(css(".band")) == 0

    // The chart now runs from 1070 to 1120 °C, and from 18.75 mm/h at the top down to 0.
    _ = ann.send(correcting(tile, Reading { ..last, temperature: fahrenheit(2030) }))
    expect becomes_true(15s, () => tab.count(css(".bar")) == 0)
    expect tab.attribute(css(".band"), "points") == "40,20 60,20 60,84 40,68"
    expect tooltips(tab)[2..] == [
      "On average, 10.0 mm/h at 1100 °C, from 3 tiles. Middle range 3.0–15.0 mm/h.",
      "On average, 9.0 mm/h at 1110 °C, from 2 tiles. Too few tiles for a range.",
    ]
  })
}

test "a range follows a tile's removal" with test_tabs {
  play(() => {
    ann = joined("ann")
    cobalt = tested(ann, hour_tiles([
      (1100, 0.0), (1100, 8.0), (1100, 10.0), (1100, 11.0), (1100, 12.0), (1100, 13.0),
      (1100, 14.0),
    ]))
    widest = reported(ann, cobalt, fired(1100, 60, 20.0))
    tab = ann.open_tab("/recipes/{cobalt}")
    expect tooltips(tab)
      == ["On average, 11.0 mm/h at 1100 °C, from 8 tiles. Middle range 10.0–13.0 mm/h."]

    ann.send(Server.tiles.remove(Seen.of(widest)))
    expect becomes_true(15s, () => tab.count(css("circle.tile")) == 7)
    expect tooltips(tab)
      == ["On average, 9.7 mm/h at 1100 °C, from 7 tiles. Middle range 8.0–13.0 mm/h."]
  })
}

test "no band crosses a point without a range, and a plan's chart has room for them all"
    with test_tabs {
  play(() => {
    ann = joined("ann")
    cobalt = tested(ann, hour_tiles([
      (1000, 0.0), (1000, 2.0), (1000, 16.0), (1040, 5.0), (1100, 4.0), (1100, 6.0), (1100, 8.0),
      (1160, 1.0), (1160, 2.0), (1160, 3.0),
    ]))
    tab = ann.open_tab("/plans/{planned(ann, cobalt, [(1100, 60)]).id}")

    // The chart runs from 980 to 1180 °C, and from 20 mm/h at the top down to 0.
    expect ["x", "y", "height"].map(name => tab.attribute(css(".bar"), name) else "")
      == ["10%", "20%", "80%"]
    expect tab.attribute(css(".band"), "points") == "60,60 90,85 90,95 60,80"
  })
}

// ## The numbers of a plan's holds

// Each hold's number is on the chart once, and clear of the other labels, the dots and the axes.
fn expect_readable_numbers(tab: BrowserTab, holds: Int) {
  written = tab.texts(css("text.hold"))
    .flat_map(text => text.split(',').list().filter_map(it => it.trim().to_int()))
  expect written.sorted() == List.filled_by(holds, i => i + 1)

  (labels, plot) = (tab.bounding_boxes(css("text.hold")), tab.bounding_box(css(".plot")))
  expect labels.all(label => is_inside(label, plot))
  expect_apart(labels, others: tab.bounding_boxes(css("circle.hold, .tick")))
}

test "a plan's chart on a phone has the size that hold_labels.stet counts on" with test_tabs {
  play(() => {
    ann = joined("ann")
    tab = ann.open_tab("{saved_plan(ann, close_holds)}{each("", "/edit")}")
    tab.resize(360, tall_screen)
    chart = tab.bounding_box(css(".plot > svg"))
    expect chart.width == 258.0 and chart.height == 176.0
  })
}

test "on any screen, the numbers of close holds can be read" with test_tabs {
  set_time_limit(2m)
  play(() => {
    ann = joined("ann")
    tab = ann.open_tab("{saved_plan(ann, close_holds)}{each("", "/edit")}")
    for width in [390, 640, 960, 1280] {
      tab.resize(width, tall_screen)
      expect tab.texts(css("text.hold")) == ["3", "1, 2, 4"]
      expect_readable_numbers(tab, 4)
    }
  })
}

test "the numbers of twenty holds can be read, however they crowd the chart" with test_tabs {
  set_time_limit(2m)
  play(() => {
    ann = joined("ann")

    // Growth is fastest at the cool end, and falls steeply from there.
    cobalt = tested(ann, [fired(1000, 60, 20.0), fired(1011, 60, 0.0), fired(1200, 60, 9.0)])
    tab = ann.open_tab("/")
    for (first, step, kinds) in [
      (1000, 0, 1), (1200, 0, 1), (1000, 1, 20), (1000, 10, 20), (1000, 11, 2), (1000, 22, 10),
      (1200, -45, 5), (1200, -30, 2),
    ] {
      holds = List.filled_by(20, i => (first + step * (i % kinds), 60))
      tab.visit("/plans/{planned(ann, cobalt, holds).id}")
      for width in [360, 1280] {
        tab.resize(width, 900)
        expect_readable_numbers(tab, 20)
      }
    }
  })
}
