// The drawing of a plan's crystal. These measure its rings, and read back their shades and numbers.
import random
import test_tabs { BoundingBox, BrowserTab, css }
import server/scenarios
import ../share/samples { fired, slow_fast_and_bare, three_three_and_one }
import ./helpers/layout { expect_apart, expect_figures_fit, is_inside, tall_screen }
import ./helpers/page { expect_shown, measured, number_in }
import ./helpers/setup { joined, listed, planned, saved_plan, tested }
import ./main { play }

with scenarios

// ## Rings

test "a plan's rings are drawn to scale, and agree with its figures" with test_tabs {
  play(() => {
    ann = joined("ann")
    plan = planned(ann, tested(ann, slow_fast_and_bare()), [
      (1100, 90), (1000, 15), (1050, 45), (1100, 10),
    ])
    tab = ann.open_tab("/plans/{plan.id}")
    expect measured(tab) == ["27.0", "25.0", "19.0", "18.0"]
    expect tab.is_visible("27.0 mm across") and tab.is_visible("4 holds, 2 h 40 min")
    expect tab.texts(css("tbody tr")) == [
      "1 1100 °C 1 h 30 min 12.0 mm/h +18.0 mm Too few tiles near 1100 °C for a range From 1 tile, none bare 18.0 mm",
      "2 1000 °C 15 min 4.0 mm/h +1.0 mm Too few tiles near 1000 °C for a range From 1 tile, none bare 19.0 mm",
      "3 1050 °C 45 min 8.0 mm/h +6.0 mm Too few tiles near 1000 °C and 1100 °C for a range From 2 tiles, none bare 25.0 mm",
      "4 1100 °C 10 min 12.0 mm/h +2.0 mm Too few tiles near 1100 °C for a range From 1 tile, none bare 27.0 mm",
    ]

    // The chart runs from 980 to 1180 °C, and from 15 mm/h at the top down to 0.
    mark = css("text.hold", text: "1, 4")
    expect tab.attribute(mark, "x") == "60%" and tab.attribute(mark, "y") == "20%"
  })
}

test "a crystal of any size fits its drawing, and hotter holds are paler" with test_tabs {
  play(() => {
    ann = joined("ann")
    plan = planned(ann, tested(ann, slow_fast_and_bare()), [
      (1100, each(1, 90, 2880)), (1000, 1), (1025, 1),
    ])
    tab = ann.open_tab("/plans/{plan.id}")
    expect 50.0 < number_in(tab, ".ring:first-of-type", "r") < 100.0
    for i, warmth in [25, 0, 100] {
      style = tab.attribute(css(".ring:nth-of-type({i + 1})"), "style") else ""
      expect style.contains("--warmth: {warmth}%")
    }
  })
}

test "a plan with nothing to draw says why" with test_tabs {
  play(() => {
    ann = joined("ann")
    tab = ann.open_tab("/plans/{planned(ann, tested(ann, slow_fast_and_bare()), [(1160, 60)]).id}")
    expect tab.is_visible("No growth predicted") and tab.count(css(".ring")) == 0
    tab.visit("/plans/{planned(ann, listed("Iron"), [(1100, 60)]).id}")
    expect tab.has_text(css(".prediction"), "Iron has no test tiles yet")
      and tab.count(css(".ring")) == 0
  })
}

const untested_at_both_ends: List<(Int, Int)> = [(1270, 60), (1080, 60), (1040, 60), (980, 60)]

fn shades(tab: BrowserTab) -> List<Text?> {
  List.filled_by(
    tab.count(css(".ring")),
    i => tab.attribute(css(".ring:nth-of-type({i + 1})"), "style"),
  )
}

test "untested holds don't change the rings' shades" with test_tabs {
  play(() => {
    ann = joined("ann")
    cobalt = tested(ann, three_three_and_one())
    tab = ann.open_tab("/plans/{planned(ann, cobalt, untested_at_both_ends).id}")
    alone = ann.open_tab("/plans/{planned(ann, cobalt, [(1080, 60), (1040, 60)]).id}")
    expect shades(tab).size == 2 and shades(tab) == shades(alone)
  })
}

test "on a phone, every figure, dashed mark and ring's number can be seen" with test_tabs {
  set_time_limit(2m)
  play(() => {
    ann = joined("ann")
    tab = ann.open_tab("{saved_plan(ann, untested_at_both_ends)}{each("", "/edit")}")
    tab.resize(390, tall_screen)
    expect_shown(
      tab,
      ["No prediction", "+13.0 mm", "+6.0 mm", "No prediction"],
      ["Range 10.0–17.0 mm From 3 tiles, none bare", "Range 4.0–8.0 mm From 3 tiles, none bare"],
      "Final width unknown",
      none,
    )

    expect_figures_fit(tab, 390, also: [".hold-row input"])

    // The first mark goes around the center's number, and the last around both numbers.
    expect tab.texts(css(".ring-number")) == ["2", "3"]
    (marks, numbers) =
      (tab.bounding_boxes(css(".unknown")), tab.bounding_boxes(css(".ring-number")))
    expect marks.size == 2 and is_inside(numbers[0], marks[0], margin: 3.0)
    expect not numbers[1].overlaps(marks[0]) and is_inside(numbers[1], marks[1])
  })
}

// ## The rings' numbers

// The first and last numbers of a label such as "3" or "1–4".
fn ends_of(label: Str) -> (Int, Int) {
  (first, last) = label.cut_text("–")
  (first.to_int() else panic("no number"), (last else first).to_int() else panic("no number"))
}

// How much of the ring between two radii, in the drawing's units, is clear of the labels' boxes.
fn share_in_view(drawing: BoundingBox, inner: F64, outer: F64, labels: [BoundingBox]) -> F64 {
  var clear = 0
  for i in 0..400 {
    // The points are spread evenly over the ring's area, as a sunflower's seeds are.
    radius = (inner * inner + (outer * outer - inner * inner) * (F64(i) + 0.5) / 400.0).sqrt()
    angle = F64(i) * 2.39996
    point = BoundingBox {
      x: drawing.x + drawing.width * (0.5 + radius * angle.cos() / 200.0),
      y: drawing.y + drawing.height * (0.5 + radius * angle.sin() / 200.0),
      width: 0.0,
      height: 0.0,
    }

    if not labels.any(label => is_inside(point, label)) { clear += 1 }
  }

  F64(clear) / 400.0
}

// `drawn` has the numbers of the holds that leave a ring.
fn expect_readable_rings(tab: BrowserTab, drawn: [Int]) {
  named = tab.texts(css(".ring-number")).map(ends_of)
  expect named.all(((first, last)) => drawn.has(first) and drawn.has(last))
  expect drawn.all(number => named.count(((first, last)) => first <= number <= last) == 1)

  (drawing, bar) = (tab.bounding_box(css(".crystal")), tab.bounding_box(css(".scale-bar")))
  labels = tab.bounding_boxes(css(".ring-number"))
  expect labels.all(label => is_inside(label, drawing))
  expect_apart(labels, others: [bar])

  expect tab.count(css(".ring")) == drawn.size
  var inner = 0.0
  for i in reverse 0..drawn.size {
    outer = number_in(tab, ".ring:nth-of-type({i + 1})", "r")
    expect share_in_view(drawing, inner, outer, labels) >= 0.5
    inner = outer
  }
}

const small_eye: List<(Int, Int)> = [(1080, 5), (1040, 10), (1080, 5), (1040, 10), (1080, 240)]

fn slow_cooling() -> List<(Int, Int)> { List.filled_by(19, i => (1130 - 5 * i, 10)) }

test "the numbers of a small eye and of nineteen thin rings leave them in view" with test_tabs {
  set_time_limit(3m)
  (steps, across) = each((small_eye, "56.2 mm across"), (slow_cooling(), "28.6 mm across"))
  play(() => {
    ann = joined("ann")
    tab = ann.open_tab("{saved_plan(ann, steps)}{each("", "/edit")}")
    expect tab.is_visible(across)
    for width in [390, 1280] {
      tab.resize(width, tall_screen)
      expect_readable_rings(tab, List.filled_by(steps.size, i => i + 1))
    }
  })
}

// Some plans have holds of much the same length, and others from a minute to 34 hours. Nothing
// grows at 1170 °C, and 1200 °C is untested.
fn draw_holds(edit numbers: random.Rng) -> List<(Int, Int)> {
  var steps: List<(Int, Int)> = [(1080, 1 + numbers.below(60))]
  spread = 1 + numbers.below(11)
  for _ in 0..min(numbers.below(26), 19) {
    degrees = [1040, 1060, 1080, 1105, 1130, 1170, 1200][numbers.below(7)]
    minutes = (1 + numbers.below(2)) << numbers.below(spread)
    steps.insert(numbers.below(steps.size + 1), (degrees, minutes))
  }

  steps
}

test "whatever the holds, each ring has one number that can be read, and is half in view"
    with test_tabs {
  set_time_limit(5m)
  play(() => {
    ann = joined("ann")
    cobalt = tested(ann, three_three_and_one() + [fired(1170, 60, 0.0)])
    tab = ann.open_tab("/")
    tab.resize(390, tall_screen)
    var numbers = random.new(1)
    for _ in 0..40 {
      steps = draw_holds(edit numbers)
      tab.visit("/plans/{planned(ann, cobalt, steps).id}")
      holds = List.filled_by(steps.size, i => i + 1)
      expect_readable_rings(tab, holds.filter(number => steps[number - 1].0 < 1170))
    }
  })
}
