// These measure the rings' numbers in a real browser.
import random
import test_tabs { BoundingBox, BrowserTab, css }
import server/scenarios
import ../share/samples { fired, three_three_and_one }
import ./helpers/layout { expect_apart, is_inside, tall_screen }
import ./helpers/page { number_in }
import ./helpers/setup { joined, planned, tested }
import ./main { play }

with scenarios

// The first and last numbers of a label such as "3" or "1–4".
fn ends_of(label: Str) -> (Int, Int) {
  (first, last) = label.cut_text("–")
  (first.to_int() else panic("no number"), (last else first).to_int() else panic("no number"))
}

// How much of the ring between two radii, in the drawing's units, is clear of the labels' boxes.
fn share_in_view(drawing: BoundingBox, inner: F64, outer: F64, labels: [BoundingBox]) -> F64 {
  var clear = 0
  for i in 0..400 {
    // The points are spread evenly over the ring's area, as a sunflower's seeds are.
    radius = (inner * inner + (outer * outer - inner * inner) * (F64(i) + 0.5) / 400.0).sqrt()
    angle = F64(i) * 2.39996
    point = BoundingBox {
      x: drawing.x + drawing.width * (0.5 + radius * angle.cos() / 200.0),
      y: drawing.y + drawing.height * (0.5 + radius * angle.sin() / 200.0),
      width: 0.0,
      height: 0.0,
    }

    if not labels.any(label => is_inside(point, label)) { clear += 1 }
  }

  F64(clear) / 400.0
}

// `drawn` has the numbers of the holds that leave a ring.
fn expect_readable_rings(tab: BrowserTab, drawn: [Int]) {
  named = tab.texts(css(".ring-number")).map(ends_of)
  expect named.all(((first, last)) => drawn.has(first) and drawn.has(last))
  expect drawn.all(number => named.count(((first, last)) => first <= number <= last) == 1)

  (drawing, bar) = (tab.bounding_box(css(".crystal")), tab.bounding_box(css(".scale-bar")))
  labels = tab.bounding_boxes(css(".ring-number"))
  expect labels.all(label => is_inside(label, drawing))
  expect_apart(labels, others: [bar])

  expect tab.count(css(".ring")) == drawn.size
  var inner = 0.0
  for i in reverse 0..drawn.size {
    outer = number_in(tab, ".ring:nth-of-type({i + 1})", "r")
    expect share_in_view(drawing, inner, outer, labels) >= 0.5
    inner = outer
  }
}

const small_eye: List<(Int, Int)> = [(1080, 5), (1040, 10), (1080, 5), (1040, 10), (1080, 240)]

fn slow_cooling() -> List<(Int, Int)> { List.filled_by(19, i => (1130 - 5 * i, 10)) }

test "the numbers of a small eye and of nineteen thin rings leave them in view" with test_tabs {
  set_time_limit(3m)
  (steps, across) = each((small_eye, "56.2 mm across"), (slow_cooling(), "28.6 mm across"))
  play(() => {
    ann = joined("ann")
    plan = planned(ann, tested(ann, three_three_and_one()), steps)
    tab = ann.open_tab("/plans/{plan.id}{each("", "/edit")}")
    expect tab.is_visible(across)
    for width in [390, 1280] {
      tab.resize(width, tall_screen)
      expect_readable_rings(tab, List.filled_by(steps.size, i => i + 1))
    }
  })
}

// Some plans have holds of much the same length, and others from a minute to 34 hours. Nothing
// grows at 1170 °C, and 1200 °C is untested.
fn draw_holds(edit numbers: random.Rng) -> List<(Int, Int)> {
  var steps: List<(Int, Int)> = [(1080, 1 + numbers.below(60))]
  spread = 1 + numbers.below(11)
  for _ in 0..min(numbers.below(26), 19) {
    degrees = [1040, 1060, 1080, 1105, 1130, 1170, 1200][numbers.below(7)]
    minutes = (1 + numbers.below(2)) << numbers.below(spread)
    steps.insert(numbers.below(steps.size + 1), (degrees, minutes))
  }

  steps
}

test "whatever the holds, each ring has one number that can be read, and is half in view"
    with test_tabs {
  set_time_limit(5m)
  play(() => {
    ann = joined("ann")
    cobalt = tested(ann, three_three_and_one() + [fired(1170, 60, 0.0)])
    tab = ann.open_tab("/")
    tab.resize(390, tall_screen)
    var numbers = random.new(1)
    for _ in 0..40 {
      steps = draw_holds(edit numbers)
      tab.visit("/plans/{planned(ann, cobalt, steps).id}")
      holds = List.filled_by(steps.size, i => i + 1)
      expect_readable_rings(tab, holds.filter(number => steps[number - 1].0 < 1170))
    }
  })
}
