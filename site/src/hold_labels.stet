// Places the numbers of a plan's holds on its chart, so that none covers another or a hold's dot.
// They're fitted to a phone. A wider chart only moves them further apart, so it isn't measured.

// A plan's chart on a screen that's 360 wide, in pixels. Its height is --chart-height in
// site/style.css, and its width is what the paddings around it leave.
const phone_width = 258.0
const chart_height = 176.0

// These pixels go with the holds' dots in growth_chart.stet, and their text in growth_chart.css.
const digit_width = 8.0
const comma_width = 8.0  // with the space after it
const line_height = 16.0
const baseline = 13.0
const dot_radius = 7.0
const from_dot = 9.0
const side_margin = 3.0

// A hold's place on the line, as percentages from the chart's left and top.
pub data Mark { number: Int, x: F64, y: F64 }

// One line of a label. The middle of its baseline is `dx` and `dy` pixels from the place that `x`
// and `y` give.
pub data Line { text: Text, x: F64, y: F64, dx: F64, dy: F64 }

// Part of a phone's chart, in pixels.
data Area { left: F64, right: F64, top: F64, bottom: F64 }

fn Area.overlaps(self, other: Area) -> Bool {
  @left < other.right and other.left < @right and @top < other.bottom and other.top < @bottom
}

type Side = above | below

data Label { marks: List<Mark>, x: F64, lines: List<Line>, text_area: Area, dots_area: Area }

fn Label.overlaps(self, other: Label) -> Bool {
  [@text_area, @dots_area].any(
    own => own.overlaps(other.text_area) or own.overlaps(other.dots_area)
  )
}

// Holds that have no room for a label of their own share the nearest one that's in their way. That
// makes it larger, so it has to be placed again.
pub fn lines_for(marks: [Mark]) -> List<Line> {
  var labels = List<Label>()
  for mark in marks {
    var label = place([mark], labels)
    while nearest_in_the_way(label, labels) is some(i) {
      sharing = labels.remove(i).marks + label.marks
      label = place(sharing, labels)
    }

    labels.push(label)
  }

  labels.flat_map(label => label.lines)
}

fn nearest_in_the_way(label: Label, others: [Label]) -> Int? {
  List
    .filled_by(others.size, i => i)
    .filter(i => others[i].overlaps(label))
    .min_by(i => (others[i].x - label.x).abs())
}

// A label goes above its dots, unless there's only room for it below.
fn place(marks: [Mark], others: [Label]) -> Label {
  (above, below) = (label_for(marks, :above), label_for(marks, :below))
  fits_below = below.text_area.bottom <= chart_height and not others.any(it => it.overlaps(below))
  if fits_below and others.any(it => it.overlaps(above)) { below } else { above }
}

// A label is centered on its dots, and moves sideways if it would leave the chart.
fn label_for(marks: [Mark], side: Side) -> Label {
  require marks.size > 0

  (left, right) = extent(marks.map(mark => mark.x))
  (top, bottom) = extent(marks.map(mark => mark.y))
  texts = wrapped(marks.map(mark => mark.number).sorted())
  (_, widest) = extent(texts.map(width_of))
  (x, reach) = ((left + right) / 2.0, widest / 2.0 + side_margin)
  center = min(max(across(x), reach), phone_width - reach)
  height = line_height * F64(texts.size)
  (y, start) = if side is :above { (top, -from_dot - height) } else { (bottom, from_dot) }

  Label {
    marks,
    x,
    lines: List.filled_by(texts.size, i => Line {
      text: texts[i],
      x,
      y,
      dx: center - across(x),
      dy: start + line_height * F64(i) + baseline,
    }),
    text_area: Area {
      left: center - reach,
      right: center + reach,
      top: down(y) + start,
      bottom: down(y) + start + height,
    },
    dots_area: Area {
      left: across(left) - dot_radius,
      right: across(right) + dot_radius,
      top: down(top) - dot_radius,
      bottom: down(bottom) + dot_radius,
    },
  }
}

// There's room for two lines above the highest point, and they're enough for `max_holds` numbers.
fn wrapped(numbers: [Int]) -> List<Text> {
  per_line = if numbers.size <= 4 { 4 } else { numbers.size.ceil_div(2) }
  numbers.chunks(per_line).map(line => line.map(number => "{number}").join(", "))
}

fn width_of(text: Str) -> F64 {
  digit_width * F64(text.bytes.count(c => c.is_digit()))
    + comma_width * F64(text.bytes.count(c => c == ','))
}

fn across(percent: F64) -> F64 { percent * phone_width / 100.0 }
fn down(percent: F64) -> F64 { percent * chart_height / 100.0 }

fn extent(values: [F64]) -> (F64, F64) {
  require values.size > 0

  var least = values[0], most = values[0]
  for value in values { (least, most) = (min(least, value), max(most, value)) }
  (least, most)
}
