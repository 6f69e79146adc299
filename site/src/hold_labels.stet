// Places the numbers of a plan's holds on its chart, so that none covers another or a hold's dot.
// They're fitted to a phone. A wider chart only moves them further apart, so it isn't measured.

// These are in pixels, and go with the plan's chart and its text in the style sheets.
const phone_width = 258.0
const chart_height = 176.0
const digit_width = 8.0
const comma_width = 8.0  // with the space after it
const line_height = 15.0
const dot_radius = 7.0
const above_dot = 12.0
const side_margin = 3.0

// A hold's place on the line, as percentages from the chart's left and top.
pub data Mark { number: Int, x: F64, y: F64 }

// One line of a label. It's centered `dx` and `dy` pixels from the place that `x` and `y` give.
pub data Line { text: Text, x: F64, y: F64, dx: F64, dy: F64 }

// What a label and its dots cover on a phone, in pixels.
data Area { left: F64, right: F64, top: F64, bottom: F64 }

fn Area.overlaps(self, other: Area) -> Bool {
  @left < other.right and other.left < @right and @top < other.bottom and other.top < @bottom
}

data Label { marks: List<Mark>, lines: List<Line>, area: Area }

// Holds that would run together share a label. That's larger, so it may then take in others.
pub fn lines_for(marks: [Mark]) -> List<Line> {
  var labels = List<Label>()
  for mark in marks {
    var label = label_for([mark])
    while labels.find_where(other => other.area.overlaps(label.area)) is some(i) {
      label = label_for(labels.remove(i).marks + label.marks)
    }

    labels.push(label)
  }

  labels.flat_map(label => label.lines)
}

// A label is above the middle of its dots, and moves sideways if it would leave the chart.
fn label_for(marks: [Mark]) -> Label {
  require marks.size > 0

  (left, right) = extent(marks.map(mark => mark.x))
  (top, bottom) = extent(marks.map(mark => mark.y))
  texts = wrapped(marks.map(mark => mark.number).sorted())
  (_, widest) = extent(texts.map(width_of))
  (x, reach) = ((left + right) / 2.0, widest / 2.0 + side_margin)
  center = min(max(across(x), reach), phone_width - reach)

  Label {
    marks,
    lines: List.filled_by(texts.size, i => Line {
      text: texts[i],
      x,
      y: top,
      dx: center - across(x),
      dy: -above_dot - line_height * F64(texts.size - 1 - i),
    }),
    area: Area {
      left: min(center - reach, across(left) - dot_radius),
      right: max(center + reach, across(right) + dot_radius),
      top: down(top) - above_dot - line_height * F64(texts.size),
      bottom: down(bottom) + dot_radius,
    },
  }
}

// There's room for two lines above the highest point, and they're enough for all twenty holds.
fn wrapped(numbers: [Int]) -> List<Text> {
  per_line = if numbers.size <= 4 { 4 } else { numbers.size.ceil_div(2) }
  numbers.chunks(per_line).map(line => line.map(number => "{number}").join(", "))
}

fn width_of(text: Str) -> F64 {
  digit_width * F64(text.bytes.count(c => c.is_digit()))
    + comma_width * F64(text.bytes.count(c => c == ','))
}

fn across(percent: F64) -> F64 { percent * phone_width / 100.0 }
fn down(percent: F64) -> F64 { percent * chart_height / 100.0 }

fn extent(values: [F64]) -> (F64, F64) {
  require values.size > 0

  var least = values[0], most = values[0]
  for value in values { (least, most) = (min(least, value), max(most, value)) }
  (least, most)
}
