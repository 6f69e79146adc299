// Each ring is given by how far it reaches from the center. One that adds nothing isn't drawn.
fn bands_to(edges: [F64]) -> List<Band> {
  List
    .filled_by(edges.size, i => {
      Band { first: i + 1, last: i + 1, inner: edges.get(i - 1) else 0.0, outer: edges[i] }
    })
    .filter(band => band.outer > band.inner)
}

fn described(edges: [F64]) -> List<Text> {
  labels_for(bands_to(edges))
    .map(label => if label.line_to is none { copy label.text } else { "{label.text} off" })
}

test "a number stays on a wide ring, moves off a narrow one, and is shared by thin neighbors" {
  expect described([]).is_empty()
  expect described([10.0, 19.9, 70.0]) == ["1", "2 off", "3"]
  expect described([1.0, 2.0, 4.0, 4.5, 70.0]) == ["1–2 off", "3 off", "4 off", "5"]
  expect described([0.0, 30.0, 31.0, 31.0, 32.0, 32.0]) == ["2", "3–5 off"]
}

// A ring adds nothing, or else a power of two, so that hairlines lie beside wide rings.
type Power = Int where 0 <= it <= 12
type Powers = List<Power?> where it.size <= max_holds

// A drawing's frame leaves its crystal a radius of at most 87.
type Radius = Int where 1 <= it <= 87

fn scaled(powers: Powers, radius: Radius) -> List<Band> {
  gains = powers.map(power => power.map(it => Int(2).pow(it)) else 0)
  total = F64(max(gains.sum(), 1))
  bands_to(List.filled_by(gains.size, i => F64(gains[..i + 1].sum()) / total * F64(radius)))
}

test "labels are apart, inside the drawing and out of the scale bar's corner" (
  powers: Powers,
  radius: Radius,
) {
  labels = labels_for(scaled(powers, radius))
  for i, label in labels {
    expect label.x.abs() + label.width / 2.0 < 100.0 and label.y.abs() + label_radius < 100.0
    expect label.x - label.width / 2.0 > -45.0 or label.y + label_radius < 80.0
    for other in labels[..i] {
      expect (label.x - other.x).abs() > (label.width + other.width) / 2.0 + 0.4
        or (label.y - other.y).abs() > 2.0 * label_radius + 0.4
    }
  }
}

test "a label is on its own ring or points at its own rings, and the lines hide little of any" (
  powers: Powers,
  radius: Radius,
) {
  rings = scaled(powers, radius)
  labels = labels_for(rings)
  for ring in rings {
    own = labels.filter(label => names(label, ring))
    expect own.size == 1
    named = rings.filter(other => names(own[0], other))
    (x, y) = if own[0].line_to is some(tip) { (tip.x, tip.y) } else { (own[0].x, own[0].y) }
    expect named[0].inner <= x.hypot(y) + 1e-9 and x.hypot(y) - 1e-9 <= named[named.size - 1].outer

    // A line is 0.9 wide with its outline, and a dot is 1.75.
    var hidden = 0.0
    for tip in labels.filter_map(label => label.line_to) {
      from_center = tip.x.hypot(tip.y)
      if tip.has_dot and (from_center - ring.middle()).abs() < 0.875 {
        hidden += 1.75
      } else if from_center < ring.middle() {
        hidden += 0.9
      }
    }

    expect hidden < 0.4 * 6.28 * ring.middle()
  }
}

fn names(label: Label, ring: Band) -> Bool {
  (first, last) = label.text.cut_text("–")
  first.to_int() is some(from)
    and (last else first).to_int() is some(to)
    and from <= ring.first <= to
}
