// Places the numbers of a crystal's rings, so that they hide neither each other nor the rings.
// Lengths are in the drawing's units, which run from -100 to 100 with the crystal's center at 0.

// These go with the text and the lines in crystal_drawing.css.
pub const label_radius = 4.5
const digit_width = 3.8
const least_for_a_number = 2.0 * label_radius + 1.0
const least_for_a_dot = 2.0

// The rings of the holds from `first` to `last`, and the radii between which they lie.
pub data Band { first: Int, last: Int, inner: F64, outer: F64 }

fn Band.thickness(self) -> F64 { @outer - @inner }
fn Band.middle(self) -> F64 { (@inner + @outer) / 2.0 }

fn Band.text(self) -> Text {
  if @first == @last { "{@first}" } else { "{@first}–{@last}" }
}

// `x` and `y` are its center. It has a line to its rings unless it's on them.
pub data Label { text: Text, x: F64, y: F64, width: F64, line_to: Tip? = none }

pub data Tip { x: F64, y: F64, has_dot: Bool }

// `rings` has a band for each ring that's drawn, from the center outward.
pub fn labels_for(rings: [Band]) -> List<Label> {
  edge = rings.last()?.outer else 0.0
  share_thin(rings).map(band => {
    has_room = band.first == band.last and band.thickness() >= least_for_a_number
    if has_room { on_its_ring(band) } else { beside_the_crystal(band, edge) }
  })
}

// Neighbors that are too thin to point at one by one become one band.
fn share_thin(rings: [Band]) -> List<Band> {
  var bands = List<Band>(), follows_thin = false
  for ring in rings {
    is_thin = ring.thickness() < least_for_a_dot
    if is_thin and follows_thin and bands.pop() is some(earlier) {
      bands.push(Band { ..earlier, last: ring.last, outer: ring.outer })
    } else {
      bands.push(ring)
    }

    follows_thin = is_thin
  }

  bands
}

// These labels are wholly within their own rings, in a row to the left, where no line goes.
fn on_its_ring(band: Band) -> Label {
  x = if band.inner == 0.0 { 0.0 } else { -band.middle() }
  Label { text: band.text(), x, y: 0.0, width: 2.0 * label_radius }
}

// Each of the twenty holds has a direction of its own, clockwise from the top to the bottom, which
// keeps clear of the scale bar. The labels stay far enough out for those to part them.
fn beside_the_crystal(band: Band, edge: F64) -> Label {
  angle = F64(band.first + band.last - 2) / 2.0 * 0.2 - 2.0
  (across, down) = (angle.cos(), angle.sin())
  distance = max(edge, 64.0) + 2.0 + label_radius
  width = 2.0 * label_radius + digit_width * F64(max(band.text().char_count() - 2, 0))
  x = (distance + width / 2.0 - label_radius) * across

  // A dot could hide a tiny eye, so its line stops at its edge.
  is_eye = band.inner == 0.0 and (band.first < band.last or band.thickness() < least_for_a_dot)
  reach = if is_eye { band.outer } else { band.middle() }
  Label {
    text: band.text(),
    x: min(x, 99.0 - width / 2.0),
    y: distance * down,
    width,
    line_to: Tip { x: reach * across, y: reach * down, has_dot: not is_eye },
  }
}
