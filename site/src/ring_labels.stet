// Places the numbers of a crystal's rings, so that they hide neither each other nor the rings.
// Lengths are in the drawing's units, from the crystal's center.
import ../../share/crystal { max_holds }
import ./crystal_frame { half_side }

// These go with the text and the lines in crystal_drawing.css.
pub const label_radius = 4.5
const digit_width = 3.8
const least_for_a_number = 2.0 * label_radius + 1.0
const least_for_a_dot = 2.0

// The rings of the holds from `first` to `last`, and the radii between which they lie.
pub data Band { first: Int, last: Int, inner: F64, outer: F64 }

fn Band.thickness(self) -> F64 { @outer - @inner }
fn Band.middle(self) -> F64 { (@inner + @outer) / 2.0 }

fn Band.text(self) -> Text {
  if @first == @last { "{@first}" } else { "{@first}–{@last}" }
}

// `x` and `y` are its center. It has a line to its rings unless it's on them.
pub data Label { text: Text, x: F64, y: F64, width: F64, line_to: Tip? = none }

pub data Tip { x: F64, y: F64, has_dot: Bool }

// `rings` has a band for each ring that's drawn, from the center outward.
pub fn labels_for(rings: [Band]) -> List<Label> {
  edge = rings.last()?.outer else 0.0
  share_thin(rings).map(band => {
    has_room = band.first == band.last and band.thickness() >= least_for_a_number
    if has_room { on_its_ring(band) } else { beside_the_crystal(band, edge) }
  })
}

// Neighbors that are too thin to point at one by one become one band.
fn share_thin(rings: [Band]) -> List<Band> {
  var bands = List<Band>(), follows_thin = false
  for ring in rings {
    is_thin = ring.thickness() < least_for_a_dot
    if is_thin and follows_thin and bands.pop() is some(earlier) {
      bands.push(Band { ..earlier, last: ring.last, outer: ring.outer })
    } else {
      bands.push(ring)
    }

    follows_thin = is_thin
  }

  bands
}

// These labels are wholly within their own rings, in a row to the left, where no line goes.
fn on_its_ring(band: Band) -> Label {
  x = if band.inner == 0.0 { 0.0 } else { -band.middle() }
  Label { text: band.text(), x, y: 0.0, width: 2.0 * label_radius }
}

// Each hold that a plan can have gets a direction of its own. They fan out clockwise from the top
// to the bottom, over this many radians, which keeps clear of the scale bar.
const fan = 4.0
const angle_per_hold = fan / F64(max_holds)

// Labels stand around a circle at least this large, even for a smaller crystal. On it, neighboring
// directions are a label's diagonal apart.
const label_diagonal = 12.8
const least_circle = label_diagonal / angle_per_hold

const gap_from_circle = 2.0
const gap_from_side = 1.0

// If `max_holds` grows until this fails, the labels need another layout.
expect least_circle + gap_from_circle + 2.0 * label_radius + gap_from_side <= half_side

fn beside_the_crystal(band: Band, edge: F64) -> Label {
  middle_hold = F64(band.first + band.last) / 2.0
  angle = (middle_hold - 1.0) * angle_per_hold - fan / 2.0
  (across, down) = (angle.cos(), angle.sin())
  distance = max(edge, least_circle) + gap_from_circle + label_radius
  width = 2.0 * label_radius + digit_width * F64(max(band.text().char_count() - 2, 0))
  x = (distance + width / 2.0 - label_radius) * across

  // A dot could hide a tiny eye, so its line stops at its edge.
  is_eye = band.inner == 0.0 and (band.first < band.last or band.thickness() < least_for_a_dot)
  reach = if is_eye { band.outer } else { band.middle() }
  Label {
    text: band.text(),
    x: min(x, half_side - gap_from_side - width / 2.0),
    y: distance * down,
    width,
    line_to: Tip { x: reach * across, y: reach * down, has_dot: not is_eye },
  }
}
