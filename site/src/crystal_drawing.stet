// A predicted crystal, drawn to scale on a square of its glaze.
import random
import ../../share/crystal { Crystal, Ring }
import ../../share/recipe { Colorant }
import ./axis { round_up, short }
import ./crystal_frame { frame_for, half_side, radius, side }
import ./figures
import ./ring_labels { Band, label_radius }

// How hot a ring's hold is among the plan's predicted ones, from 0 to 100. This only chooses its
// shade.
fn warmth(crystal: Crystal, ring: Ring) -> Int {
  heats = crystal.rings.filter(it => it.rate is not none).map(it => Int(it.hold.temperature.heat()))
  (some(coolest), some(hottest)) = (heats.min(), heats.max()) else return 50
  if coolest == hottest { return 50 }
  (ring.hold.temperature.heat() - coolest) * 100 / (hottest - coolest)
}

// A glaze crystal is made of fine needles that fan out from its center. This path fills a circle
// as wide as the drawing with them, and is scaled down to the crystal.
const needles = scatter_needles()
const needle_count = 320
const farthest_start = 0.75 * half_side

// The dark needles are the pale ones again, turned by this many degrees.
const shade_turn = 100

fn scatter_needles() -> Text {
  var numbers = random.new(1), path = ""
  for _ in 0..needle_count {
    path += needle(numbers.float() * full_turn, numbers.float() * farthest_start)
  }

  path
}

const full_turn = 6.283

fn needle(angle: F64, start: F64) -> Text {
  (x, y) = (angle.cos(), angle.sin())
  "M{short(x * start)} {short(y * start)}L{short(x * half_side)} {short(y * half_side)}"
}

pub fn describe(crystal: Crystal) -> Text {
  match crystal.final_width() {
    some(0) => "No growth predicted"
    some(width) => "{figures.width(width)} across"
    none => "Final width unknown"
  }
}

pub view CrystalDrawing(crystal: Crystal, colorant: Colorant, is_numbered: Bool = false) {
  live frame = frame_for(crystal)

  // An untested first hold is marked at the center, where it has to clear the first ring's number.
  live least_mark = if is_numbered { label_radius + 3.0 } else { 2.0 }

  <svg
    class="crystal glaze-{colorant.name}"
    viewBox="{short(-half_side)} {short(-half_side)} {short(side)} {short(side)}"
    role="img"
    aria-label="The predicted crystal. {describe(crystal)}."
  >
    // Each disc is painted over the next wider one, which leaves a ring of that showing.
    for i, ring in reverse crystal.rings key i {
      if ring.outer > ring.inner {
        <circle
          class="ring"
          r={short(radius(ring.outer, @frame))}
          style.--warmth="{warmth(crystal, ring)}%"
        />
      }
    }
    if crystal.drawn_width() > 0 {
      <g class="needles" transform="scale({radius(crystal.drawn_width(), @frame) / half_side})">
        <path class="glint" d={needles}/>
        <path class="shade" d={needles} transform="rotate({shade_turn})"/>
      </g>
      for i, ring in crystal.rings key i {
        if ring.rate is none {
          <circle class="unknown" r={short(max(radius(ring.outer, @frame), @least_mark))}/>
        }
      }
      if is_numbered { <RingNumbers rings={crystal.rings} frame={@frame}/> }
      <ScaleBar frame={@frame}/>
    } else {
      <text class="blank">
        if crystal.final_width() is none { "No prediction" } else { "No growth" }
      </text>
    }
  </svg>
}

fn bands(rings: [Ring], frame: F64) -> List<Band> {
  var drawn = List<Band>()
  for i, ring in rings {
    if ring.outer == ring.inner { continue }
    (inner, outer) = (radius(ring.inner, frame), radius(ring.outer, frame))
    drawn.push(Band { first: i + 1, last: i + 1, inner, outer })
  }

  drawn
}

view RingNumbers(rings: List<Ring>, frame: F64) {
  for label in ring_labels.labels_for(bands(rings, frame)) key label.text {
    if label.line_to is some(tip) {
      line = "M{short(label.x)} {short(label.y)}L{short(tip.x)} {short(tip.y)}"
      <g class="pointer">
        <path class="outline" d={line}/>
        <path d={line}/>
        if tip.has_dot { <circle cx={short(tip.x)} cy={short(tip.y)} r="0.7"/> }
      </g>
    }
    <g class="ring-number" transform="translate({short(label.x)} {short(label.y)})">
      <rect
        x={short(-label.width / 2.0)}
        y={short(-label_radius)}
        width={short(label.width)}
        height={short(2.0 * label_radius)}
        rx={short(label_radius)}
      />
      <text>{label.text}</text>
    </g>
  }
}

// The scale bar starts this far from the drawing's left and bottom edges.
const bar_margin = 8.0

view ScaleBar(frame: F64) {
  millimeters = round_up(frame / 12.0)
  from_center = short(half_side - bar_margin)

  <g class="scale-bar" transform="translate(-{from_center} {from_center})">
    <rect width={short(millimeters / frame * side)} height="1"/>
    <text y="-3">"{short(millimeters)} mm"</text>
  </g>
}
