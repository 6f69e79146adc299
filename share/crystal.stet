// The crystal that a plan's holds are predicted to grow.
import ./growth
import ./pools { Curve }
import ./reading { Minutes, Rate }
import ./temperature { Temperature }

// The id tells a hold from the others in its plan while they're being edited.
pub data Hold { key id: Int, temperature: Temperature, minutes: Minutes }

pub const max_holds = 20

pub type Holds = List<Hold>
  where 1 <= it.size <= max_holds and has_distinct_ids(it), "A plan has from 1 to 20 holds."

fn has_distinct_ids(holds: [Hold]) -> Bool { Set.of(holds.map(hold => hold.id)).size == holds.size }

// The width that it adds at this rate, in micrometers.
pub fn Hold.gain_at(self, rate: Rate) -> Int {
  claim reading.is_rounded_up(result, rate * @minutes, 60)

  (rate * @minutes).ceil_div(60)
}

// What one hold adds. `inner` and `outer` are the crystal's width before and after it, in
// micrometers. `rate` is none if the hold is outside the tested temperatures.
pub data Ring { hold: Hold, rate: Rate?, inner: Int, outer: Int }

// The rings run from the center outward.
pub data Crystal { rings: List<Ring> }

pub fn predict(curve: Curve, holds: [Hold]) -> Crystal {
  claim result.is_predicted_by(curve, holds)

  // However short a hold is, it leaves a ring if anything grows at its temperature.
  claim result.rings.all(ring => (ring.outer > ring.inner) == ((ring.rate else 0) > 0))

  var rings = List<Ring>()
  for hold in holds {
    rate = growth.rate_at(curve, hold.temperature.heat())
    inner = rings.last()?.outer else 0
    gain = if rate is some(per_hour) { hold.gain_at(per_hour) } else { 0 }
    rings.push(Ring { hold, rate, inner, outer: inner + gain })
  }

  Crystal { rings }
}

// Each hold has one ring, in the order that they're fired.
pub spec fn Crystal.is_predicted_by(self, curve: Curve, holds: [Hold]) -> Bool {
  @rings.size == holds.size
    and is_concentric(@rings)
    and every i, ring in @rings { ring.hold == holds[i] and is_grown_by(curve, ring) }
}

// A ring is as wide as its hold's time at the curve's rate, to within a micrometer.
spec fn is_grown_by(curve: Curve, ring: Ring) -> Bool {
  ring.rate == growth.rate_at(curve, ring.hold.temperature.heat()) and match ring.rate {
    some(rate) => reading.is_rounded_up(ring.outer - ring.inner, rate * ring.hold.minutes, 60)
    none => ring.outer == ring.inner
  }
}

// The rings start at the center, and never shrink, overlap or leave a gap.
spec fn is_concentric(rings: [Ring]) -> Bool {
  every i, ring in rings {
    ring.inner <= ring.outer and ring.inner == (if i == 0 { 0 } else { rings[i - 1].outer })
  }
}

// The width of the rings that have a prediction.
pub fn Crystal.drawn_width(self) -> Int {
  claim if is_concentric(@rings) { result == @rings.sum(ring => ring.outer - ring.inner) }

  prove if is_concentric(@rings) {
    every i in 0..@rings.size {
      @rings[i].outer == @rings[..i + 1].sum(ring => ring.outer - ring.inner)
    }
  }

  @rings.last()?.outer else 0
}

// One untested hold could add any amount, or dissolve what has grown, so then there's no answer.
pub fn Crystal.final_width(self) -> Int? {
  claim (result is none) == (any ring in @rings { ring.rate is none })
  claim if result is some(width) and is_concentric(@rings) {
    width == @rings.sum(ring => ring.outer - ring.inner)
  }

  if @rings.all(ring => ring.rate is not none) { @drawn_width() } else { none }
}

// The width across a ring's outer edge. Like the final width, it's unknown once a hold is untested.
pub fn Crystal.width_so_far(self, index: Int) -> Int? {
  require 0 <= index < @rings.size
  claim (result is none) == (any ring in @rings[..index + 1] { ring.rate is none })
  claim if result is some(width) { width == @rings[index].outer }
  claim if result is some(width) and is_concentric(@rings) {
    width == @rings[..index + 1].sum(ring => ring.outer - ring.inner)
  }

  // So the last hold never gives away a final width that the plan doesn't have.
  claim if index == @rings.size - 1 { result == @final_width() }

  if @rings[..index + 1].all(ring => ring.rate is not none) { @rings[index].outer } else { none }
}

pub fn Crystal.minutes(self) -> Int { @rings.sum(ring => Int(ring.hold.minutes)) }

// ## From the holds to their widths so far

pub proof fn never_shrinks(curve: Curve, holds: [Hold], grown: Crystal, index: Int) {
  require grown.is_predicted_by(curve, holds) and 0 < index < holds.size

  claim if grown.width_so_far(index) is some(width) {
    grown.width_so_far(index - 1) is some(before) and before <= width
  }
}

// Two plans that begin with the same holds have the same widths that far, whatever comes later.
pub proof fn ignores_later_holds(
  curve: Curve,
  holds: [Hold],
  grown: Crystal,
  other_holds: [Hold],
  other: Crystal,
  index: Int,
) {
  require grown.is_predicted_by(curve, holds) and other.is_predicted_by(curve, other_holds)
  require 0 <= index < min(holds.size, other_holds.size)
  require every i in 0..=index {
    holds[i].temperature.heat() == other_holds[i].temperature.heat()
      and holds[i].minutes == other_holds[i].minutes
  }

  claim grown.width_so_far(index) == other.width_so_far(index)

  prove every i in 0..=index {
    grown.rings[i].rate == other.rings[i].rate and grown.rings[i].outer == other.rings[i].outer
  }
}
