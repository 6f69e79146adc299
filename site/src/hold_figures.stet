// What's said about each of a plan's holds. A saved plan and its editor both read their figures
// off a predicted crystal with `of_ring`, and show them with the views below, so the two agree.
import ../../share/crystal { Crystal, Hold }
import ../../share/evidence
import ../../share/pools { Curve }
import ../../share/reading { Rate }
import ../../share/temperature { Scale }
import ./figures

// Widths are in micrometers. `rate` and `gain` are none if the hold is untested.
pub data HoldFigures { hold: Hold, rate: Rate?, gain: Int?, so_far: SoFar }

pub type SoFar =
  | known(Int)
  | unknown    // This hold or an earlier one is untested.
  | not_shown  // An earlier hold is half typed.

pub fn of_ring(grown: Crystal, index: Int) -> HoldFigures {
  require 0 <= index < grown.rings.size
  spec own = grown.rings[index]
  claim result.hold == own.hold and result.rate == own.rate
  claim match result.gain {
    some(width) => own.rate is not none and own.inner + width == own.outer
    none => own.rate is none
  }

  claim match result.so_far {
    :known(width) => grown.width_so_far(index) == width
    :unknown => grown.width_so_far(index) is none
    :not_shown => false
  }

  ring = grown.rings[index]
  HoldFigures {
    hold: ring.hold,
    rate: ring.rate,
    gain: if ring.rate is none { none } else { ring.outer - ring.inner },
    so_far: if grown.width_so_far(index) is some(width) { :known(width) } else { :unknown },
  }
}

// For the editor. Each of `rows` is none while it's half typed, and then has no figures.
pub fn of_rows(curve: Curve, rows: [Hold?]) -> List<HoldFigures?> {
  grown = crystal.predict(curve, before_half_typed(rows))
  List.filled_by(rows.size, i => {
    if i < grown.rings.size { some(of_ring(grown, i)) } else { by_itself(curve, try rows[i]) }
  })
}

fn before_half_typed(rows: [Hold?]) -> List<Hold> {
  claim result.size <= rows.size and every i, hold in result { rows[i] == hold }
  claim result.size == rows.size or rows[result.size] is none

  var holds = List<Hold>()
  for row in rows {
    hold = row else break
    holds.push(hold)
  }

  holds
}

// After a half-typed hold there's no crystal to add to, but what a hold adds doesn't depend on
// that.
fn by_itself(curve: Curve, hold: Hold) -> HoldFigures {
  HoldFigures { ..of_ring(crystal.predict(curve, [hold]), 0), so_far: :not_shown }
}

// Once a hold is typed, the editor gives it the rate and the gain that the saved plan will. It
// gives the same width so far too, unless an earlier hold is half typed, and then it shows none.
pub proof fn agrees_with_the_saved_plan(
  curve: Curve,
  rows: [Hold?],
  holds: [Hold],
  saved: Crystal,
  index: Int,
) {
  require saved.is_predicted_by(curve, holds) and rows.size == holds.size
  require every i, row in rows { row is none or row == holds[i] }
  require 0 <= index < rows.size

  spec expected = of_ring(saved, index)
  claim if of_rows(curve, rows) returns typed {
    if rows[index] is none {
      typed[index] is none
    } else if rows[..index].any(row => row is none) {
      typed[index] == HoldFigures { ..expected, so_far: :not_shown }
    } else {
      typed[index] == expected
    }
  }

  if before_half_typed(rows) returns first and index < first.size {
    if crystal.predict(curve, first) returns grown {
      crystal.ignores_later_holds(curve, first, grown, holds, saved, index)
    }
  }
}

// ## On the screen

pub fn SoFar.text(self) -> Text {
  match self {
    :known(width) => figures.width(width)
    :unknown => "unknown"
    :not_shown => ""
  }
}

pub view Gain(gain: Int?) {
  match gain {
    some(width) => "+{figures.width(width)}"
    none => <span class="badge warning">"No prediction"</span>
  }
}

// How well a predicted hold has been tested.
pub view HoldEvidence(hold: Hold, curve: Curve, scale: Scale) {
  counted = evidence.tally(curve, [hold])
  bare = if counted.bare == 0 { "none" } else { "{counted.bare}" }
  thin = evidence.points_without_range(curve, hold).map(point => scale.show(point.heat))

  <small class="evidence muted">
    <span>
      match evidence.width_range(curve, [hold]) {
        some((low, high)) => "Range {figures.width_range(low, high)}"
        none => "Too few tiles near {thin.join(" and ")} for a range"
      }
    </span>
    <span>"From {counted.tiles.with_noun("tile", "tiles")}, {bare} bare"</span>
  </small>
}
