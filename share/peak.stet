// The point of its curve at which a recipe is said to grow fastest.
import ./pools { Curve, Point, curve_of }
import ./reading { Reading }
import ./temperature { Heat }

// A neighbor's crystals can lift a point whose own tiles are all bare, so only points that grew
// some count. Returns the coolest of those that tie, or none if nothing has grown.
pub fn fastest(curve: Curve) -> Point? {
  claim match result {
    some(peak) => peak.grew_here() and curve.has(peak)
    none => curve.all(point => not point.grew_here())
  }

  claim if result is some(peak) {
    every point in curve {
      if point.grew_here() {
        point.rate < peak.rate or (point.rate == peak.rate and peak.heat <= point.heat)
      }
    }
  }

  curve.filter(point => point.grew_here()).max_by(point => point.rate)
}

// ## From the tiles to the peak

// A recipe says "No crystals so far" just when that's so.
pub proof fn has_a_peak_just_when_something_grew(readings: [Reading]) {
  claim if curve_of(readings) returns curve {
    (fastest(curve) is none) == readings.all(reading => reading.width == 0.0)
  }
}

// A potter is never sent to a temperature whose own tiles all came out bare.
pub proof fn peaks_only_where_a_tile_grew(readings: [Reading]) {
  claim if curve_of(readings) returns curve {
    if fastest(curve) is some(peak) { has_grown_at(readings, peak.heat) and peak.rate > 0 }
  }

  prove if curve_of(readings) returns curve {
    every point in curve { point.grew_here() == has_grown_at(readings, point.heat) }
  }
}

// No other temperature at which a tile grew has a higher average, or is cooler and ties.
pub proof fn peaks_at_the_best_that_grew(readings: [Reading]) {
  claim if curve_of(readings) returns curve {
    every point in curve {
      if has_grown_at(readings, point.heat) {
        fastest(curve) is some(peak)
          and (point.rate < peak.rate or (point.rate == peak.rate and peak.heat <= point.heat))
      }
    }
  }
}

spec fn has_grown_at(readings: [Reading], heat: Heat) -> Bool {
  any reading in readings { reading.heat() == heat and reading.width > 0.0 }
}
