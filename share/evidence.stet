// How many tiles a prediction rests on, and how far they agree. Each function takes a plan's holds,
// or just one of them.
import ./crystal { Crystal, Hold }
import ./growth { Curve, Reading }
import ./temperature { Heat }

// The middle range of the width that the holds add, in micrometers. Returns none unless every one
// of them has a range.
pub fn width_range(curve: Curve, holds: [Hold]) -> (Int, Int)? {
  claim (result is not none) == holds.all(hold => gain_range(curve, hold) is not none)
  claim if result is some((low, high)) {
    low == holds.sum(hold => gain_range(curve, hold)?.0 else 0)
      and high == holds.sum(hold => gain_range(curve, hold)?.1 else 0)
  }

  var low = 0, high = 0
  for hold in holds {
    (least, most) = try gain_range(curve, hold)
    low += least
    high += most
  }

  (low, high)
}

fn gain_range(curve: Curve, hold: Hold) -> (Int, Int)? {
  claim result == growth.range_at(curve, hold.temperature.heat())
    .map(((low, high)) => (hold.gain_at(low), hold.gain_at(high)))

  (slowest, fastest) = try growth.range_at(curve, hold.temperature.heat())
  (hold.gain_at(slowest), hold.gain_at(fastest))
}

pub data Tally { tiles: Int, bare: Int }

// Counts the tiles that any of the holds rests on, each once.
pub fn tally(curve: Curve, holds: [Hold]) -> Tally {
  behind = curve.filter(point => is_behind(curve, holds, point.heat))
  Tally { tiles: behind.sum(point => point.tiles_here), bare: behind.sum(point => point.bare_here) }
}

fn is_behind(curve: Curve, holds: [Hold], tile: Heat) -> Bool {
  holds.any(hold => growth.rests_on(curve, hold.temperature.heat(), tile))
}

// ## From the tiles to what a potter is told

pub proof fn has_the_prediction_in_its_range(curve: Curve, holds: [Hold], grown: Crystal) {
  require grown.is_predicted_by(curve, holds)

  claim if width_range(curve, holds) is some((low, high)) {
    grown.final_width() is some(width) and low <= width <= high
  }
}

pub proof fn counts_each_tile_once(readings: [Reading], curve: Curve, holds: [Hold]) {
  require growth.is_curve_of(readings, curve)

  claim tally(curve, holds).tiles == readings.count(tile => is_behind(curve, holds, tile.heat()))
  claim tally(curve, holds).bare
    == readings.count(tile => is_behind(curve, holds, tile.heat()) and tile.width == 0.0)
}
