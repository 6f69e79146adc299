// Reads growth per hour off a recipe's curve, at its points and between them.
import ./pools { Curve, Point, curve_of, is_curve_of, is_in_pool }
import ./reading { Rate, Reading, is_rounded_up }
import ./temperature { Heat }

// Returns the coolest and the hottest of the tested temperatures.
pub fn tested_range(curve: Curve) -> (Heat, Heat)? {
  // The page tells potters that this is where a hold gets a prediction.
  claim every heat: Heat {
    (rate_at(curve, heat) is not none)
      == (result is some((coolest, hottest)) and coolest <= heat <= hottest)
  }

  heats = curve.map(point => point.heat)
  (try heats.min(), try heats.max())
}

// Returns the points that a hold is read from, which are the nearest on each side. At a tested
// temperature, that's the same point twice. Returns none if one side has no test.
pub fn sources(curve: Curve, heat: Heat) -> (Point, Point)? {
  claim never panics
  claim (result is not none)
    == (curve.any(point => point.heat <= heat) and curve.any(point => point.heat >= heat))
  claim if result is some((cooler, hotter)) {
    curve.has(cooler) and curve.has(hotter) and cooler.heat <= heat <= hotter.heat
  }

  claim if result is some((cooler, hotter)) {
    every point in curve {
      is_nearest(curve, point, heat) == (point == cooler or point == hotter)
    }
  }

  at = curve.partition_point(point => point.heat < heat)
  hotter = try curve.get(at)
  if hotter.heat == heat { (hotter, hotter) } else { (try curve.get(at - 1), hotter) }
}

// Reads a rate off the straight line between the nearest tested temperature on each side. Returns
// none if one side has no test.
pub fn rate_at(curve: Curve, heat: Heat) -> Rate? {
  claim never panics
  claim (result is not none)
    == (curve.any(point => point.heat <= heat) and curve.any(point => point.heat >= heat))
  claim if result is some(rate) {
    curve.any(point => point.rate <= rate) and curve.any(point => rate <= point.rate)
  }

  claim if curve.any(point => point.heat == heat) {
    curve.any(point => point.heat == heat and result == point.rate)
  }

  claim every below in curve {
    every above in curve {
      if below.heat < heat < above.heat and are_neighbors(curve, below, above) {
        result is some(rate) and is_on_line(place_of(below), place_of(above), heat, rate)
      }
    }
  }

  claim every near in curve {
    if near.rate > 0 and is_nearest(curve, near, heat) { result != 0 }
  }

  (cooler, hotter) = try sources(curve, heat)
  interpolate(place_of(cooler), place_of(hotter), heat)
}

// Each end is read off a line of its own, as the rate is.
pub fn range_at(curve: Curve, heat: Heat) -> (Rate, Rate)? {
  claim never panics
  claim (result is not none)
    == (sources(curve, heat) is some((cooler, hotter))
      and cooler.range is not none
      and hotter.range is not none)
  claim if result is some((low, high)) {
    rate_at(curve, heat) is some(rate) and low <= rate <= high
  }

  claim if result is some((low, high))
      and sources(curve, heat) is some((cooler, hotter))
      and range_ends(cooler) is some((cool_low, cool_high))
      and range_ends(hotter) is some((hot_low, hot_high)) {
    if cooler == hotter {
      result == cooler.range
    } else {
      is_on_line(cool_low, hot_low, heat, low) and is_on_line(cool_high, hot_high, heat, high)
    }
  }

  (cooler, hotter) = try sources(curve, heat)
  (cool_low, cool_high) = try range_ends(cooler)
  (hot_low, hot_high) = try range_ends(hotter)
  proof keeps_order(cool_low, hot_low, place_of(cooler), place_of(hotter), heat)
  proof keeps_order(place_of(cooler), place_of(hotter), cool_high, hot_high, heat)
  (interpolate(cool_low, hot_low, heat), interpolate(cool_high, hot_high, heat))
}

// Whether a tile at `tile` is in the pool of a point that a hold at `hold` is read from.
pub fn rests_on(curve: Curve, hold: Heat, tile: Heat) -> Bool {
  claim result
    == curve.any(point => is_read_from(curve, hold, point) and is_in_pool(tile, point.heat))

  (cooler, hotter) = sources(curve, hold) else return false
  is_in_pool(tile, cooler.heat) or is_in_pool(tile, hotter.heat)
}

pub spec fn is_read_from(curve: Curve, hold: Heat, point: Point) -> Bool {
  rate_at(curve, hold) is not none and is_nearest(curve, point, hold)
}

// No other point lies from this one to `heat`.
spec fn is_nearest(curve: [Point], near: Point, heat: Int) -> Bool {
  every point in curve {
    point == near or not (near.heat <= point.heat <= heat or heat <= point.heat <= near.heat)
  }
}

spec fn are_neighbors(curve: [Point], cooler: Point, hotter: Point) -> Bool {
  every point in curve {
    point == cooler or point == hotter or not (cooler.heat <= point.heat <= hotter.heat)
  }
}

// ## Straight lines

// A place on the chart, which a line can start or end at.
data Place { heat: Heat, rate: Rate }

fn place_of(point: Point) -> Place {
  claim result.heat == point.heat and result.rate == point.rate

  Place { heat: point.heat, rate: point.rate }
}

fn range_ends(point: Point) -> (Place, Place)? {
  claim match result {
    some((low, high)) =>
      point.range == (low.rate, high.rate) and low.heat == point.heat and high.heat == point.heat
    none => point.range is none
  }

  (low, high) = try point.range
  (Place { heat: point.heat, rate: low }, Place { heat: point.heat, rate: high })
}

fn interpolate(cooler: Place, hotter: Place, heat: Heat) -> Rate {
  require cooler.heat <= heat <= hotter.heat
  claim min(cooler.rate, hotter.rate) <= result <= max(cooler.rate, hotter.rate)
  claim if cooler.heat < hotter.heat { is_on_line(cooler, hotter, heat, result) }

  if heat == cooler.heat { return cooler.rate }
  (cooler.rate * (hotter.heat - heat) + hotter.rate * (heat - cooler.heat)).ceil_div(
    hotter.heat - cooler.heat
  )
}

// A line that's no higher than another at either end is no higher in between.
proof fn keeps_order(
  cool_low: Place,
  hot_low: Place,
  cool_high: Place,
  hot_high: Place,
  heat: Heat,
) {
  require cool_low.heat == cool_high.heat <= heat <= hot_low.heat == hot_high.heat
  require cool_low.rate <= cool_high.rate and hot_low.rate <= hot_high.rate

  claim interpolate(cool_low, hot_low, heat) <= interpolate(cool_high, hot_high, heat)
}

// The rate has gone as far from the cooler place's to the hotter's as the heat has.
spec fn is_on_line(cooler: Place, hotter: Place, heat: Int, rate: Int) -> Bool {
  is_rounded_up(
    rate - cooler.rate,
    (hotter.rate - cooler.rate) * (heat - cooler.heat),
    hotter.heat - cooler.heat,
  )
}

// ## From the tiles to a prediction

pub proof fn predicts_just_within_the_tests(readings: [Reading], heat: Heat) {
  claim if curve_of(readings) returns curve {
    (rate_at(curve, heat) is not none)
      == (readings.any(reading => reading.heat() <= heat)
        and readings.any(reading => reading.heat() >= heat))
  }
}

pub proof fn stays_between_the_slowest_and_fastest_tiles(readings: [Reading], heat: Heat) {
  claim if curve_of(readings) returns curve {
    if rate_at(curve, heat) is some(rate) {
      readings.any(reading => reading.rate() <= rate)
        and readings.any(reading => rate <= reading.rate())
    }
  }
}

// A hold at a tested temperature has its point's range, so this covers the points too.
pub proof fn keeps_a_range_between_its_own_tiles(readings: [Reading], curve: Curve, heat: Heat) {
  require is_curve_of(readings, curve)

  claim if range_at(curve, heat) is some((low, high)) {
    readings.any(reading => rests_on(curve, heat, reading.heat()) and reading.rate() <= low)
      and readings.any(reading => rests_on(curve, heat, reading.heat()) and high <= reading.rate())
  }

  if sources(curve, heat) is some((cooler, hotter)) {
    pools.keeps_a_range_within_its_pool(readings, cooler)
    pools.keeps_a_range_within_its_pool(readings, hotter)
  }
}

// A potter is never promised growth at a tested temperature whose whole pool came out bare.
pub proof fn predicts_zero_where_nothing_grew(readings: [Reading], heat: Heat) {
  require any reading in readings { reading.heat() == heat }
  require every reading in readings {
    if is_in_pool(reading.heat(), heat) { reading.width == 0.0 }
  }

  claim if curve_of(readings) returns curve { rate_at(curve, heat) == 0 }
}

// Nor are they told that nothing grows, where the nearest test on either side grew a crystal.
pub proof fn predicts_growth_beside_any_crystal(readings: [Reading], grown: Reading, heat: Heat) {
  require readings.has(grown) and grown.width > 0.0
  require every reading in readings {
    not (grown.heat() < reading.heat() <= heat or heat <= reading.heat() < grown.heat())
  }

  claim if curve_of(readings) returns curve { rate_at(curve, heat) != 0 }

  prove if curve_of(readings) returns curve {
    every near in curve {
      if near.heat == grown.heat() { near.rate > 0 and is_nearest(curve, near, heat) }
    }
  }
}
