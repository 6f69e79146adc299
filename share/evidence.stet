// How many tiles a prediction rests on, and how far they agree. A function that takes holds can be
// given a whole plan's, or just one of them.
import ./crystal { Crystal, Hold }
import ./growth
import ./pools { Curve, Point }
import ./reading { Reading }
import ./temperature { Heat }

// The middle range of the width that the holds add, in micrometers. Returns none unless every one
// of them has a range.
pub fn width_range(curve: Curve, holds: [Hold]) -> (Int, Int)? {
  claim (result is not none) == holds.all(hold => gain_range(curve, hold) is not none)
  claim if result is some((low, high)) {
    low == holds.sum(hold => gain_range(curve, hold)?.0 else 0)
      and high == holds.sum(hold => gain_range(curve, hold)?.1 else 0)
  }

  var low = 0, high = 0
  for hold in holds {
    (least, most) = try gain_range(curve, hold)
    low += least
    high += most
  }

  (low, high)
}

fn gain_range(curve: Curve, hold: Hold) -> (Int, Int)? {
  claim result == growth.range_at(curve, hold.temperature.heat())
    .map(((low, high)) => (hold.gain_at(low), hold.gain_at(high)))

  (slowest, fastest) = try growth.range_at(curve, hold.temperature.heat())
  (hold.gain_at(slowest), hold.gain_at(fastest))
}

// Of the points that a hold is read from, returns those that have no range, the cooler first.
pub fn points_without_range(curve: Curve, hold: Hold) -> List<Point> {
  spec heat = hold.temperature.heat()
  claim result.all(point => curve.has(point))
  claim every point in curve {
    result.has(point) == (growth.is_read_from(curve, heat, point) and point.range is none)
  }

  claim result.strictly_sorted((cooler, hotter) => cooler.heat < hotter.heat)

  // A predicted hold always has either a range or a point to name.
  claim if growth.rate_at(curve, heat) is not none {
    result.is_empty() == (width_range(curve, [hold]) is not none)
  }

  (cooler, hotter) = growth.sources(curve, hold.temperature.heat()) else return []
  points: List<Point> = if cooler == hotter { [cooler] } else { [cooler, hotter] }
  points.filter(point => point.range is none)
}

pub data Tally { tiles: Int, bare: Int }

// Counts the tiles that any of the holds rests on, each once.
pub fn tally(curve: Curve, holds: [Hold]) -> Tally {
  spec chosen = curve.filter(point => is_behind(curve, holds, point.heat))
  claim result.tiles == chosen.sum(point => point.tiles_here)
  claim result.bare == chosen.sum(point => point.bare_here)

  behind = curve.filter(point => is_behind(curve, holds, point.heat))
  Tally { tiles: behind.sum(point => point.tiles_here), bare: behind.sum(point => point.bare_here) }
}

fn is_behind(curve: Curve, holds: [Hold], tile: Heat) -> Bool {
  claim result == any hold in holds { growth.rests_on(curve, hold.temperature.heat(), tile) }

  holds.any(hold => growth.rests_on(curve, hold.temperature.heat(), tile))
}

// ## From the tiles to what a potter is told

pub proof fn has_the_prediction_in_its_range(curve: Curve, holds: [Hold], grown: Crystal) {
  require grown.is_predicted_by(curve, holds)

  claim if width_range(curve, holds) is some((low, high)) {
    grown.final_width() is some(width) and low <= width <= high
  }

  if width_range(curve, holds) is not none {
    prove every i, ring in grown.rings {
      gain_range(curve, holds[i]) is some((least, most))
        and least <= ring.outer - ring.inner <= most
    }

    prove every n in 0..=holds.size {
      holds[..n].sum(hold => gain_range(curve, hold)?.0 else 0)
        <= grown.rings[..n].sum(ring => ring.outer - ring.inner)
        <= holds[..n].sum(hold => gain_range(curve, hold)?.1 else 0)
    }
  }
}

pub proof fn counts_each_tile_once(readings: [Reading], curve: Curve, holds: [Hold]) {
  require pools.is_curve_of(readings, curve)

  claim tally(curve, holds).tiles == readings.count(tile => is_behind(curve, holds, tile.heat()))
  claim tally(curve, holds).bare
    == readings.count(tile => is_behind(curve, holds, tile.heat()) and tile.width == 0.0)

  adds_up(
    readings,
    curve,
    heat => is_behind(curve, holds, heat),
    _ => true,
    point => point.tiles_here,
  )
  adds_up(
    readings,
    curve,
    heat => is_behind(curve, holds, heat),
    tile => tile.width == 0.0,
    point => point.bare_here,
  )
}

// No temperature has two points, so adding up the chosen points' own tiles counts none twice.
proof fn adds_up(
  readings: [Reading],
  points: [Point],
  is_chosen: fn(Heat) -> Bool,
  is_counted: fn(Reading) -> Bool,
  own: fn(Point) -> Int,
) {
  require points.strictly_sorted((cooler, hotter) => cooler.heat < hotter.heat)
  require every point in points {
    own(point) == readings.count(tile => tile.heat() == point.heat and is_counted(tile))
  }

  claim points.filter(point => is_chosen(point.heat)).sum(own) == readings.count(tile => {
    is_chosen(tile.heat()) and is_counted(tile) and points.any(point => point.heat == tile.heat())
  })

  if points.size > 0 {
    spec first = points[0]
    spec rest = points[1..]
    adds_up(readings, rest, is_chosen, is_counted, own)
    prove rest.all(point => point.heat != first.heat)
    prove points.filter(point => is_chosen(point.heat)).sum(own)
      == (if is_chosen(first.heat) { own(first) } else { 0 })
        + rest.filter(point => is_chosen(point.heat)).sum(own)
    prove every tile in readings {
      points.any(point => point.heat == tile.heat())
        == (tile.heat() == first.heat or rest.any(point => point.heat == tile.heat()))
    }

    counts_apart(
      readings,
      tile => is_chosen(tile.heat())
        and is_counted(tile)
        and points.any(point => point.heat == tile.heat()),
      tile => is_chosen(first.heat) and tile.heat() == first.heat and is_counted(tile),
      tile => is_chosen(tile.heat())
        and is_counted(tile)
        and rest.any(point => point.heat == tile.heat()),
    )
  }
}

proof fn counts_apart(
  readings: [Reading],
  both: fn(Reading) -> Bool,
  one: fn(Reading) -> Bool,
  other: fn(Reading) -> Bool,
) {
  require every tile in readings { Int(both(tile)) == Int(one(tile)) + Int(other(tile)) }

  claim readings.count(both) == readings.count(one) + readings.count(other)
}
