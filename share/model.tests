// A slow, plain model of a prediction, from the tiles to the rings. It works in floats and degrees
// Celsius, and calls none of the code that it checks.
import ./crystal { Crystal, Hold }
import ./evidence
import ./pools { Curve }
import ./reading { Minutes, Reading, Width }
import ./samples { celsius, fahrenheit }
import ./temperature { Temperature }

fn in_celsius(held_at: Temperature) -> F64 {
  degrees = F64(held_at.degrees)
  if held_at.scale is :celsius { degrees } else { (degrees - 32.0) / 1.8 }
}

// Whole degrees that differ at all are at least 0.11 °C apart.
fn is_same(one: F64, other: F64) -> Bool { (one - other).abs() < 0.001 }

fn is_near(tile: Reading, degrees: F64) -> Bool {
  (in_celsius(tile.temperature) - degrees).abs() < 10.001
}

// Growth is in micrometers an hour.
fn growth_of(tile: Reading) -> F64 { F64(tile.width.units) * 100.0 / (F64(tile.minutes) / 60.0) }

// Returns none if no tile was fired at just this temperature.
fn average_growth(tiles: [Reading], degrees: F64) -> F64? {
  if not tiles.any(tile => is_same(in_celsius(tile.temperature), degrees)) { return none }
  pool = tiles.filter(tile => is_near(tile, degrees))
  pool.sum(growth_of) / F64(pool.size)
}

// Returns none if the pool is too small.
fn middle_growth(tiles: [Reading], degrees: F64) -> (F64, F64)? {
  var rest = tiles.filter(tile => is_near(tile, degrees)).map(growth_of).sorted()
  if rest.size < 3 { return none }
  for _ in 0..rest.size / 4 { rest = rest[1..rest.size - 1].list() }
  rest.push(try average_growth(tiles, degrees))
  (try rest.min(), try rest.max())
}

fn modeled_growth(tiles: [Reading], degrees: F64) -> F64? {
  if average_growth(tiles, degrees) is some(tested) { return tested }
  var low = 0.0, high = 2000.0
  for tile in tiles {
    fired_at = in_celsius(tile.temperature)
    if low < fired_at < degrees { low = fired_at }
    if degrees < fired_at < high { high = fired_at }
  }

  (start, end) = (try average_growth(tiles, low), try average_growth(tiles, high))
  start + (end - start) * (degrees - low) / (high - low)
}

// A tile's growth, an average and a place on the line each gain less than a micrometer an hour.
const most_growth_added = 3.0

// The real code rounds up, so it's never below the model by more than a float's error.
fn is_just_over(real: Int, modeled: F64, most_added: F64) -> Bool {
  -0.001 < F64(real) - modeled < most_added
}

fn is_range_just_over(real: (Int, Int)?, modeled: (F64, F64)?, most_added: F64) -> Bool {
  (low, high) = real else return modeled is none
  modeled is some((least, most))
    and is_just_over(low, least, most_added)
    and is_just_over(high, most, most_added)
}

pub fn expect_curve_as_modeled(curve: Curve, tiles: [Reading]) {
  for tile in tiles {
    expect curve.count(point => is_same(F64(point.heat) / 9.0, in_celsius(tile.temperature))) == 1
  }

  for point in curve {
    degrees = F64(point.heat) / 9.0
    expect average_growth(tiles, degrees) is some(average)
      and is_just_over(point.rate, average, 2.0)
    expect is_range_just_over(point.range, middle_growth(tiles, degrees), 2.0)
    expect point.pool_size == tiles.count(tile => is_near(tile, degrees))
  }
}

pub fn expect_crystal_as_modeled(grown: Crystal, tiles: [Reading], holds: [Hold]) {
  expect grown.rings.map(ring => ring.hold) == holds
  var edge = 0, width = 0.0, most_added = 0.0, is_known = true
  for i, ring in grown.rings {
    expect ring.inner == edge
    if modeled_growth(tiles, in_celsius(ring.hold.temperature)) is some(per_hour) {
      hours = F64(ring.hold.minutes) / 60.0
      width += per_hour * hours
      most_added += most_growth_added * hours + 1.0
      expect ring.rate is some(rate) and is_just_over(rate, per_hour, most_growth_added)
      expect is_just_over(ring.outer, width, most_added)
    } else {
      is_known = false
      expect ring.rate is none and ring.outer == edge
    }

    expect match grown.width_so_far(i) {
      some(so_far) => is_known and is_just_over(so_far, width, most_added)
      none => not is_known
    }

    edge = ring.outer
  }

  expect grown.final_width() == if is_known { some(edge) } else { none }
}

// The tested temperatures that a hold is read from, each with its share in the answer.
fn shares_of(tiles: [Reading], hold: Hold) -> List<(F64, F64)> {
  degrees = in_celsius(hold.temperature)
  tested = tiles.map(tile => in_celsius(tile.temperature))
  if tested.any(other => is_same(other, degrees)) { return [(degrees, 1.0)] }
  low = tested.filter(other => other < degrees).max() else return []
  high = tested.filter(other => other > degrees).min() else return []
  [(low, (high - degrees) / (high - low)), (high, (degrees - low) / (high - low))]
}

fn modeled_range(tiles: [Reading], holds: [Hold]) -> (F64, F64)? {
  var low = 0.0, high = 0.0
  for hold in holds {
    if shares_of(tiles, hold).is_empty() { return none }
    for (degrees, share) in shares_of(tiles, hold) {
      (slowest, fastest) = try middle_growth(tiles, degrees)
      low += slowest * share * F64(hold.minutes) / 60.0
      high += fastest * share * F64(hold.minutes) / 60.0
    }
  }

  (low, high)
}

// This checks each hold by itself, and then all of them together.
pub fn expect_evidence_as_modeled(curve: Curve, tiles: [Reading], plan: [Hold]) {
  for hold in plan {
    thin = shares_of(tiles, hold).filter(((degrees, _)) => middle_growth(tiles, degrees) is none)
    named = evidence.points_without_range(curve, hold)
    expect named.size == thin.size
    for i, point in named { expect is_same(F64(point.heat) / 9.0, thin[i].0) }
  }

  for holds in plan.map(hold => [hold].list()) + [plan.list()] {
    most_added = holds.sum(hold => most_growth_added * F64(hold.minutes) / 60.0 + 1.0)
    expect is_range_just_over(
      evidence.width_range(curve, holds),
      modeled_range(tiles, holds),
      most_added,
    )

    read_from = holds.flat_map(hold => shares_of(tiles, hold))
    behind = tiles.filter(tile => read_from.any(((degrees, _)) => is_near(tile, degrees)))
    counted = evidence.tally(curve, holds)
    expect counted.tiles == behind.size and counted.bare == behind.count(tile => tile.width == 0.0)
  }
}

// Most of these are from 1000 to 1020 °C, so that tiles and holds often share a temperature or a
// pool, or miss one by a fraction of a degree.
pub type Setting =
  | close_celsius(CloseCelsius)
  | close_fahrenheit(CloseFahrenheit)
  | anywhere(Temperature)

pub type CloseCelsius = Int where 1000 <= it <= 1020
pub type CloseFahrenheit = Int where 1832 <= it <= 1868

fn Setting.temperature(self) -> Temperature {
  match self {
    :close_celsius(degrees) => celsius(degrees)
    :close_fahrenheit(degrees) => fahrenheit(degrees)
    :anywhere(held_at) => held_at
  }
}

pub type SampleTile = (Setting, Minutes, Width)
pub type SampleHold = (Setting, Minutes)
pub type LaterHolds = List<SampleHold> where it.size < 20

// The first hold stands apart, so that even the smallest generated value is a valid plan.
pub type SampleHolds = (SampleHold, LaterHolds)

pub fn reading_from(sample: SampleTile) -> Reading {
  (setting, minutes, width) = sample
  Reading { temperature: setting.temperature(), minutes, width }
}

pub fn holds_from(steps: SampleHolds) -> List<Hold> {
  (first, later) = steps
  samples = [first] + later
  List.filled_by(samples.size, id => {
    (setting, minutes) = samples[id]
    Hold { id, temperature: setting.temperature(), minutes }
  })
}

test "curves and crystals match the model, on both scales" (
  samples: List<SampleTile>,
  steps: SampleHolds,
) {
  (tiles, holds) = (samples.map(reading_from), holds_from(steps))
  curve = pools.curve_of(tiles)
  expect_curve_as_modeled(curve, tiles)
  expect_crystal_as_modeled(crystal.predict(curve, holds), tiles, holds)
  expect_evidence_as_modeled(curve, tiles, holds)
}

test "a hold at every temperature that can be typed matches the model" {
  // These are out of order. Two tie across the scales, and two are a ninth of a degree apart.
  tiles = [
    Reading { temperature: fahrenheit(2012), minutes: 7, width: 0.0 },
    Reading { temperature: fahrenheit(2551), minutes: 2880, width: 0.1 },
    Reading { temperature: celsius(1101), minutes: 1, width: 300.0 },
    Reading { temperature: celsius(501), minutes: 45, width: 0.0 },
    Reading { temperature: fahrenheit(2014), minutes: 90, width: 3.3 },
    Reading { temperature: celsius(1100), minutes: 70, width: 21.7 },
  ]
  curve = pools.curve_of(tiles)
  all_celsius = List.filled_by(901, i => celsius(500 + i))
  all_fahrenheit = List.filled_by(1621, i => fahrenheit(932 + i))
  for held_at in all_celsius + all_fahrenheit {
    holds = [Hold { id: 0, temperature: held_at, minutes: 100 }]
    expect_crystal_as_modeled(crystal.predict(curve, holds), tiles, holds)
    expect_evidence_as_modeled(curve, tiles, holds)
  }
}
