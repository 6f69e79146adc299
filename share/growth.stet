// Turns one recipe's test tiles into its growth per hour at any temperature.
import ./middle
import ./reading { Rate, Reading, is_rounded_up }
import ./temperature { Heat }

// Kilns differ by several degrees, so a point's pool has every tile within 10 °C of it.
const pool_reach = 10 * 9

pub fn is_in_pool(tile: Heat, point: Heat) -> Bool {
  // A heat is in ninths of a degree Celsius, which are fifths of a degree Fahrenheit.
  claim result == (point - 18 * 5 <= tile <= point + 18 * 5)

  (tile - point).abs() <= pool_reach
}

// A tested temperature, and the average growth of its pool. `range` is how the middle half of the
// pool came out, or none if it has too few tiles.
pub data Point {
  heat: Heat,
  rate: Rate,
  range: (Rate, Rate)? = none,
  pool_size: Int = 1,

  // Pools overlap, so to count each tile once, these have only the tiles at just this temperature.
  tiles_here: Int = 1,
  bare_here: Int = 0,
} where is_within(rate, range)

fn is_within(rate: Rate, range: (Rate, Rate)?) -> Bool {
  if range is some((low, high)) { low <= rate <= high } else { true }
}

// The points go from the coolest to the hottest, and no temperature comes twice.
pub type Curve = List<Point> where is_ascending(it)

fn is_ascending(points: [Point]) -> Bool {
  claim result == points.strictly_sorted((cooler, hotter) => cooler.heat < hotter.heat)

  for i in 1..points.size {
    if points[i - 1].heat >= points[i].heat { return false }
  }

  true
}

// Returns a point for each tested temperature.
pub fn curve_of(readings: [Reading]) -> Curve {
  // So the points always pass Curve's test. A sum would need 500 billion tiles to overflow.
  claim never panics except [prelude.Slice.sum]
  claim is_curve_of(readings, result)

  tested_heats(readings).map(heat => point_at(readings, heat))
}

// There's a point at each tile's temperature and at no other, and it comes from its pool alone.
pub spec fn is_curve_of(readings: [Reading], curve: Curve) -> Bool {
  readings.all(reading => curve.any(point => point.heat == reading.heat()))
    and curve.all(point => readings.any(reading => reading.heat() == point.heat))
    and curve.all(point => is_point_of(readings, point))
}

spec fn is_point_of(readings: [Reading], point: Point) -> Bool {
  pool = readings.filter(reading => is_in_pool(reading.heat(), point.heat))
  is_average_at(readings, point.heat, point.rate)
    and middle.is_range_of(pool.map(reading => reading.rate()), point.rate, point.range)
    and point.pool_size == pool.size
    and point.counts_its_own(readings)
}

pub spec fn Point.counts_its_own(self, readings: [Reading]) -> Bool {
  @tiles_here == readings.count(reading => reading.heat() == @heat)
    and @bare_here == readings.count(reading => reading.heat() == @heat and reading.width == 0.0)
}

fn tested_heats(readings: [Reading]) -> List<Heat> {
  claim result.strictly_sorted((cooler, hotter) => cooler < hotter)
  claim every reading in readings { result.has(reading.heat()) }
  claim every heat in result {
    any reading in readings { reading.heat() == heat }
  }

  var heats = List<Heat>()
  for done, reading in readings {
    invariant heats.all_distinct(heat => heat)
    invariant every earlier in readings[..done] { heats.has(earlier.heat()) }
    invariant every heat in heats {
      any other in readings { other.heat() == heat }
    }

    if not heats.has(reading.heat()) { heats.push(reading.heat()) }
  }

  heats.sorted()
}

fn point_at(readings: [Reading], heat: Heat) -> Point {
  proved require readings.any(reading => reading.heat() == heat)
  claim result.heat == heat and is_point_of(readings, result)

  pool = readings.filter(reading => is_in_pool(reading.heat(), heat))
  rate = average(pool)
  Point {
    heat,
    rate,
    range: middle.range_of(pool.map(reading => reading.rate()), rate),
    pool_size: pool.size,
    tiles_here: pool.count(reading => reading.heat() == heat),
    bare_here: pool.count(reading => reading.heat() == heat and not reading.has_crystals()),
  }
}

// Each tile in the pool counts once, with or without crystals, and no other tile counts.
spec fn is_average_at(readings: [Reading], heat: Heat, rate: Int) -> Bool {
  claim if result {
    any reading in readings { is_in_pool(reading.heat(), heat) and reading.rate() <= rate }
  }

  claim if result {
    any reading in readings { is_in_pool(reading.heat(), heat) and rate <= reading.rate() }
  }

  pool = readings.filter(reading => is_in_pool(reading.heat(), heat))
  is_rounded_up(rate, pool.sum(reading => reading.rate()), pool.size)
}

// Every tile counts once, including one with no crystals.
fn average(readings: [Reading]) -> Rate {
  require readings.size > 0
  claim is_rounded_up(result, readings.sum(reading => reading.rate()), readings.size)
  claim any reading in readings { reading.rate() <= result }
  claim any reading in readings { result <= reading.rate() }

  readings.sum(reading => reading.rate()).ceil_div(readings.size)
}

// Returns the coolest and the hottest of the tested temperatures.
pub fn tested_range(curve: Curve) -> (Heat, Heat)? {
  // The page tells potters that this is where a hold gets a prediction.
  claim every heat: Heat {
    (rate_at(curve, heat) is not none)
      == (result is some((coolest, hottest)) and coolest <= heat <= hottest)
  }

  heats = curve.map(point => point.heat)
  (try heats.min(), try heats.max())
}

// A neighbor's crystals can lift a point whose own tiles are all bare, so only points that grew
// some count. Returns the coolest of those that tie, or none if nothing has grown.
pub fn fastest(curve: Curve) -> Point? {
  claim match result {
    some(peak) => peak.grew_here() and curve.has(peak)
    none => curve.all(point => not point.grew_here())
  }

  claim if result is some(peak) {
    every point in curve {
      if point.grew_here() {
        point.rate < peak.rate or (point.rate == peak.rate and peak.heat <= point.heat)
      }
    }
  }

  curve.filter(point => point.grew_here()).max_by(point => point.rate)
}

fn Point.grew_here(self) -> Bool { @bare_here < @tiles_here }

// Returns the points that a hold is read from, which are the nearest on each side. At a tested
// temperature, that's the same point twice. Returns none if one side has no test.
pub fn sources(curve: Curve, heat: Heat) -> (Point, Point)? {
  claim never panics
  claim (result is not none)
    == (curve.any(point => point.heat <= heat) and curve.any(point => point.heat >= heat))
  claim if result is some((cooler, hotter)) {
    curve.has(cooler) and curve.has(hotter) and cooler.heat <= heat <= hotter.heat
  }

  claim if result is some((cooler, hotter)) {
    every point in curve {
      is_nearest(curve, point, heat) == (point == cooler or point == hotter)
    }
  }

  at = curve.partition_point(point => point.heat < heat)
  hotter = try curve.get(at)
  if hotter.heat == heat { (hotter, hotter) } else { (try curve.get(at - 1), hotter) }
}

// Reads a rate off the straight line between the nearest tested temperature on each side. Returns
// none if one side has no test.
pub fn rate_at(curve: Curve, heat: Heat) -> Rate? {
  claim never panics
  claim (result is not none)
    == (curve.any(point => point.heat <= heat) and curve.any(point => point.heat >= heat))
  claim if result is some(rate) {
    curve.any(point => point.rate <= rate) and curve.any(point => rate <= point.rate)
  }

  claim if curve.any(point => point.heat == heat) {
    curve.any(point => point.heat == heat and result == point.rate)
  }

  claim every below in curve {
    every above in curve {
      if below.heat < heat < above.heat and are_neighbors(curve, below, above) {
        result is some(rate) and is_on_line(below, above, heat, rate)
      }
    }
  }

  claim every near in curve {
    if near.rate > 0 and is_nearest(curve, near, heat) { result != 0 }
  }

  (cooler, hotter) = try sources(curve, heat)
  interpolate(cooler, hotter, heat)
}

// Each end is read off a line of its own, as the rate is.
pub fn range_at(curve: Curve, heat: Heat) -> (Rate, Rate)? {
  claim never panics
  claim (result is not none)
    == (sources(curve, heat) is some((cooler, hotter))
      and cooler.range is not none
      and hotter.range is not none)
  claim if result is some((low, high)) {
    rate_at(curve, heat) is some(rate) and low <= rate <= high
  }

  claim if result is some((low, high))
      and sources(curve, heat) is some((cooler, hotter))
      and cooler.ends() is some((cool_low, cool_high))
      and hotter.ends() is some((hot_low, hot_high)) {
    if cooler == hotter {
      result == cooler.range
    } else {
      is_on_line(cool_low, hot_low, heat, low) and is_on_line(cool_high, hot_high, heat, high)
    }
  }

  (cooler, hotter) = try sources(curve, heat)
  (cool_low, cool_high) = try cooler.ends()
  (hot_low, hot_high) = try hotter.ends()
  proof keeps_order(cool_low, hot_low, cooler, hotter, heat)
  proof keeps_order(cooler, hotter, cool_high, hot_high, heat)
  (interpolate(cool_low, hot_low, heat), interpolate(cool_high, hot_high, heat))
}

// The ends of its range, as places on the chart.
fn Point.ends(self) -> (Point, Point)? {
  claim match result {
    some((low, high)) =>
      @range == (low.rate, high.rate) and low.heat == @heat and high.heat == @heat
    none => @range is none
  }

  (low, high) = try @range
  (Point { heat: @heat, rate: low }, Point { heat: @heat, rate: high })
}

// Whether a tile at `tile` is in the pool of a point that a hold at `hold` is read from.
pub fn rests_on(curve: Curve, hold: Heat, tile: Heat) -> Bool {
  claim result
    == curve.any(point => is_read_from(curve, hold, point) and is_in_pool(tile, point.heat))

  (cooler, hotter) = sources(curve, hold) else return false
  is_in_pool(tile, cooler.heat) or is_in_pool(tile, hotter.heat)
}

fn interpolate(cooler: Point, hotter: Point, heat: Heat) -> Rate {
  require cooler.heat <= heat <= hotter.heat
  claim min(cooler.rate, hotter.rate) <= result <= max(cooler.rate, hotter.rate)
  claim if cooler.heat < hotter.heat { is_on_line(cooler, hotter, heat, result) }

  if heat == cooler.heat { return cooler.rate }
  (cooler.rate * (hotter.heat - heat) + hotter.rate * (heat - cooler.heat)).ceil_div(
    hotter.heat - cooler.heat
  )
}

// A line that's no higher than another at either end is no higher in between.
proof fn keeps_order(
  cool_low: Point,
  hot_low: Point,
  cool_high: Point,
  hot_high: Point,
  heat: Heat,
) {
  require cool_low.heat == cool_high.heat <= heat <= hot_low.heat == hot_high.heat
  require cool_low.rate <= cool_high.rate and hot_low.rate <= hot_high.rate

  claim interpolate(cool_low, hot_low, heat) <= interpolate(cool_high, hot_high, heat)
}

spec fn are_neighbors(curve: [Point], cooler: Point, hotter: Point) -> Bool {
  every point in curve {
    point == cooler or point == hotter or not (cooler.heat <= point.heat <= hotter.heat)
  }
}

pub spec fn is_read_from(curve: Curve, hold: Heat, point: Point) -> Bool {
  rate_at(curve, hold) is not none and is_nearest(curve, point, hold)
}

// No other point lies from this one to `heat`.
spec fn is_nearest(curve: [Point], near: Point, heat: Int) -> Bool {
  every point in curve {
    point == near or not (near.heat <= point.heat <= heat or heat <= point.heat <= near.heat)
  }
}

// The rate has gone as far from the cooler point's to the hotter's as the heat has.
spec fn is_on_line(cooler: Point, hotter: Point, heat: Int, rate: Int) -> Bool {
  is_rounded_up(
    rate - cooler.rate,
    (hotter.rate - cooler.rate) * (heat - cooler.heat),
    hotter.heat - cooler.heat,
  )
}

// ## From the tiles to a prediction

pub proof fn predicts_just_within_the_tests(readings: [Reading], heat: Heat) {
  claim if curve_of(readings) returns curve {
    (rate_at(curve, heat) is not none)
      == (readings.any(reading => reading.heat() <= heat)
        and readings.any(reading => reading.heat() >= heat))
  }
}

pub proof fn stays_between_the_slowest_and_fastest_tiles(readings: [Reading], heat: Heat) {
  claim if curve_of(readings) returns curve {
    if rate_at(curve, heat) is some(rate) {
      readings.any(reading => reading.rate() <= rate)
        and readings.any(reading => rate <= reading.rate())
    }
  }
}

// However a distant tile came out, and wherever it comes in the list, a point is the same.
pub proof fn ignores_a_tile_over_ten_degrees_away(
  earlier: [Reading],
  distant: Reading,
  later: [Reading],
  before: Point,
  after: Point,
) {
  require before.heat == after.heat and (distant.heat() - before.heat).abs() > 10 * 9
  require is_point_of(earlier + later, before) and is_point_of(earlier + [distant] + later, after)

  claim after.rate == before.rate and after.range == before.range

  spec pool = (earlier + later).filter(reading => is_in_pool(reading.heat(), before.heat))
  prove identical(
    (earlier + [distant] + later).filter(reading => is_in_pool(reading.heat(), after.heat)),
    pool,
  )

  prove after.rate == before.rate
  middle.has_one_range(pool.map(reading => reading.rate()), before.rate, before.range, after.range)
}

// A hold at a tested temperature has its point's range, so this covers the points too.
pub proof fn keeps_a_range_between_its_own_tiles(readings: [Reading], curve: Curve, heat: Heat) {
  require is_curve_of(readings, curve)

  claim if range_at(curve, heat) is some((low, high)) {
    readings.any(reading => rests_on(curve, heat, reading.heat()) and reading.rate() <= low)
      and readings.any(reading => rests_on(curve, heat, reading.heat()) and high <= reading.rate())
  }

  if sources(curve, heat) is some((cooler, hotter)) {
    keeps_a_range_within_its_pool(readings, cooler)
    keeps_a_range_within_its_pool(readings, hotter)
  }
}

proof fn keeps_a_range_within_its_pool(readings: [Reading], point: Point) {
  require is_point_of(readings, point)

  claim if point.range is some((low, high)) {
    readings.any(reading => is_in_pool(reading.heat(), point.heat) and reading.rate() <= low)
      and readings.any(reading => is_in_pool(reading.heat(), point.heat) and high <= reading.rate())
  }

  spec pool = readings.filter(reading => is_in_pool(reading.heat(), point.heat))
  spec rates = pool.map(reading => reading.rate())
  if point.range is some((low, high)) {
    prove is_average_at(readings, point.heat, point.rate)
    prove low == point.rate or rates.any(rate => rate <= low)
    prove high == point.rate or rates.any(rate => rate >= high)
    prove pool.any(reading => reading.rate() <= low)
    prove pool.any(reading => reading.rate() >= high)
  }
}

pub proof fn no_crystals_never_raise_an_average(
  readings: [Reading],
  bare: Reading,
  heat: Heat,
  before: Rate,
  after: Rate,
) {
  require bare.width == 0.0
  require is_average_at(readings, heat, before)
  require is_average_at(readings + [bare], heat, after)

  claim after <= before
}

// A potter is never promised growth at a tested temperature whose whole pool came out bare.
pub proof fn predicts_zero_where_nothing_grew(readings: [Reading], heat: Heat) {
  require any reading in readings { reading.heat() == heat }
  require every reading in readings {
    if is_in_pool(reading.heat(), heat) { reading.width == 0.0 }
  }

  claim if curve_of(readings) returns curve { rate_at(curve, heat) == 0 }
}

// Nor are they told that nothing grows, where the nearest test on either side grew a crystal.
pub proof fn predicts_growth_beside_any_crystal(readings: [Reading], grown: Reading, heat: Heat) {
  require readings.has(grown) and grown.width > 0.0
  require every reading in readings {
    not (grown.heat() < reading.heat() <= heat or heat <= reading.heat() < grown.heat())
  }

  claim if curve_of(readings) returns curve { rate_at(curve, heat) != 0 }

  prove if curve_of(readings) returns curve {
    every near in curve {
      if near.heat == grown.heat() { near.rate > 0 and is_nearest(curve, near, heat) }
    }
  }
}

pub proof fn is_zero_just_when_its_pool_is_bare(readings: [Reading]) {
  claim if curve_of(readings) returns curve {
    every point in curve {
      (point.rate == 0) == readings.all(
        reading => reading.width == 0.0 or not is_in_pool(reading.heat(), point.heat)
      )
    }
  }
}

// A recipe says "No crystals so far" just when that's so.
pub proof fn has_a_peak_just_when_something_grew(readings: [Reading]) {
  claim if curve_of(readings) returns curve {
    (fastest(curve) is none) == readings.all(reading => reading.width == 0.0)
  }
}

// A potter is never sent to a temperature whose own tiles all came out bare.
pub proof fn peaks_only_where_a_tile_grew(readings: [Reading]) {
  claim if curve_of(readings) returns curve {
    if fastest(curve) is some(peak) { has_grown_at(readings, peak.heat) and peak.rate > 0 }
  }

  prove if curve_of(readings) returns curve {
    every point in curve { point.grew_here() == has_grown_at(readings, point.heat) }
  }
}

// No other temperature at which a tile grew has a higher average, or is cooler and ties.
pub proof fn peaks_at_the_best_that_grew(readings: [Reading]) {
  claim if curve_of(readings) returns curve {
    every point in curve {
      if has_grown_at(readings, point.heat) {
        fastest(curve) is some(peak)
          and (point.rate < peak.rate or (point.rate == peak.rate and peak.heat <= point.heat))
      }
    }
  }
}

spec fn has_grown_at(readings: [Reading], heat: Heat) -> Bool {
  any reading in readings { reading.heat() == heat and reading.width > 0.0 }
}
