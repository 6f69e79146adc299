// Pools one recipe's tiles into its curve, which has a point at each tested temperature.
import ./middle
import ./reading { Rate, Reading, is_rounded_up }
import ./temperature { Heat, degree_celsius }

// Kilns differ by several degrees, so a point's pool has every tile within 10 °C of it.
const pool_reach = 10 * degree_celsius

pub fn is_in_pool(tile: Heat, point: Heat) -> Bool {
  // A heat is in ninths of a degree Celsius, which are fifths of a degree Fahrenheit.
  claim result == (point - 18 * 5 <= tile <= point + 18 * 5)

  (tile - point).abs() <= pool_reach
}

// A tested temperature, and the average growth of its pool. `range` is how the middle half of the
// pool came out, or none if it has too few tiles.
pub data Point {
  heat: Heat,
  rate: Rate,
  range: (Rate, Rate)? = none,
  pool_size: Int = 1,

  // Pools overlap, so to count each tile once, these have only the tiles at just this temperature.
  tiles_here: Int = 1,
  bare_here: Int = 0,
} where is_within(rate, range)

pub fn Point.grew_here(self) -> Bool { @bare_here < @tiles_here }

fn is_within(rate: Rate, range: (Rate, Rate)?) -> Bool {
  if range is some((low, high)) { low <= rate <= high } else { true }
}

// The points go from the coolest to the hottest, and no temperature comes twice.
pub type Curve = List<Point> where is_ascending(it)

fn is_ascending(points: [Point]) -> Bool {
  claim result == points.strictly_sorted((cooler, hotter) => cooler.heat < hotter.heat)

  for i in 1..points.size {
    if points[i - 1].heat >= points[i].heat { return false }
  }

  true
}

// Returns a point for each tested temperature.
pub fn curve_of(readings: [Reading]) -> Curve {
  // So the points always pass Curve's test. A sum would need 500 billion tiles to overflow.
  claim never panics except [prelude.Slice.sum]
  claim is_curve_of(readings, result)

  tested_heats(readings).map(heat => point_at(readings, heat))
}

// There's a point at each tile's temperature and at no other, and it comes from its pool alone.
pub spec fn is_curve_of(readings: [Reading], curve: Curve) -> Bool {
  readings.all(reading => curve.any(point => point.heat == reading.heat()))
    and curve.all(point => readings.any(reading => reading.heat() == point.heat))
    and curve.all(point => is_point_of(readings, point))
}

pub spec fn is_point_of(readings: [Reading], point: Point) -> Bool {
  pool = readings.filter(reading => is_in_pool(reading.heat(), point.heat))
  is_average_at(readings, point.heat, point.rate)
    and middle.is_range_of(pool.map(reading => reading.rate()), point.rate, point.range)
    and point.pool_size == pool.size
    and point.counts_its_own(readings)
}

pub spec fn Point.counts_its_own(self, readings: [Reading]) -> Bool {
  @tiles_here == readings.count(reading => reading.heat() == @heat)
    and @bare_here == readings.count(reading => reading.heat() == @heat and reading.width == 0.0)
}

fn tested_heats(readings: [Reading]) -> List<Heat> {
  claim result.strictly_sorted((cooler, hotter) => cooler < hotter)
  claim every reading in readings { result.has(reading.heat()) }
  claim every heat in result {
    any reading in readings { reading.heat() == heat }
  }

  var heats = List<Heat>()
  for reading in readings {
    invariant heats.all_distinct(heat => heat)

    if not heats.has(reading.heat()) { heats.push(reading.heat()) }
  }

  heats.sorted()
}

fn point_at(readings: [Reading], heat: Heat) -> Point {
  proved require readings.any(reading => reading.heat() == heat)
  claim result.heat == heat and is_point_of(readings, result)

  pool = readings.filter(reading => is_in_pool(reading.heat(), heat))
  rate = average(pool)
  Point {
    heat,
    rate,
    range: middle.range_of(pool.map(reading => reading.rate()), rate),
    pool_size: pool.size,
    tiles_here: pool.count(reading => reading.heat() == heat),
    bare_here: pool.count(reading => reading.heat() == heat and not reading.has_crystals()),
  }
}

// Each tile in the pool counts once, with or without crystals, and no other tile counts.
spec fn is_average_at(readings: [Reading], heat: Heat, rate: Int) -> Bool {
  claim if result {
    any reading in readings { is_in_pool(reading.heat(), heat) and reading.rate() <= rate }
  }

  claim if result {
    any reading in readings { is_in_pool(reading.heat(), heat) and rate <= reading.rate() }
  }

  pool = readings.filter(reading => is_in_pool(reading.heat(), heat))
  is_rounded_up(rate, pool.sum(reading => reading.rate()), pool.size)
}

// Every tile counts once, including one with no crystals.
fn average(readings: [Reading]) -> Rate {
  require readings.size > 0
  claim is_rounded_up(result, readings.sum(reading => reading.rate()), readings.size)
  claim any reading in readings { reading.rate() <= result }
  claim any reading in readings { result <= reading.rate() }

  readings.sum(reading => reading.rate()).ceil_div(readings.size)
}

// ## From the tiles to a point

// However a distant tile came out, and wherever it comes in the list, a point is the same.
pub proof fn ignores_a_tile_over_ten_degrees_away(
  earlier: [Reading],
  distant: Reading,
  later: [Reading],
  before: Point,
  after: Point,
) {
  require before.heat == after.heat and (distant.heat() - before.heat).abs() > 10 * 9
  require is_point_of(earlier + later, before) and is_point_of(earlier + [distant] + later, after)

  claim after.rate == before.rate and after.range == before.range

  spec pool = (earlier + later).filter(reading => is_in_pool(reading.heat(), before.heat))
  prove identical(
    (earlier + [distant] + later).filter(reading => is_in_pool(reading.heat(), after.heat)),
    pool,
  )

  prove after.rate == before.rate
  middle.has_one_range(pool.map(reading => reading.rate()), before.rate, before.range, after.range)
}

pub proof fn no_crystals_never_raise_an_average(
  readings: [Reading],
  bare: Reading,
  heat: Heat,
  before: Rate,
  after: Rate,
) {
  require bare.width == 0.0
  require is_average_at(readings, heat, before)
  require is_average_at(readings + [bare], heat, after)

  claim after <= before
}

pub proof fn is_zero_just_when_its_pool_is_bare(readings: [Reading]) {
  claim if curve_of(readings) returns curve {
    every point in curve {
      (point.rate == 0) == readings.all(
        reading => reading.width == 0.0 or not is_in_pool(reading.heat(), point.heat)
      )
    }
  }
}

pub proof fn keeps_a_range_within_its_pool(readings: [Reading], point: Point) {
  require is_point_of(readings, point)

  claim if point.range is some((low, high)) {
    readings.any(reading => is_in_pool(reading.heat(), point.heat) and reading.rate() <= low)
      and readings.any(reading => is_in_pool(reading.heat(), point.heat) and high <= reading.rate())
  }

  spec pool = readings.filter(reading => is_in_pool(reading.heat(), point.heat))
  spec rates = pool.map(reading => reading.rate())
  if point.range is some((low, high)) {
    prove is_average_at(readings, point.heat, point.rate)
    prove low == point.rate or rates.any(rate => rate <= low)
    prove high == point.rate or rates.any(rate => rate >= high)
    prove pool.any(reading => reading.rate() <= low)
    prove pool.any(reading => reading.rate() >= high)
  }
}
