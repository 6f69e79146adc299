import ./temperature { celsius, fahrenheit }

pub fn fired(degrees: Int, minutes: Minutes, width: Width) -> Reading {
  Reading { temperature: celsius(degrees), minutes, width }
}

fn predicted(readings: [Reading], degrees: Int) -> Rate? {
  rate_at(curve_of(readings), celsius(degrees).heat())
}

test "growth is the width gained per hour" {
  expect fired(1100, 90, 18.0).rate() == 12_000
  expect fired(1100, 1, 300.0).rate() == 18_000_000
  expect fired(1100, 2880, 0.1).rate() == 2
}

test "a tile with no crystals pulls the average down" {
  expect predicted([fired(1100, 60, 12.0), fired(1100, 240, 0.0)], 1100) == 6_000
}

test "a tile with no crystals widens the tested range" {
  readings = [fired(1100, 60, 12.0), fired(1160, 60, 0.0)]
  expect predicted(readings, 1145) == 3_000 and predicted(readings, 1160) == 0
}

test "a temperature between tests goes by the nearest on each side, in whatever order they came" {
  readings = [
    fired(1150, 60, 1.0), fired(1050, 60, 8.0), fired(1000, 60, 2.0), fired(1100, 60, 18.0),
  ]
  expect predicted(readings, 1060) == 10_000
  expect curve_of(readings).map(point => point.heat / 9) == [1000, 1050, 1100, 1150]
}

test "one degree outside the tests gets no prediction" {
  expect predicted([fired(1050, 60, 8.0), fired(1100, 60, 18.0)], each(1049, 1101)) is none
  expect predicted([fired(1050, 60, 8.0)], each(1049, 1051)) is none
  expect predicted([], 1050) is none
}

test "tiles at the same temperature on different scales make one point" {
  other = Reading { temperature: fahrenheit(2012), minutes: 60, width: 20.0 }
  expect curve_of([fired(1100, 60, 10.0), other]) == [Point { heat: 9900, rate: 15_000 }]
}

test "a curve can't be out of order, or have a temperature twice" {
  (cool, hot) = (Point { heat: 9_000, rate: 1 }, Point { heat: 9_001, rate: 0 })
  expect is_ascending([]) and is_ascending([hot]) and is_ascending([cool, hot])
  expect not is_ascending([hot, cool])
  expect not is_ascending([cool, hot, Point { ..hot, rate: 5 }])
}

// A plain model, in floats, which walks a degree at a time to the nearest tests.
fn modeled(readings: [Reading], degrees: Int) -> F64? {
  var low = degrees, high = degrees
  while low >= 500 and modeled_average(readings, low) is none { low -= 1 }
  while high <= 1400 and modeled_average(readings, high) is none { high += 1 }
  (start, end) = (try modeled_average(readings, low), try modeled_average(readings, high))
  if low == high { start } else { start + (end - start) * F64(degrees - low) / F64(high - low) }
}

fn modeled_average(readings: [Reading], degrees: Int) -> F64? {
  here = readings.filter(it => it.temperature.degrees == degrees)
  if here.is_empty() { return none }
  here.sum(it => F64(it.width.units) / 10.0 / (F64(it.minutes) / 60.0)) / F64(here.size)
}

// The temperatures are close together, so that many tiles share one.
type Offset = Int where 0 <= it <= 20

test "predictions match the model" (tiles: List<(Offset, Minutes, Width)>, offset: Offset) {
  readings = tiles.map(((above, minutes, width)) => fired(1000 + above, minutes, width))
  match (predicted(readings, 1000 + offset), modeled(readings, 1000 + offset)) {
    // Each of the three divisions can drop less than a micrometer.
    (some(rate), some(millimeters)) => expect (F64(rate) - millimeters * 1000.0).abs() < 3.0
    (rate, millimeters) => expect rate is none and millimeters is none
  }
}
