import ./reading { Width }
import ./samples {
  celsius, fahrenheit, fired, hour_tiles, one_bare_among_four, one_crystal_beside_three_bare,
}

fn rates(readings: [Reading]) -> List<Int> { curve_of(readings).map(point => Int(point.rate)) }

fn ranges(readings: [Reading]) -> List<(Rate, Rate)?> {
  curve_of(readings).map(point => point.range)
}

test "tiles at the same temperature on different scales make one point" {
  other = Reading { temperature: fahrenheit(2012), minutes: 60, width: 20.0 }
  expect curve_of([fired(1100, 60, 10.0), other])
    == [Point { heat: 9900, rate: 15_000, pool_size: 2, tiles_here: 2 }]
}

test "a curve can't be out of order, or have a temperature twice" {
  (cool, hot) = (Point { heat: 9_000, rate: 1 }, Point { heat: 9_001, rate: 0 })
  expect is_ascending([]) and is_ascending([hot]) and is_ascending([cool, hot])
  expect not is_ascending([hot, cool])
  expect not is_ascending([cool, hot, Point { ..hot, rate: 5 }])
}

test "a pool reaches exactly 10 °C or 18 °F each way" {
  middle = celsius(1100).heat()
  expect is_in_pool(
    each(celsius(1090), celsius(1110), fahrenheit(1994), fahrenheit(2030)).heat(),
    middle,
  )
  expect not is_in_pool(
    each(celsius(1089), celsius(1111), fahrenheit(1993), fahrenheit(2031)).heat(),
    middle,
  )
}

test "nearby tiles share a pool" {
  expect rates(one_bare_among_four()) == [10_501, 10_501, 10_501]
}

test "a point is zero only if its whole pool is bare" {
  expect rates(one_crystal_beside_three_bare()) == [3_000, 2_000, 0, 0]
}

test "a tile that's corrected by 1 °F joins a pool, which then has enough for a range" {
  in_celsius = hour_tiles([(1080, 6.0), (1090, 12.0), (1100, 15.0)])
  reported = in_celsius + [Reading { temperature: fahrenheit(2031), minutes: 60, width: 3.0 }]
  expect rates(reported) == [9_000, 11_000, 13_500, 3_000]
  expect ranges(reported) == [none, (6_000, 15_000), none, none]

  corrected = in_celsius + [Reading { temperature: fahrenheit(2030), minutes: 60, width: 3.0 }]
  expect rates(corrected) == [9_000, 11_000, 10_000, 9_000]
  expect ranges(corrected) == [none, (6_000, 15_000), (3_000, 15_000), none]
}

test "a range sets aside a quarter of the pool from each end, rounded down" {
  widths: List<Width> = [13.0, 0.0, 11.0, 14.0, 8.0, 12.0, 10.0, 20.0]
  eight = widths.map(width => fired(1100, 60, width))
  expect rates(eight) == [11_000] and ranges(eight) == [(10_000, 13_000)]
  expect rates(eight[..7]) == [9_715] and ranges(eight[..7]) == [(8_000, 13_000)]
}

test "a range stretches either way, just to the average" {
  expect ranges(one_bare_among_four())[0] == (10_501, 13_334)
  expect ranges(hour_tiles([(1100, 0.0), (1100, 40.0), (1100, 0.0), (1100, 0.0)])) == [(0, 10_000)]
}
