import ./samples { celsius, fired, one_bare_among_four }

fn predicted(readings: [Reading], degrees: Int) -> Rate? {
  rate_at(curve_of(readings), celsius(degrees).heat())
}

test "a tile with no crystals pulls the average down" {
  expect predicted([fired(1100, 60, 12.0), fired(1100, 240, 0.0)], 1100) == 6_000
}

test "a tile with no crystals widens the tested range" {
  readings = [fired(1100, 60, 12.0), fired(1160, 60, 0.0)]
  expect predicted(readings, 1145) == 3_000 and predicted(readings, 1160) == 0
}

test "a temperature between tests goes by the nearest on each side, in whatever order they came" {
  readings = [
    fired(1150, 60, 1.0), fired(1050, 60, 8.0), fired(1000, 60, 2.0), fired(1100, 60, 18.0),
  ]
  expect predicted(readings, 1060) == 10_000
  expect curve_of(readings).map(point => point.heat / 9) == [1000, 1050, 1100, 1150]
}

test "one degree outside the tests gets no prediction" {
  expect predicted([fired(1050, 60, 8.0), fired(1100, 60, 18.0)], each(1049, 1101)) is none
  expect predicted([fired(1050, 60, 8.0)], each(1049, 1051)) is none
  expect predicted([], 1050) is none
}

test "a pool doesn't widen the tested range" {
  expect predicted(one_bare_among_four(), each(1092, 1101)) is none
}
