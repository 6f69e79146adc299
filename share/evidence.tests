import ./crystal
import ./pools
import ./samples {
  one_bare_among_four, one_crystal_beside_three_bare, schedule, three_three_and_one,
}

// Returns the predicted width, its range, its tiles and how many of those were bare.
fn told(readings: [Reading], steps: [(Int, Int)]) -> (Int?, (Int, Int)?, Int, Int) {
  (curve, holds) = (pools.curve_of(readings), schedule(steps))
  counted = tally(curve, holds)
  (
    crystal.predict(curve, holds).final_width(),
    width_range(curve, holds),
    counted.tiles,
    counted.bare,
  )
}

test "a tile that's in both of a hold's pools counts once" {
  expect told(one_bare_among_four(), [(each(1093, 1095, 1097), 120)])
    == (21_002, (21_002, 26_668), 5, 1)
}

test "an untested hold has no range, and rests on no tiles, however near they are" {
  expect told(one_bare_among_four(), [(each(1092, 1101), 120)]) == (none, none, 0, 0)
  expect told([], [(1100, 60)]) == (none, none, 0, 0)
}

test "a plan's range adds up its holds' ends, and a tile that two holds share counts once" {
  expect told(three_three_and_one(), [(1050, 120)]) == (15_500, (11_000, 20_500), 6, 0)
  expect told(three_three_and_one(), [(1080, 30)]) == (6_500, (5_000, 8_500), 3, 0)
  expect told(three_three_and_one(), [(1050, 120), (1080, 30)]) == (22_000, (16_000, 29_000), 6, 0)
}

test "one point without a range leaves its holds and their plan without one" {
  expect told(three_three_and_one(), [(1105, 60)]) == (9_000, none, 4, 0)
  expect told(three_three_and_one(), [(1050, 120), (1080, 30), (1105, 60)]) == (31_000, none, 7, 0)
}

test "a hold rests on the pools of its points, and not on the tiles around itself" {
  expect told(one_crystal_beside_three_bare(), [(1170, 60)]) == (0, (0, 0), 3, 3)
  expect told(one_crystal_beside_three_bare(), [(1165, 60)]) == (1_000, (0, 3_000), 4, 3)
}
