// The temperatures, tiles and holds that tests are written with.
import ./crystal { Hold }
import ./reading { Minutes, Reading, Width }
import ./temperature { Scale, Temperature }

pub fn celsius(degrees: Int) -> Temperature { Temperature { degrees, scale: :celsius } }
pub fn fahrenheit(degrees: Int) -> Temperature { Temperature { degrees, scale: :fahrenheit } }

// These are just outside the limits, and each is refused with `out_of_range_message`.
pub const out_of_range: List<(Int, Scale)> = [
  (499, :celsius), (1401, :celsius), (931, :fahrenheit), (2553, :fahrenheit),
]

pub const out_of_range_message = "Enter a temperature from 500 to 1400 °C, or 932 to 2552 °F."

// ## Tiles

pub fn fired(degrees: Int, minutes: Minutes, width: Width) -> Reading {
  Reading { temperature: celsius(degrees), minutes, width }
}

// Each tile is a temperature in Celsius and the width that it grew in an hour.
pub fn hour_tiles(tiles: [(Int, Width)]) -> List<Reading> {
  tiles.map(((degrees, width)) => fired(degrees, 60, width))
}

// These grow 4 mm an hour at 1000 °C, 12 at 1100 °C, and nothing at 1160 °C.
pub fn slow_fast_and_bare() -> List<Reading> {
  [fired(1000, 120, 8.0), fired(1100, 30, 6.0), fired(1160, 60, 0.0)]
}

// These average 6 mm an hour at 1040 °C, 13 at 1080 °C and 5 at 1130 °C. Only the hottest point has
// too few tiles for a range.
pub fn three_three_and_one() -> List<Reading> {
  hour_tiles([
    (1040, 4.0), (1040, 6.0), (1040, 8.0), (1080, 10.0), (1080, 12.0), (1080, 17.0), (1130, 5.0),
  ])
}

pub fn one_bare_among_four() -> List<Reading> {
  [
    fired(1093, 240, 52.0), fired(1093, 180, 41.0), fired(1093, 120, 25.0), fired(1095, 30, 0.0),
    fired(1100, 180, 40.0),
  ]
}

pub fn one_crystal_beside_three_bare() -> List<Reading> {
  hour_tiles([(1150, 6.0), (1160, 0.0), (1170, 0.0), (1175, 0.0)])
}

// ## Holds

// Each step is a temperature in Celsius and its minutes.
pub fn schedule(steps: [(Int, Int)]) -> List<Hold> {
  List.filled_by(steps.size, id => Hold {
    id,
    temperature: celsius(steps[id].0),
    minutes: steps[id].1,
  })
}

// By the tiles of `three_three_and_one`, these add 15.5, 6.5 and 9.0 mm.
pub const three_holds: List<(Int, Int)> = [(1050, 120), (1080, 30), (1105, 60)]

// The first, second and fourth of these are too close on a chart to have a label each.
pub const close_holds: List<(Int, Int)> = [(1080, 60), (1078, 120), (1040, 60), (1080, 60)]
