import ./pools
import ./samples { schedule, slow_fast_and_bare }

fn grown(steps: [(Int, Int)]) -> Crystal {
  predict(pools.curve_of(slow_fast_and_bare()), schedule(steps))
}

fn edges(crystal: Crystal) -> List<(Int, Int)> {
  crystal.rings.map(ring => (ring.inner, ring.outer))
}

test "each hold adds a ring around the last" {
  crystal = grown([(1100, 90), (1000, 15), (1050, 45)])
  expect edges(crystal) == [(0, 18_000), (18_000, 19_000), (19_000, 25_000)]
  expect crystal.final_width() == 25_000 and crystal.minutes() == 150
}

test "an untested hold has no ring, and leaves the final width unknown" {
  crystal = grown([(1100, 60), (each(999, 1161), 60), (1000, 60)])
  expect edges(crystal) == [(0, 12_000), (12_000, 12_000), (12_000, 16_000)]
  expect crystal.rings[1].rate is none
  expect crystal.final_width() is none and crystal.drawn_width() == 16_000
}

fn widths_so_far(crystal: Crystal) -> List<Int?> {
  List.filled_by(crystal.rings.size, i => crystal.width_so_far(i))
}

test "a width so far adds up the holds, and stays the same over one that adds nothing" {
  expect widths_so_far(grown([(1160, 60), (1100, 90), (1160, 60), (1000, 15)]))
    == [0, 18_000, 18_000, 19_000]
}

test "there's no width so far from the first untested hold onward" {
  untested = (each(999, 1161), 60)
  expect widths_so_far(grown([(1100, 60), untested, (1000, 60)])) == [12_000, none, none]
  expect widths_so_far(grown([untested, (1100, 60)])) == [none, none]
}

test "no growth is still a prediction" { expect grown([(1160, 60)]).final_width() == 0 }
