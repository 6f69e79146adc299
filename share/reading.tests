import ./samples { fired }

test "growth is the width gained per hour" {
  expect fired(1100, 90, 18.0).rate() == 12_000
  expect fired(1100, 1, 300.0).rate() == 18_000_000
  expect fired(1100, 2880, 0.1).rate() == 3
}
