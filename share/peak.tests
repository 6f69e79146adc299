import ./samples { celsius, one_bare_among_four }

test "the coolest of the points that tie is the fastest" {
  expect fastest(curve_of(one_bare_among_four().reversed()))?.heat == celsius(1093).heat()
}
