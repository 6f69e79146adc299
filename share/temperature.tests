import ./samples { celsius, fahrenheit }

test "the two scales are compared exactly" {
  expect fahrenheit(2012).heat() == celsius(1100).heat()
  expect celsius(1093).heat() < fahrenheit(2000).heat() < celsius(1094).heat()
}

test "the two scales have the same limits" {
  expect fahrenheit(932).heat() == celsius(500).heat()
  expect fahrenheit(2552).heat() == celsius(1400).heat()
  expect not is_in_range(each(499, 1401), :celsius)
  expect not is_in_range(each(931, 2553), :fahrenheit)
}

test "a temperature reads as it was typed, on its own scale" {
  for degrees in 500..=1400 {
    expect Scale.celsius.show(celsius(degrees).heat()) == "{degrees} °C"
  }

  for degrees in 932..=2552 {
    expect Scale.fahrenheit.show(fahrenheit(degrees).heat()) == "{degrees} °F"
  }
}

test "a converted temperature keeps its tenths" {
  expect Scale.celsius.show(fahrenheit(2000).heat()) == "1093.3 °C"
  expect Scale.fahrenheit.show_range(celsius(1001).heat(), celsius(1100).heat()) == "1833.8–2012 °F"
}

test "a setting is on the reader's scale where that has a whole degree" {
  expect Scale.celsius.show_setting(fahrenheit(2012).heat()) == "1100 °C"
  expect Scale.celsius.show_setting(fahrenheit(2000).heat()) == "2000 °F (1093.3 °C)"
}

test "the nearest whole degree is under half a degree away" (scale: Scale, heat: Heat) {
  expect (F64(scale.nearest(heat).degrees) - scale.degrees(heat)).abs() < 0.5
}

test "every temperature is read back from its text, and nothing out of range is" {
  for held_at in List.filled_by(901, i => celsius(500 + i))
      + List.filled_by(1621, i => fahrenheit(932 + i)) {
    expect Temperature.read("{held_at}") == held_at
  }

  expect Temperature.read(each("499 °C", "1401 °C", "931 °F", "2553 °F", "1100", " °C", "")) is none
}

test "a temperature is sent as its two fields" {
  sent = `{"degrees":1985,"scale":"fahrenheit"}`
  expect json.encode(fahrenheit(1985)) == sent
    and json.decode<Temperature>(sent) == fahrenheit(1985)
}
