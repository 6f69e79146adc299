// How measurements are written on the page.

fn millimeters(micrometers: Int) -> Text {
  tenths = (micrometers + 50) / 100

  // Very slow growth mustn't be mistaken for none at all.
  if tenths == 0 and micrometers > 0 { "< 0.1" } else { "{tenths / 10}.{tenths % 10}" }
}

pub fn width(micrometers: Int) -> Text { "{millimeters(micrometers)} mm" }

expect width(0) == "0.0 mm" and width(49) == "< 0.1 mm" and width(50) == "0.1 mm"
expect width(12_349) == "12.3 mm" and width(19_950) == "20.0 mm"

pub fn width_range(low: Int, high: Int) -> Text {
  // A dash is hard to read beside "< 0.1".
  joint = if width(low).has('<') or width(high).has('<') { " to " } else { "–" }
  "{millimeters(low)}{joint}{width(high)}"
}

expect width_range(21_002, 26_668) == "21.0–26.7 mm" and width_range(0, 0) == "0.0–0.0 mm"
expect width_range(0, 49) == "0.0 to < 0.1 mm" and width_range(1, 300) == "< 0.1 to 0.3 mm"

pub fn rate(micrometers_per_hour: Int) -> Text { "{width(micrometers_per_hour)}/h" }

pub fn duration(minutes: Int) -> Text {
  match (minutes / 60, minutes % 60) {
    (0, _) => "{minutes} min"
    (hours, 0) => "{hours} h"
    (hours, rest) => "{hours} h {rest} min"
  }
}

expect duration(45) == "45 min" and duration(120) == "2 h" and duration(135) == "2 h 15 min"
