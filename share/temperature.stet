// Kiln temperatures, which potters give in either Celsius or Fahrenheit.
import format
import json { Json }

pub table Scale | symbol: Str {
  celsius       | "°C"
  fahrenheit    | "°F"
}

// A temperature in ninths of a degree Celsius. A whole degree on either scale is a whole number of
// these, so tiles from different kilns are compared without any rounding.
pub type Heat = Int where 500 * 9 <= it <= 1400 * 9

// The heat in one degree.
pub const degree_celsius = 9
const degree_fahrenheit = 5

// A temperature as it was set on the kiln.
pub data Temperature { degrees: Int, scale: Scale } where is_in_range(degrees, scale)

fn is_in_range(degrees: Int, scale: Scale) -> Bool {
  match scale {
    :celsius => 500 <= degrees <= 1400
    :fahrenheit => 932 <= degrees <= 2552
  }
}

pub fn Temperature.heat(self) -> Heat {
  match @scale {
    :celsius => @degrees * degree_celsius
    :fahrenheit => (@degrees - 32) * degree_fahrenheit
  }
}

// Any two temperatures are as far apart in heat as they are by °F = °C × 9/5 + 32.
pub proof fn compares_scales_exactly(one: Temperature, other: Temperature) {
  claim one.heat() - other.heat() == in_fifths_fahrenheit(one) - in_fifths_fahrenheit(other)
}

spec fn in_fifths_fahrenheit(temperature: Temperature) -> Int {
  match temperature.scale {
    :celsius => temperature.degrees * 9 + 32 * 5
    :fahrenheit => temperature.degrees * 5
  }
}

pub fn Scale.degrees(self, heat: Heat) -> F64 {
  match self {
    :celsius => F64(heat) / F64(degree_celsius)
    :fahrenheit => F64(heat) / F64(degree_fahrenheit) + 32.0
  }
}

// The nearest whole degree on this scale.
pub fn Scale.nearest(self, heat: Heat) -> Temperature {
  claim result.scale == self
  claim every other: Temperature {
    if other.scale == self { (result.heat() - heat).abs() <= (other.heat() - heat).abs() }
  }

  degrees = match self {
    :celsius => (heat + degree_celsius / 2) / degree_celsius
    :fahrenheit => (heat + degree_fahrenheit / 2) / degree_fahrenheit + 32
  }

  Temperature { degrees, scale: self }
}

// What to set a kiln to, to reach a tile's or a hold's heat exactly. That's on the other scale if
// this one has no whole degree there.
pub fn Scale.setting_for(self, heat: Heat) -> Temperature {
  claim every fired: Temperature {
    if fired.heat() == heat {
      result.heat() == heat and (fired.scale != self or result.scale == self)
    }
  }

  other = if self is :celsius { Scale.fahrenheit } else { Scale.celsius }
  if @nearest(heat).heat() == heat { @nearest(heat) } else { other.nearest(heat) }
}

// A converted temperature keeps its tenths. Otherwise a hold at 1093 °C could be told that it's
// cooler than a tile at "1093 °C".
fn Scale.number(self, heat: Heat) -> Text { @degrees(heat).to_fixed(1).without_trailing_zeros() }

pub fn Scale.show(self, heat: Heat) -> Text { "{@number(heat)} {@symbol}" }

pub fn Scale.show_range(self, low: Heat, high: Heat) -> Text {
  if low == high { @show(low) } else { "{@number(low)}–{@show(high)}" }
}

// For a temperature that the reader is asked to fire at. It begins with one that they can type.
pub fn Scale.show_setting(self, heat: Heat) -> Text {
  setting = @setting_for(heat)
  if setting.scale == self { @show(heat) } else { "{setting.scale.show(heat)} ({@show(heat)})" }
}

// ## In a form

// A form merges two devices' edits field by field, but takes a type that's read from text as one
// part. So no form can join one device's degrees to another's scale.
pub Temperature is Shown, FromText {
  fn text(self) -> Text { join_text("{@degrees}", @scale) }

  fn read(text: Str) -> Temperature? {
    (number, named_scale) = split_text(text)
    (degrees, scale) = (try number.to_int(), try named_scale)
    if is_in_range(degrees, scale) { Temperature { degrees, scale } } else { none }
  }
}

// These two write "1100 °C" and take it apart. The degrees are text, since in a form they may be
// blank or half typed.
pub fn join_text(degrees: Str, scale: Scale) -> Text { "{degrees} {scale.symbol}" }

pub fn split_text(text: Str) -> (Str, Scale?) {
  (degrees, symbol) = text.cut_last(' ')
  (degrees, Scale.all.first_where(scale => scale.symbol == symbol))
}

// ## As it's saved and sent

// That text is only for forms. The store and JSON have these two fields.
pub data SavedAndSent is Json { degrees: Int, scale: Scale }
  where is_in_range(degrees, scale), "Enter a temperature from 500 to 1400 °C, or 932 to 2552 °F."

// A form's field says the same. A `where` can't name a constant, so the build gets these words by
// having a temperature refused.
pub const limits_message = why_refused(`{"degrees":0,"scale":"celsius"}`)

fn why_refused(sent: Str) -> Text {
  _ = json.decode<SavedAndSent>(sent) catch refusal { return "{refusal.reason}" }
  panic("it was accepted")
}

pub Temperature is StandIn {
  is_lossless = true

  fn stand_in(self) -> SavedAndSent { SavedAndSent { degrees: @degrees, scale: @scale } }

  fn from_stand_in(take saved: SavedAndSent) -> Temperature? {
    Temperature { degrees: saved.degrees, scale: saved.scale }
  }
}

pub Temperature is Json {
  fn put_to(self, edit out: json.Out, depth: format.Levels) { @stand_in().put_to(edit out, depth) }

  fn get_from<I: format.Reader of json.In>(edit input: I, depth: format.Levels) -> Temperature? {
    Temperature.from_stand_in(try SavedAndSent.get_from(edit input, depth))
  }
}
