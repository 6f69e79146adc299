// The two fields for a temperature, which share one part of a draft.
import editing { Draft }
import locale
import unicode
import ../../share/temperature { Scale, Temperature, join_text, limits_message, split_text }

// The scale sits beside the number, so that a saved temperature is edited just as it was typed.
pub view TemperatureInput(edit value: Draft<Temperature>, name: Str) {
  live entry = Entry.of(@value)

  <span class="input">
    <input
      aria-label={name}
      inputmode="numeric"
      value={@entry.degrees}
      on.input={Entry { ..@entry, degrees: value }.store(edit @value)}
      form-part={edit @value}
      form-problem={if @value.value() is none { @entry.problem() } else { "" }}
      required
    />
    <select
      aria-label="{name}, scale"
      value={@entry.scale}
      on.change={Entry { ..@entry, scale: value }.store(edit @value)}
    >
      for scale in Scale.all { <option value={scale.name}>{scale.symbol}</option> }
    </select>
  </span>
}

// What the fields show. The degrees may be blank or half typed.
pub data Entry { degrees: Text = "", scale: Scale }

pub fn Entry.of(part: Draft<Temperature>) -> Entry {
  (degrees, scale) = split_text(part.text())
  Entry { degrees, scale: scale else :celsius }
}

// Even an entry that's no number is stored as text, or the draft couldn't tell one from another.
pub fn Entry.store(self, edit part: Draft<Temperature>) {
  plain = @number().map(number => "{number}") else copy @degrees
  editing.enter(edit part, join_text(plain, @scale), shown: join_text(@degrees, @scale))
}

fn Entry.number(self) -> Int? { whole_number(@degrees, locale.decimal_mark()) }

// Says why an entry that isn't a temperature is refused.
fn Entry.problem(self) -> Text {
  if @degrees.is_blank() {
    "This is required."
  } else if @number() is none {
    "Enter a whole number."
  } else {
    limits_message
  }
}

// As in Stet's own fields, the digits may be of any script, and have a mark after the thousands.
fn whole_number(typed: Str, decimal_mark: Str) -> Int? {
  var plain = ""
  for c in unicode.trim(typed).chars {
    if unicode.digit_value(c) is some(digit) { plain += "{digit}" } else { plain.push_char(c) }
  }

  (thousands, rest) = plain.cut(if decimal_mark == "," { '.' } else { ',' })
  if rest is some(units) and units.size == 3 {
    "{thousands}{units}".to_int()
  } else {
    plain.to_int()
  }
}

expect whole_number(each("1100", " 1100 ", "1,100", "１１００", "١١٠٠"), ".") == 1100
expect whole_number("1.100", ",") == 1100 and whole_number("1,100", ",") is none
expect whole_number(each("", "1100.5", "110,5", "1.100", "1100 °C"), ".") is none
