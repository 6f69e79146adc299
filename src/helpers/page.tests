// Types into the page, and reads it back.
import test_tabs { BrowserTab, css, role }

// ## Typing

pub fn sign_in_by_form(tab: BrowserTab, name: Str, password: Str) {
  tab.type("Email", "{name}@example.com")
  tab.type("Password", password)
  tab.click("Sign in")
}

pub fn type_tile(tab: BrowserTab, degrees: Str, minutes: Str, width: Str) {
  tab.type(role(:field, "Held at"), degrees)
  tab.type("Minutes", minutes)
  tab.type("Crystal width, in mm", width)
}

pub fn type_hold(tab: BrowserTab, number: Int, degrees: Str, minutes: Str) {
  tab.type("Temperature of hold {number}", degrees)
  tab.type("Minutes of hold {number}", minutes)
}

// ## Reading

// Returns the measurements and the potter from each row of the table.
pub fn tile_cells(tab: BrowserTab) -> List<Text> { tab.texts(css("tbody td:nth-child(-n+5)")) }

// These two read a saved plan or its editor.
pub fn gains(tab: BrowserTab) -> List<Text> {
  tab.texts(css(".gain, .hold-gain > span, td > .badge"))
}

pub fn widths_so_far(tab: BrowserTab) -> List<Text> { tab.texts(css(".so-far")) }

// A saved plan and its editor both have to show these. `total` is the final width and its range.
pub fn expect_shown(tab: BrowserTab, added: [Text], evidence: [Text], total: Str, tiles: Int?) {
  expect gains(tab) == added
  expect tab.texts(css(".evidence")) == evidence
  expect tab.texts(css(".headline")) == [total]
  expect match tiles {
    some(count) => tab.has_text(css(".prediction"), "from {count} test tiles.")
    none => not tab.has_text(css(".prediction"), "test tile")
  }
}

pub fn number_in(tab: BrowserTab, selector: Str, attribute: Str) -> F64 {
  tab.attribute(css(selector), attribute)?.to_float() else panic("it isn't a number")
}

// Measures across each circle against the scale bar, as a reader would. The widest comes first,
// and any dashed ones last.
pub fn measured(tab: BrowserTab) -> List<Text> {
  label = tab.texts(css(".scale-bar text"))[0].replace(" mm", "")
  per_unit = (label.to_float() else panic("no scale")) / number_in(tab, ".scale-bar rect", "width")
  List.filled_by(tab.count(css(".crystal > circle")), i => {
    (2.0 * number_in(tab, ".crystal > circle:nth-of-type({i + 1})", "r") * per_unit).to_fixed(1)
  })
}
