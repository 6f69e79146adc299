// Checks where things are on the screen, which has a test run in a real browser.
import test_tabs { BoundingBox, BrowserTab, css }

pub fn is_inside(inner: BoundingBox, outer: BoundingBox, margin: F64 = 0.0) -> Bool {
  outer.x + margin <= inner.x
    and outer.y + margin <= inner.y
    and inner.x + inner.width + margin <= outer.x + outer.width
    and inner.y + inner.height + margin <= outer.y + outer.height
}

// None of `boxes` overlaps another of them, or any of `others`.
pub fn expect_apart(boxes: [BoundingBox], others: [BoundingBox] = []) {
  for i, box in boxes {
    expect not (boxes[..i] + others).any(other => box.overlaps(other))
  }
}

// A screen of this height shows the whole of a plan, or of its editor.
pub const tall_screen = 2400

// On a tall screen of this width, none of a plan's figures is cut off or out of view, and nor is
// what any of the selectors in `also` matches.
pub fn expect_figures_fit(tab: BrowserTab, screen_width: Int, also: [Str] = []) {
  selectors = ["td, td *, .gain, .hold-outcome, .hold-outcome *, .headline *"] + also
  figures = css(selectors.join(", "))
  expect not tab.overflows_horizontally(figures)
  expect_no_sideways_scroll(tab)
  screen = BoundingBox { x: 0.0, y: 0.0, width: F64(screen_width), height: F64(tall_screen) }
  expect tab.bounding_boxes(figures).all(box => is_inside(box, screen))
}

pub fn expect_no_sideways_scroll(tab: BrowserTab) {
  expect not tab.overflows_horizontally(css("html, .hold-table, div:has(> table), .hold-row"))
}
