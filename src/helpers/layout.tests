// Checks where things are on the screen, which has a test run in a real browser.
import test_tabs { BoundingBox }

pub fn is_inside(inner: BoundingBox, outer: BoundingBox, margin: F64 = 0.0) -> Bool {
  outer.x + margin <= inner.x
    and outer.y + margin <= inner.y
    and inner.x + inner.width + margin <= outer.x + outer.width
    and inner.y + inner.height + margin <= outer.y + outer.height
}
