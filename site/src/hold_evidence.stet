// What both a saved plan and its editor say about how well a predicted hold has been tested.
import ../../share/crystal { Hold }
import ../../share/evidence
import ../../share/growth { Curve }
import ./figures

pub view HoldEvidence(hold: Hold, curve: Curve) {
  counted = evidence.tally(curve, [hold])
  bare = if counted.bare == 0 { "none" } else { "{counted.bare}" }

  <small class="evidence muted">
    <span>
      match evidence.width_range(curve, [hold]) {
        some((low, high)) => "Range {figures.width_range(low, high)}"
        none => "Too few tiles for a range"
      }
    </span>
    <span>"From {counted.tiles.with_noun("tile", "tiles")}, {bare} bare"</span>
  </small>
}
