// What both a saved plan and its editor say about how well a predicted hold has been tested.
import ../../share/crystal { Hold }
import ../../share/evidence
import ../../share/pools { Curve }
import ../../share/temperature { Scale }
import ./figures

pub view HoldEvidence(hold: Hold, curve: Curve, scale: Scale) {
  counted = evidence.tally(curve, [hold])
  bare = if counted.bare == 0 { "none" } else { "{counted.bare}" }
  thin = evidence.points_without_range(curve, hold).map(point => scale.show(point.heat))

  <small class="evidence muted">
    <span>
      match evidence.width_range(curve, [hold]) {
        some((low, high)) => "Range {figures.width_range(low, high)}"
        none => "Too few tiles near {thin.join(" and ")} for a range"
      }
    </span>
    <span>"From {counted.tiles.with_noun("tile", "tiles")}, {bare} bare"</span>
  </small>
}
