// What both a saved plan and its editor say about the crystal.
import ../../share/crystal { Crystal }
import ../../share/evidence
import ../../share/growth
import ../../share/temperature { Scale }
import ../../src/recipes { Recipe }
import ./crystal_drawing { CrystalDrawing, describe }
import ./figures

pub view Prediction(crystal: Crystal, recipe: Recipe, scale: Scale) {
  live holds = crystal.rings.map(ring => ring.hold)
  live tiles = evidence.tally(recipe.curve, @holds).tiles

  <figure class="card prediction">
    <CrystalDrawing crystal={crystal} colorant={recipe.details.colorant} is_numbered/>
    <figcaption>
      <div class="headline">
        <h2>{describe(crystal)}</h2>
        if evidence.width_range(recipe.curve, @holds) is some((low, high)) {
          <p>"Range {figures.width_range(low, high)}"</p>
        }
      </div>
      if crystal.final_width() is none {
        <p class="warning">{why_unknown(crystal, recipe, scale)}</p>
      } else {
        <p class="muted">
          "A sketch to scale, from {@tiles.with_noun("test tile", "test tiles")}. Paler rings stand for hotter holds."
        </p>
      }
    </figcaption>
  </figure>
}

fn why_unknown(crystal: Crystal, recipe: Recipe, scale: Scale) -> Text {
  (coolest, hottest) = growth.tested_range(recipe.curve)
    else return "{recipe.details.name} has no test tiles yet, so no hold gets a prediction."

  reason: Text =
    "A hold outside the tested {scale.show_range(coolest, hottest)} gets no prediction."
  if crystal.drawn_width() == 0 {
    reason
  } else {
    "{reason} A dashed line marks where its ring is left out."
  }
}
