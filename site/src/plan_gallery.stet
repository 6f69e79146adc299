// Plans as cards, each with its predicted crystal.
import ../../src/plans { Sketch }
import ./crystal_drawing { CrystalDrawing, describe }
import ./figures

pub view PlanGallery(sketches: List<Sketch>, empty: Str) {
  if sketches.is_empty() {
    <p class="empty">{empty}</p>
  } else {
    <ul class="gallery plans">
      for sketch in sketches key sketch.plan.id { <PlanCard sketch={sketch}/> }
    </ul>
  }
}

view PlanCard(sketch: Sketch) {
  <li class="card">
    <CrystalDrawing crystal={sketch.crystal} colorant={sketch.colorant}/>
    <div class="caption">
      <h3><a href="/plans/{sketch.plan.id}">{sketch.plan.details.name}</a></h3>
      <p>"{describe(sketch.crystal)} · {figures.duration(sketch.crystal.minutes())}"</p>
      <p class="muted">"{sketch.recipe_name} · {sketch.author}"</p>
    </div>
  </li>
}
