// One recipe, with all that has been found out about it.
import calls
import icons { Icon }
import router
import widgets/dialog
import ../../share/growth
import ../../share/peak { fastest }
import ../../share/temperature { Scale }
import ../../src/account
import ../../src/plans
import ../../src/recipes { Recipe }
import ../../src/tiles
import ./figures
import ./growth_chart { GrowthChart }
import ./layout { Shell }
import ./next_tests { NextTests }
import ./plan_gallery { PlanGallery }
import ./recipe_forms { EditRecipeDialog }
import ./tile_forms { NewTileDialog }
import ./tile_table { TileTable }

view RecipeScreen(id: Text) at "/recipes/{id}" in Shell {
  live me = await Server.account.me()
  live recipe = await Server.recipes.one(id)
  live tested = await Server.tiles.list(id)
  live sketches = await Server.plans.list(id)
  var is_reporting = false

  <title>"{@recipe.details.name} · Rings in the Glaze"</title>
  <header>
    <h1>{@recipe.details.name}</h1>
    <div class="row">
      <a class="button" href="/recipes/{id}/plan"><Icon name={icons.flame}/>"Plan a firing"</a>
      <button class="primary" on.click={@is_reporting = true}>
        <Icon name={icons.plus}/>"Report a tile"
      </button>
    </div>
  </header>
  <Findings recipe={@recipe} scale={@me.scale}/>
  <div class="with-aside">
    <div class="card stack">
      <h2>"How fast its crystals grow"</h2>
      <GrowthChart
        curve={@recipe.curve}
        scale={@me.scale}
        readings={@tested.map(it => it.tile.report.reading)}
      />
    </div>
    <div class="stack">
      <Formula
        recipe={@recipe}
        is_host={@me.is_host}
        is_unused={@tested.is_empty() and @sketches.is_empty()}
      />
      <NextTests
        curve={@recipe.curve}
        planned={@sketches.flat_map(it => it.crystal.rings)}
        scale={@me.scale}
      />
    </div>
  </div>
  <section>
    <h2>"Test tiles"</h2>
    <TileTable listed={@tested} scale={@me.scale}/>
  </section>
  <section>
    <h2>"Plans for this recipe"</h2>
    <PlanGallery sketches={@sketches} empty="Nobody has planned a firing yet."/>
  </section>
  if @is_reporting {
    <NewTileDialog recipe={@recipe} scale={@me.scale} on.close={@is_reporting = false}/>
  }
}

view Findings(recipe: Recipe, scale: Scale) {
  (coolest, hottest) = growth.tested_range(recipe.curve) else return

  <dl class="stats">
    <div><dt>"Test tiles"</dt><dd>"{recipe.tile_count}"</dd></div>
    <div><dt>"Tested range"</dt><dd>{scale.show_range(coolest, hottest)}</dd></div>
    if fastest(recipe.curve) is some(peak) {
      <div><dt>"Grows fastest at"</dt><dd>{scale.show(peak.heat)}</dd></div>
      <div><dt>"Growth there"</dt><dd>{figures.rate(peak.rate)}</dd></div>
    }
  </dl>
}

view Formula(recipe: Recipe, is_host: Bool, is_unused: Bool) {
  live decision = calls.deciding_on(recipe.details)
  var is_editing = false

  <aside class="card stack">
    <h2>"The glaze"</h2>
    <p class="as-typed">{recipe.details.ingredients}</p>
    if not recipe.details.notes.is_blank() { <p class="as-typed muted">{recipe.details.notes}</p> }
    if is_host {
      <div class="row">
        <button class="small" on.click={@is_editing = true}>"Edit recipe"</button>
        if is_unused {
          <button
            class="small ghost"
            on.click={
              if await dialog.confirm(
                "Remove {recipe.details.name}?",
                accept: "Remove",
                is_destructive: true,
              ) {
                await Server.recipes.remove(recipe.id, @decision.seen)
                router.replace("/")
              }
            }
          >
            "Remove recipe"
          </button>
        }
      </div>
    }
  </aside>
  if @is_editing {
    <EditRecipeDialog key={recipe.id} glaze={recipe} on.close={@is_editing = false}/>
  }
}
