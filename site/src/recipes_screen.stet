// The first screen, which has a card for each recipe.
import icons { Icon }
import ../../share/growth
import ../../share/peak { fastest }
import ../../share/temperature { Scale }
import ../../src/account
import ../../src/recipes { Recipe }
import ./figures
import ./growth_chart { Sparkline }
import ./layout { Shell }
import ./recipe_forms { NewRecipeDialog }

view RecipesScreen() at "/" in Shell {
  live me = await Server.account.me()
  live listed = await Server.recipes.list()
  var is_adding = false

  <title>"Recipes · Rings in the Glaze"</title>
  <header>
    <hgroup>
      <h1>"Recipes"</h1>
      <p>"Choose a glaze to see how its crystals grow, report a test tile or plan a firing."</p>
    </hgroup>
    if @me.is_host {
      <button class="primary" on.click={@is_adding = true}>
        <Icon name={icons.plus}/>"List a recipe"
      </button>
    }
  </header>
  if @listed.is_empty() {
    <p class="empty">
      if @me.is_host {
        "List the first recipe, and potters can start reporting test tiles."
      } else {
        "There are no recipes yet. Once a host lists one, you can report test tiles for it."
      }
    </p>
  }
  <ul class="gallery">
    for recipe in @listed { <RecipeCard recipe={recipe} scale={@me.scale}/> }
  </ul>
  if @is_adding { <NewRecipeDialog on.close={@is_adding = false}/> }
}

view RecipeCard(recipe: Recipe, scale: Scale) {
  <li class="card">
    <div class="swatch glaze-{recipe.details.colorant.name}"><Sparkline curve={recipe.curve}/></div>
    <div class="caption">
      <h2><a href="/recipes/{recipe.id}">{recipe.details.name}</a></h2>
      if growth.tested_range(recipe.curve) is some((coolest, hottest)) {
        <p>
          if fastest(recipe.curve) is some(peak) {
            "Fastest at {scale.show(peak.heat)}, {figures.rate(peak.rate)}"
          } else {
            "No crystals so far"
          }
        </p>
        <p class="muted">
          "{recipe.tile_count.with_noun("tile", "tiles")} · {scale.show_range(coolest, hottest)}"
        </p>
      } else {
        <p class="muted">"Waiting for its first tile"</p>
      }
    </div>
  </li>
}
