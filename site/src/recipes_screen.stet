// The first screen, which lists the recipes.
import ../../src/recipes
import ./layout { Shell }

view RecipesScreen() at "/" in Shell {
  live all = await Server.recipes.list()

  <header>
    <h1>"Recipes"</h1>
  </header>
  <ul class="list">
    for recipe in @all { <li>{recipe.details.name}</li> }
  </ul>
}
