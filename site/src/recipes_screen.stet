// The first screen, which lists the recipes.
import ../../src/recipes
import ./layout { Layout }

view RecipesScreen() at "/" in Layout {
  live all = await Server.recipes.list()

  <header>
    <h1>"Recipes"</h1>
    <button on.click={Server.sign_out("/")}>"Sign out"</button>
  </header>
  <ul class="list">
    for recipe in @all { <li>{recipe.details.name}</li> }
  </ul>
}
