// The dialogs in which a host lists a recipe or edits one.
import drafts
import editing { Draft }
import router
import widgets/dialog
import ../../share/recipe { Colorant, RecipeDetails }
import ../../src/recipes { Recipe }
import ./layout { Field, FormButtons }

pub view NewRecipeDialog(on.close) {
  var draft = Draft<RecipeDetails>.blank()

  <dialog.Dialog aria-label="New recipe" on.close={on.close()}>
    <form
      edits={edit @draft}
      key={1}
      on.submit={
        id = await Server.recipes.add(form)
        router.push("/recipes/{id}")
      }
    >
      <h2>"New recipe"</h2>
      <drafts.Autosave name="new recipe"/>
      <RecipeFields details={edit @draft} has_tiles={false}/>
      <FormButtons submit="Save recipe" on.cancel={on.close()}/>
    </form>
  </dialog.Dialog>
}

pub view EditRecipeDialog(glaze: Recipe, on.close) {
  var draft = Draft.of(glaze.details)
  live has_tiles = glaze.tile_count > 0

  // If a first tile comes in meanwhile, it locks the field, and what was typed there can't be
  // saved.
  task restore_ingredients {
    run while @has_tiles

    @draft.ingredients.set(glaze.details.ingredients)
  }

  <dialog.Dialog aria-label="Edit this recipe" on.close={on.close()}>
    <form
      edits={edit @draft}
      key={glaze.id}
      on.submit={
        await Server.recipes.update(glaze.id, form)
        on.close()
      }
    >
      <h2>"Edit this recipe"</h2>
      <drafts.Autosave name="recipe {glaze.id}"/>
      <RecipeFields details={edit @draft} has_tiles={@has_tiles}/>
      <FormButtons submit="Save recipe" on.cancel={on.close()}/>
    </form>
  </dialog.Dialog>
}

view RecipeFields(edit details: Draft<RecipeDetails>, has_tiles: Bool) {
  <Field label="Name" value={edit @details.name} required autofocus autocomplete="off"/>
  <div>
    <label>
      "Ingredients"
      <textarea rows="5" value={edit @details.ingredients} readonly={has_tiles} required></textarea>
    </label>
    <small class="muted">
      if has_tiles {
        "These have been tested, so they're fixed. List a changed mix as a new recipe."
      } else {
        "Write one on each line. They're fixed once a test tile is reported."
      }
    </small>
  </div>
  <label>
    "Color for sketches"
    <select value={edit @details.colorant}>
      for colorant in Colorant.all { <option value={colorant.name}>{colorant.label}</option> }
    </select>
  </label>
  <label>
    "Firing notes"
    <textarea
      rows="3"
      placeholder="Peak temperature, clay body, thickness…"
      value={edit @details.notes}
    ></textarea>
  </label>
}
