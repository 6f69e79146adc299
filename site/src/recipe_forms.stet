// The dialogs in which a host lists a recipe or edits one.
import drafts
import editing { Draft }
import router
import widgets/dialog
import ../../share/recipe { Colorant, RecipeDetails }
import ../../src/recipes { Recipe }
import ./layout { Field, FormButtons }

pub view NewRecipeDialog(on.close) {
  var draft = Draft<RecipeDetails>.blank()

  <dialog.Dialog aria-label="New recipe" on.close={on.close()}>
    <form
      edits={edit @draft}
      key={1}
      on.submit={
        id = await Server.recipes.add(form)
        router.push("/recipes/{id}")
      }
    >
      <h2>"New recipe"</h2>
      <drafts.Autosave name="new recipe"/>
      <RecipeFields details={edit @draft} is_listed={false}/>
      <FormButtons submit="Save recipe" on.cancel={on.close()}/>
    </form>
  </dialog.Dialog>
}

pub view EditRecipeDialog(glaze: Recipe, on.close) {
  var draft = Draft.of(glaze.details)

  <dialog.Dialog aria-label="Edit this recipe" on.close={on.close()}>
    <form
      edits={edit @draft}
      key={glaze.id}
      on.submit={
        await Server.recipes.update(glaze.id, form)
        on.close()
      }
    >
      <h2>"Edit this recipe"</h2>
      <drafts.Autosave name="recipe {glaze.id}"/>
      <RecipeFields details={edit @draft} is_listed={true}/>
      <FormButtons submit="Save recipe" on.cancel={on.close()}/>
    </form>
  </dialog.Dialog>
}

view RecipeFields(edit details: Draft<RecipeDetails>, is_listed: Bool) {
  <Field label="Name" value={edit @details.name} required autofocus autocomplete="off"/>
  <div>
    <label>
      "Ingredients"
      <textarea rows="5" value={edit @details.ingredients} readonly={is_listed} required></textarea>
    </label>
    <small class="muted">
      if is_listed {
        "These are fixed. List a changed mix under a new name."
      } else {
        "Write one on each line, and check them. They can't be changed once the recipe is saved."
      }
    </small>
  </div>
  <label>
    "Color for sketches"
    <select value={edit @details.colorant}>
      for colorant in Colorant.all { <option value={colorant.name}>{colorant.label}</option> }
    </select>
  </label>
  <label>
    "Firing notes"
    <textarea
      rows="3"
      placeholder="Peak temperature, clay body, thickness…"
      value={edit @details.notes}
    ></textarea>
  </label>
}
