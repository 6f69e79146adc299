// Everyone's plans, with the reader's own first.
import icons { Icon }
import text_search
import widgets/menus
import ../../src/plans { Sketch }
import ../../src/recipes
import ./layout { Shell }
import ./plan_gallery { PlanGallery }

view PlansScreen(edit search: Text = "") at "/plans" in Shell {
  live listed = await Server.recipes.list()
  live sketches = await Server.plans.list(none)
  live found = @sketches.filter(sketch => is_match(sketch, @search))

  fn if_empty(message: Text) -> Text {
    if @search.is_blank() { message } else { "None match your search." }
  }

  <title>"Plans · Rings in the Glaze"</title>
  <header>
    <h1>"Firing plans"</h1>
    <div class="row">
      <input
        type="search"
        aria-label="Search plans"
        placeholder="Plan, recipe or potter"
        value={edit @search}
      />
      <menus.Menu class="primary" popup_label="Choose a recipe" disabled={@listed.is_empty()}>
        view label() { <Icon name={icons.plus}/> "Plan a firing" }
        for recipe in @listed {
          <menus.MenuLink href="/recipes/{recipe.id}/plan">{recipe.details.name}</menus.MenuLink>
        }
      </menus.Menu>
    </div>
  </header>
  <section class="mine">
    <h2>"Yours"</h2>
    <PlanGallery
      sketches={@found.filter(it => it.is_mine)}
      empty={if_empty("Plan a firing to see the rings that it might grow.")}
    />
  </section>
  <section class="others">
    <h2>"From other potters"</h2>
    <PlanGallery
      sketches={@found.filter(it => not it.is_mine)}
      empty={if_empty("Nobody else has saved a plan yet.")}
    />
  </section>
}

fn is_match(sketch: Sketch, search: Str) -> Bool {
  text_search.contains("{sketch.plan.details.name} {sketch.recipe_name} {sketch.author}", search)
}
