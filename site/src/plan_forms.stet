// The forms that save a plan. The crystal is redrawn as the holds are typed.
import drafts
import editing { Draft }
import router
import ../../share/crystal { Hold }
import ../../share/growth
import ../../share/temperature { Scale }
import ../../src/plans { Plan, PlanDetails }
import ../../src/recipes { Recipe }
import ./growth_chart { GrowthChart }
import ./hold_fields { HoldFields }
import ./layout { Field, FormButtons }
import ./prediction { Prediction }

// The name under which the device keeps a half-typed new plan.
pub const new_plan = "new plan"

// What a new plan's form opens with.
pub type Start =
  | plan(PlanDetails)
  | kept_draft  // Its original has gone, but the device kept all of that with the draft.

pub view NewPlanForm(start: Start, listed: List<Recipe>, scale: Scale, on.cancel) {
  var draft = Draft<PlanDetails>.blank().preset((edit details) => {
    if start is :plan(first) { details.set(first) }
  })

  // A kept draft only comes back at "Continue here", and until then there's nothing to edit.
  live is_waiting_for_draft = @draft == Draft<PlanDetails>.blank()

  <form
    edits={edit @draft}
    key={1}
    on.submit={
      id = await Server.plans.add(form)
      router.push("/plans/{id}")
    }
  >
    <drafts.Autosave name={new_plan}/>
    if not @is_waiting_for_draft {
      <PlanFields details={edit @draft} listed={listed} scale={scale} on.cancel={on.cancel()}/>
    }
  </form>
}

pub view EditPlanForm(plan: Plan, listed: List<Recipe>, scale: Scale) {
  var draft = Draft.of(plan.details)

  <form
    edits={edit @draft}
    key={plan.id}
    on.submit={
      await Server.plans.update(plan.id, form)
      router.push("/plans/{plan.id}")
    }
  >
    <drafts.Autosave name="plan {plan.id}"/>
    <PlanFields
      details={edit @draft}
      listed={listed}
      scale={scale}
      on.cancel={router.push("/plans/{plan.id}")}
    />
  </form>
}

view PlanFields(edit details: Draft<PlanDetails>, listed: List<Recipe>, scale: Scale, on.cancel) {
  live chosen = listed.first_where(recipe => recipe.id == @details.recipe_id.text())

  <div class="plan-layout">
    <div class="card stack">
      <Field label="Plan name" value={edit @details.name} required autocomplete="off"/>
      <label>
        "Recipe"
        <select value={edit @details.recipe_id}>
          for recipe in listed { <option value={recipe.id}>{recipe.details.name}</option> }
          if @chosen is none {
            <option value={@details.recipe_id.text()}>"No longer listed"</option>
          }
        </select>
      </label>
      <hgroup>
        <h2>"Holds, in firing order"</h2>
        if @chosen is some(recipe)
            and growth.tested_range(recipe.curve) is some((coolest, hottest)) {
          <p>"This recipe has been tested at {scale.show_range(coolest, hottest)}."</p>
        }
      </hgroup>
      <HoldFields holds={edit @details.holds} curve={@chosen?.curve else []} scale={scale}/>
      <label>"Notes" <textarea rows="2" value={edit @details.notes}></textarea></label>
      <small class="muted">"Other potters can see your plan, but only you can change it."</small>
      <FormButtons submit="Save plan" on.cancel={on.cancel()}/>
    </div>
    if @chosen is some(recipe) {
      <Preview typed={@details.holds.value()} recipe={recipe} scale={scale}/>
    }
  </div>
}

// `typed` is none while a hold is half typed. The last sketch then stays, dimmed, so that it
// doesn't flicker at each key. That's why it has a prediction of its own: the rows' figures always
// follow what's typed now.
view Preview(typed: crystal.Holds?, recipe: Recipe, scale: Scale) {
  var last_complete = List<Hold>()
  live predicted = crystal.predict(recipe.curve, @last_complete)

  task follow_typing {
    restart on typed

    if typed is some(holds) { @last_complete = holds }
  }

  <div class="stack preview" class.stale={typed is none}>
    if not @last_complete.is_empty() {
      <Prediction crystal={@predicted} recipe={recipe} scale={scale}/>
    }
    <div class="card">
      <GrowthChart curve={recipe.curve} scale={scale} rings={@predicted.rings}/>
    </div>
  </div>
}
