// The three ways into the plan editor: from a recipe, from a copy of a plan, and to change one.
// What a new plan starts from may change or go while it's being typed, and the editor has to stay.
// So neither of those screens awaits a query that can be refused.
import calls { CallError }
import drafts
import router
import ../../share/crystal { Hold }
import ../../share/growth
import ../../share/peak { fastest }
import ../../share/pools { Curve }
import ../../share/temperature { Heat, Scale, Temperature, degree_celsius }
import ../../src/account
import ../../src/plans { PlanDetails, Sketch }
import ../../src/recipes
import ./layout { Shell }
import ./plan_forms { EditPlanForm, NewPlanForm, new_plan }

view NewPlanScreen(id: Text) at "/recipes/{id}/plan" in Shell {
  live me = await Server.account.me()
  live listed = await Server.recipes.list()
  live recipe = @listed.first_where(it => it.id == id)

  <title>"Plan a firing · Rings in the Glaze"</title>
  <h1>"Plan a firing"</h1>
  <NewPlanForm
    start={:plan(first_draft(id, @recipe?.curve else [], @me.scale))}
    listed={@listed}
    scale={@me.scale}
    on.cancel={router.push("/recipes/{id}")}
  />
}

// Many crystalline glazes grow well near 1100 °C.
const usual_heat: Heat = 1100 * degree_celsius

// A plan begins with two hours where the recipe grows fastest.
fn first_draft(recipe_id: Str, curve: Curve, scale: Scale) -> PlanDetails {
  // Whichever scale the fastest tile was fired on, the plan starts with a prediction.
  claim every fired: Temperature {
    if fastest(curve)?.heat == fired.heat() {
      result.holds.all(hold => growth.rate_at(curve, hold.temperature.heat()) is not none)
    }
  }

  heat = fastest(curve)?.heat else usual_heat
  var temperature = scale.nearest(heat)
  if growth.rate_at(curve, temperature.heat()) is none { temperature = scale.setting_for(heat) }

  hold = Hold { id: 0, temperature, minutes: 120 }
  PlanDetails { name: "New firing", recipe_id, holds: [hold] }
}

// What the screen for a copy is showing.
type Copying =
  | loading
  | editor(original: Sketch?)  // With no original, it edits the copy that the device has kept.
  | refused(CallError)

// `original` is the last that was read, so an open editor stays if that's then deleted.
fn copying(original: Sketch?, failure: CallError?, has_draft: Bool) -> Copying {
  match (original, failure) {
    (some(sketch), _) => :editor(sketch)
    (none, none) => :loading
    (none, some(_)) if has_draft => :editor(none)
    (none, some(error)) => :refused(error)
  }
}

view CopyPlanScreen(id: Text) at "/plans/{id}/copy" in Shell {
  live me = await Server.account.me()
  live listed = await Server.recipes.list()
  live latest = Server.plans.one(id)
  live last_read = calls.keep_previous(@latest)

  <title>"Plan a firing · Rings in the Glaze"</title>
  match copying(@last_read.value?.sketch, @latest.failure, drafts.exists(new_plan)) {
    :loading => {}
    :editor(original) => {
      <hgroup>
        <h1>"Plan a firing"</h1>
        if original is some(sketch) {
          <p>"This starts as a copy of {sketch.author}'s plan, which stays as it is."</p>
        } else {
          <p>"The original can't be opened, but your copy was kept on this device."</p>
        }
      </hgroup>
      <NewPlanForm
        start={if original is some(sketch) { :plan(sketch.plan.details) } else { :kept_draft }}
        listed={@listed}
        scale={@me.scale}
        on.cancel={router.push("/plans/{id}")}
      />
    }
    :refused(error) => {
      <h1>{error.message}</h1>
      <a href="/plans">"Go to the plans"</a>
    }
  }
}

view EditPlanScreen(id: Text) at "/plans/{id}/edit" in Shell {
  live me = await Server.account.me()
  live listed = await Server.recipes.list()
  live found = await Server.plans.one(id)

  <title>"Edit a plan · Rings in the Glaze"</title>
  if @found.sketch.is_mine {
    <h1>"Edit your plan"</h1>
    <EditPlanForm plan={@found.sketch.plan} listed={@listed} scale={@me.scale}/>
  } else {
    <h1>"Only {@found.sketch.author} can change this plan"</h1>
    <a href="/plans/{id}/copy">"Start your own from a copy"</a>
  }
}
