// A saved plan, as anyone sees it.
import calls
import router
import widgets/dialog
import ../../src/account
import ../../src/plans { Plan }
import ./figures
import ./growth_chart { GrowthChart }
import ./hold_table { HoldTable }
import ./layout { Shell }
import ./prediction { Prediction }

view PlanScreen(id: Text) at "/plans/{id}" in Shell {
  live me = await Server.account.me()
  live found = await Server.plans.one(id)
  live sketch = @found.sketch
  live details = @sketch.plan.details

  <title>"{@details.name} · Rings in the Glaze"</title>
  <header>
    <hgroup>
      <h1>{@details.name}</h1>
      <p>
        "{@sketch.author}'s plan for "
        <a href="/recipes/{@details.recipe_id}">{@sketch.recipe_name}</a>
      </p>
    </hgroup>
    <div class="row">
      if @sketch.is_mine { <DeleteButton plan={@sketch.plan}/> }
      <a class="button" href="/plans/{id}/copy">"Make a copy"</a>
      if @sketch.is_mine {
        <a class="button primary" href="/plans/{id}/edit">"Edit plan"</a>
      }
    </div>
  </header>
  <div class="plan-layout">
    <Prediction crystal={@sketch.crystal} recipe={@found.recipe} scale={@me.scale}/>
    <div class="stack">
      <div class="card stack">
        <h2>
          "{@details.holds.size.with_noun("hold", "holds")}, {figures.duration(@sketch.crystal.minutes())}"
        </h2>
        <HoldTable grown={@sketch.crystal} curve={@found.recipe.curve} scale={@me.scale}/>
        if not @details.notes.is_blank() { <p class="as-typed">{@details.notes}</p> }
      </div>
      <div class="card stack">
        <h2>"Where the holds fall"</h2>
        <GrowthChart curve={@found.recipe.curve} scale={@me.scale} rings={@sketch.crystal.rings}/>
      </div>
    </div>
  </div>
}

view DeleteButton(plan: Plan) {
  live decision = calls.deciding_on(plan)

  <button
    class="ghost"
    on.click={
      if await dialog.confirm(
        "Delete {plan.details.name}?",
        accept: "Delete",
        is_destructive: true,
      ) {
        await Server.plans.delete(@decision.seen)
        router.replace("/plans")
      }
    }
  >
    "Delete plan"
  </button>
}
