// Firing plans. Everyone can read one, and only its author can change it. A prediction is never
// saved, so it always goes by the tiles that there are now.
import calls { Edit, Seen }
import server/backend { Tx, User }
import ../share/crystal { Crystal }
import ../share/pools { Curve }
import ../share/recipe { Colorant }
import ./access
import ./account
import ./recipes { Recipe }
import ./state { State, max_plans_each }

pub type PlanDetails = state.PlanDetails

// A plan as its author saw it when they chose to delete it.
pub data Plan { id: Text, details: PlanDetails }

// A plan with its predicted crystal, and the rest of what's shown for it.
pub data Sketch {
  plan: Plan,
  crystal: Crystal,
  recipe_name: Text,
  colorant: Colorant,
  author: Text,
  saved_at: Moment,
  is_mine: Bool,
}

// It has a saved plan, its recipe's name, and the crystal that it grows by that recipe's tiles.
spec fn Sketch.is_true_to(self, db: State) -> Bool {
  details = @plan.details
  db.plans.row(@plan.id)?.details == details
    and db.recipes.row(details.recipe_id)?.details.name == @recipe_name
    and any curve: Curve {
      pools.is_curve_of(db.own_readings(details.recipe_id), curve)
        and @crystal.is_predicted_by(curve, details.holds)
    }
}

fn sketch(db: State, user: User, glaze: Recipe, id: Str, saved: state.Plan) -> Sketch {
  proved require glaze.id == saved.details.recipe_id and glaze.is_true_to(db)
  proved require db.plans.row(id) == saved
  claim result.plan.id == id and result.is_true_to(db)

  Sketch {
    plan: Plan { id, details: saved.details },
    crystal: crystal.predict(glaze.curve, saved.details.holds),
    recipe_name: glaze.details.name,
    colorant: glaze.details.colorant,
    author: account.name_of(db, saved.author_id),
    saved_at: saved.saved_at,
    is_mine: access.is_author(user, saved),
  }
}

fn sketches_of(db: State, user: User, recipe_id: Str) -> List<Sketch> {
  claim succeeds == db.recipes.has(recipe_id)
  claim if succeeds { has_all_plans_of(result, db, recipe_id) }
  claim if succeeds {
    result.all(shown => shown.plan.details.recipe_id == recipe_id and shown.is_true_to(db))
  }

  glaze = recipes.shown(db, recipe_id)
  access.plans_of(db, recipe_id).map(((id, saved)) => sketch(db, user, glaze, id, saved))
}

// Gives one recipe's plans, or else every plan. The one that was saved last comes first.
export query list(user: User, db: State, recipe_id: Text?) -> List<Sketch> {
  claim succeeds and result.all(shown => shown.is_true_to(db))
  claim succeeds
    and (recipe_id is none or result.all(shown => shown.plan.details.recipe_id == recipe_id))
  claim succeeds and every listed_id: Text {
    if db.recipes.has(listed_id) and (recipe_id is none or recipe_id == listed_id) {
      has_all_plans_of(result, db, listed_id)
    }
  }

  var sketches = List<Sketch>()
  listed_ids = access.recipe_ids(db)
  for done, listed_id in listed_ids {
    invariant sketches.all(shown => shown.is_true_to(db))
    invariant recipe_id is none or sketches.all(shown => shown.plan.details.recipe_id == recipe_id)
    invariant every earlier in listed_ids[..done] {
      if recipe_id is none or recipe_id == earlier { has_all_plans_of(sketches, db, earlier) }
    }

    if recipe_id is some(wanted) and wanted != listed_id { continue }
    sketches += sketches_of(db, user, listed_id)
  }

  sketches.sorted_by(it => it.saved_at).reversed()
}

spec fn has_all_plans_of(sketches: [Sketch], db: State, recipe_id: Str) -> Bool {
  every id: Text {
    if db.plans.row(id)?.details.recipe_id == recipe_id {
      sketches.any(shown => shown.plan.id == id)
    }
  }
}

pub data SketchWithRecipe { sketch: Sketch, recipe: Recipe }

export query one(user: User, db: State, id: Text) -> SketchWithRecipe {
  claim succeeds == (db.plans.row(id) is some(plan) and db.recipes.has(plan.details.recipe_id))
  claim if succeeds { result.sketch.plan.id == id and result.sketch.is_true_to(db) }
  claim if succeeds {
    result.recipe.id == result.sketch.plan.details.recipe_id and result.recipe.is_true_to(db)
  }

  saved = access.plan(db, id)
  glaze = recipes.shown(db, saved.details.recipe_id)
  SketchWithRecipe { sketch: sketch(db, user, glaze, id, saved), recipe: glaze }
}

export mutation add(user: User, edit db: State, edit tx: Tx, details: PlanDetails) -> Text {
  claim succeeds == (db.recipes.has(details.recipe_id) and old db.plans_by(user.id) < 500)
  claim if succeeds {
    db.plans.row(result)?.details == details and db.plans.differs_only_at(old db.plans, result)
  }

  _ = access.recipe(db, details.recipe_id)
  if db.plans_by(user.id) >= max_plans_each {
    fail calls.invalid("You can keep {max_plans_each} plans. Delete one to make room.")
  }

  id = tx.new_id()
  db.plans.insert(id, state.Plan { author_id: user.id, saved_at: tx.now, details })
  id
}

export mutation update(
  user: User,
  edit db: State,
  edit tx: Tx,
  id: Text,
  details: Edit<PlanDetails>,
) -> PlanDetails {
  claim if succeeds {
    db.plans.row(id)?.details == result and db.plans.differs_only_at(old db.plans, id)
  }

  saved = access.own_plan(db, user, id)
  edited = details.over(saved.details)
  _ = access.recipe(db, edited.recipe_id)
  db.plans.put(id, state.Plan { ..saved, saved_at: tx.now, details: edited })
  edited
}

export mutation delete(user: User, edit db: State, seen: Seen<Plan>) {
  claim succeeds
    == ((old db.plans).row(seen.value.id) is some(plan)
      and plan.author_id == user.id
      and plan.details == seen.value.details)
  claim if succeeds {
    not db.plans.has(seen.value.id) and db.plans.differs_only_at(old db.plans, seen.value.id)
  }

  id = seen.value.id
  seen.check_unchanged(Plan { id, details: access.own_plan(db, user, id).details })
  db.plans.remove(id)
}
