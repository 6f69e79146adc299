// Firing plans. Everyone can read one, and only its author can change it. A prediction is never
// saved, so it always goes by the tiles that there are now.
import calls { Edit, Seen }
import server/backend { Tx, User }
import ../share/crystal { Crystal }
import ../share/recipe { Colorant }
import ./access
import ./account
import ./recipes { Recipe }
import ./state { State }

pub type PlanDetails = state.PlanDetails

// A plan as its author saw it when they chose to delete it.
pub data Plan { id: Text, details: PlanDetails }

// A plan with its predicted crystal, and the rest of what's shown for it.
pub data Sketch {
  plan: Plan,
  crystal: Crystal,
  recipe_name: Text,
  colorant: Colorant,
  author: Text,
  saved_at: Moment,
  is_mine: Bool,
}

fn sketch(db: State, user: User, glaze: Recipe, id: Str, saved: state.Plan) -> Sketch {
  proved require glaze.id == saved.details.recipe_id

  Sketch {
    plan: Plan { id, details: saved.details },
    crystal: crystal.predict(glaze.curve, saved.details.holds),
    recipe_name: glaze.details.name,
    colorant: glaze.details.colorant,
    author: account.name_of(db, saved.author_id),
    saved_at: saved.saved_at,
    is_mine: access.is_author(user, saved),
  }
}

// Gives one recipe's plans, or else every plan. The one that was saved last comes first.
export query list(user: User, db: State, recipe_id: Text?) -> List<Sketch> {
  var sketches = List<Sketch>()
  for listed_id in access.recipe_ids(db) {
    if recipe_id is some(wanted) and wanted != listed_id { continue }
    glaze = recipes.shown(db, listed_id)
    for (id, saved) in access.plans_of(db, listed_id) {
      sketches.push(sketch(db, user, glaze, id, saved))
    }
  }

  sketches.sorted_by(it => it.saved_at).reversed()
}

pub data SketchWithRecipe { sketch: Sketch, recipe: Recipe }

export query one(user: User, db: State, id: Text) -> SketchWithRecipe {
  saved = access.plan(db, id)
  glaze = recipes.shown(db, saved.details.recipe_id)
  SketchWithRecipe { sketch: sketch(db, user, glaze, id, saved), recipe: glaze }
}

export mutation add(user: User, edit db: State, edit tx: Tx, details: PlanDetails) -> Text {
  _ = access.recipe(db, details.recipe_id)
  id = tx.new_id()
  db.plans.insert(id, state.Plan { author_id: user.id, saved_at: tx.now, details })
  id
}

export mutation update(
  user: User,
  edit db: State,
  edit tx: Tx,
  id: Text,
  details: Edit<PlanDetails>,
) -> PlanDetails {
  saved = access.own_plan(db, user, id)
  edited = details.over(saved.details)
  _ = access.recipe(db, edited.recipe_id)
  db.plans.put(id, state.Plan { ..saved, saved_at: tx.now, details: edited })
  edited
}

export mutation delete(user: User, edit db: State, seen: Seen<Plan>) {
  id = seen.value.id
  seen.check_unchanged(Plan { id, details: access.own_plan(db, user, id).details })
  db.plans.remove(id)
}
