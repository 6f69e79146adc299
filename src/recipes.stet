// The glaze recipes, which hosts list and everyone reads.
import calls { Edit, Seen }
import server/backend { Staff, Tx, User }
import ../share/pools { Curve }
import ../share/recipe { RecipeDetails }
import ./access
import ./state { State }

pub data Recipe { key id: Text, details: RecipeDetails, tile_count: Int, curve: Curve }

// It has the saved details, and its findings come from its own tiles alone, each counted once.
pub spec fn Recipe.is_true_to(self, db: State) -> Bool {
  db.recipes.row(@id)?.details == @details
    and @tile_count == db.own_tiles(@id).size
    and pools.is_curve_of(db.own_readings(@id), @curve)
}

pub fn shown(db: State, id: Str) -> Recipe {
  claim succeeds == db.recipes.has(id)
  claim if succeeds { result.id == id and result.is_true_to(db) }

  readings = access.tiles_of(db, id).map(((_, tile)) => tile.report.reading)
  Recipe {
    id,
    details: access.recipe(db, id).details,
    tile_count: readings.size,
    curve: pools.curve_of(readings),
  }
}

export query list(_: User, db: State) -> List<Recipe> {
  claim succeeds and result.all(listed => listed.is_true_to(db))
  claim succeeds and every id: Text {
    if db.recipes.has(id) { result.any(listed => listed.id == id) }
  }

  access.recipe_ids(db).map(id => shown(db, id))
}

export query one(_: User, db: State, id: Text) -> Recipe {
  claim succeeds == db.recipes.has(id)
  claim if succeeds { result.id == id and result.is_true_to(db) }

  shown(db, id)
}

export mutation add(_: Staff, edit db: State, edit tx: Tx, details: RecipeDetails) -> Text {
  id = tx.new_id()
  check_name_is_free(db, id, details.name)
  db.recipes.insert(id, state.Recipe { details })
  id
}

export mutation update(
  _: Staff,
  edit db: State,
  id: Text,
  details: Edit<RecipeDetails>,
) -> RecipeDetails {
  saved = access.recipe(db, id)
  edited = details.over(saved.details)
  check_name_is_free(db, id, edited.name)
  if edited.ingredients != saved.details.ingredients {
    fail calls.invalid(
      "A recipe's ingredients can't change. List the changed mix under a new name.",
      field: "ingredients",
    )
  }

  db.recipes.put(id, state.Recipe { details: edited })
  edited
}

export mutation remove(_: Staff, edit db: State, id: Text, seen: Seen<RecipeDetails>) {
  seen.check_unchanged(access.recipe(db, id).details)
  if db.has_tiles(id) or db.has_plans(id) {
    fail calls.invalid("This recipe has test tiles or plans, so it can't be removed.")
  }

  db.recipes.remove(id)
}

fn check_name_is_free(db: State, id: Str, name: Str) {
  (holder_id, _) = db.recipes.find(it => it.name, state.name_key(name)) else return
  if holder_id != id {
    fail calls.invalid("Another recipe has that name.", field: "name")
  }
}
