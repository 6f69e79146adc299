// The glaze recipes, which hosts list and everyone reads.
import calls
import server/backend { Staff, Tx, User }
import ../share/growth { Point }
import ../share/recipe { RecipeDetails }
import ./access
import ./state { State }

pub data Recipe { key id: Text, details: RecipeDetails, tile_count: Int, curve: List<Point> }

pub fn shown(db: State, id: Str) -> Recipe {
  readings = access.tiles_of(db, id).map(((_, tile)) => tile.report.reading)
  Recipe {
    id,
    details: access.recipe(db, id).details,
    tile_count: readings.size,
    curve: growth.curve_of(readings),
  }
}

export query list(_: User, db: State) -> List<Recipe> {
  access.recipe_ids(db).map(id => shown(db, id))
}

export query one(_: User, db: State, id: Text) -> Recipe { shown(db, id) }

export mutation add(_: Staff, edit db: State, edit tx: Tx, details: RecipeDetails) -> Text {
  id = tx.new_id()
  check_name_is_free(db, id, details.name)
  db.recipes.insert(id, state.Recipe { details })
  id
}

fn check_name_is_free(db: State, id: Str, name: Str) {
  (holder_id, _) = db.recipes.find(it => it.name, state.name_key(name)) else return
  if holder_id != id {
    fail calls.invalid("Another recipe has that name.", field: "name")
  }
}
