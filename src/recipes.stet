// The glaze recipes, which hosts list and everyone reads.
import calls
import server/backend { Staff, Tx, User }
import ../share/recipe { RecipeDetails }
import ./access
import ./state { State }

pub data Recipe { key id: Text, details: RecipeDetails }

// Gives the recipes in the order of their names.
export query list(user: User, db: State) -> List<Recipe> {
  access.recipes(db, user).map(((id, saved)) => Recipe { id, details: saved.details })
}

export mutation add(_: Staff, edit db: State, edit tx: Tx, details: RecipeDetails) -> Text {
  id = tx.new_id()
  check_name_is_free(db, id, details.name)
  db.recipes.insert(id, state.Recipe { details })
  id
}

fn check_name_is_free(db: State, id: Str, name: Str) {
  (holder_id, _) = db.recipes.find(it => it.name, state.name_key(name)) else return
  if holder_id != id {
    fail calls.invalid("Another recipe has that name.", field: "name")
  }
}
