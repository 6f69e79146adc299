// Who may see and do what. Queries and mutations get their rows from these functions, and don't
// test the user themselves. An export that's only for hosts says so by taking `Staff`.
import server/backend { User }
import ./state { Recipe, State }

// Everyone who is signed in may read every recipe.
pub fn recipes(db: State, _user: User) -> List<(Text, Recipe)> {
  db.recipes.all_by(it => it.name).map(row => (row.key(), row.value()))
}
