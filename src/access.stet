// Who may see and do what. Queries and mutations get their rows from these functions, and don't
// test the user themselves. Every export needs a sign-in, which is enough to read any row. One
// that's only for hosts says so by taking `Staff`.
import calls
import server/backend { User }
import ./roles { Role }
import ./state { Plan, Recipe, State, Tile }

// ## Recipes

// These are in the order of the recipes' names.
pub fn recipe_ids(db: State) -> List<Text> { db.recipes.all_by(it => it.name).keys() }

pub fn recipe(db: State, id: Str) -> Recipe {
  db.recipes.get(id) else fail calls.not_found("That recipe is no longer listed.")
}

// ## Tiles

// This is the only way to read several tiles, so recipes are never pooled.
pub fn tiles_of(db: State, recipe_id: Str) -> List<(Text, Tile)> {
  claim every found in result { found.1.recipe_id == recipe_id }
  claim every id: Text {
    if db.tiles.row(id) is some(saved) and saved.recipe_id == recipe_id {
      any found in result { found.0 == id }
    }
  }

  claim identical(result, db.own_tiles(recipe_id)) by {
    same_members_sorted(result, db.own_tiles(recipe_id), (first, second) => first.0 < second.0)
  }

  db.tiles.all_with_key(it => it.recipe, recipe_id).to_list()
}

pub type TileAction = correct | remove

// Returns why `user` may not do this to a tile, or none if they may. The list asks this too, so
// the page offers only what the server would allow.
pub fn tile_refusal(user: User, saved: Tile, action: TileAction) -> Str? {
  tile_rules(action, is_author: saved.author_id == user.id, is_host: user.role >= Role.host.rank())
}

table tile_rules(action: TileAction, is_author: Bool, is_host: Bool) -> Str? {
  _        | true  | _     => none
  :correct | false | _     => "Only the potter who reported a tile can correct it."
  :remove  | false | true  => none
  :remove  | false | false => "Only the potter who reported a tile, or a host, can remove it."
}

pub fn tile(db: State, user: User, id: Str, action: TileAction) -> Tile {
  saved = db.tiles.get(id) else fail calls.not_found("That tile has been removed.")
  if tile_refusal(user, saved, action) is some(reason) { fail calls.forbidden(reason) }
  saved
}

// ## Plans

pub fn plans_of(db: State, recipe_id: Str) -> List<(Text, Plan)> {
  db.plans.all_with_key(it => it.recipe, recipe_id).to_list()
}

pub fn plan(db: State, id: Str) -> Plan {
  db.plans.get(id) else fail calls.not_found("That plan has been deleted.")
}

pub fn is_author(user: User, saved: Plan) -> Bool { saved.author_id == user.id }

// Returns a plan that `user` may change or delete.
pub fn own_plan(db: State, user: User, id: Str) -> Plan {
  saved = plan(db, id)
  if not is_author(user, saved) { fail calls.forbidden("Only a plan's author can change it.") }
  saved
}
