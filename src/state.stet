// What the server saves, and the rules that it follows. Rows are held in memory, and each change is
// synced to a log on disk before the reply is sent.
import unicode
import server/members
import server/saved_state
import server/store
import ../share/crystal { Holds }
import ../share/reading { Reading }
import ../share/recipe { Name, Notes, RecipeDetails }
import ../share/temperature { Scale }
import ./roles { Role }

// A form shows the message that follows each `where`.
pub type UserName = Text
  where not it.is_blank() and it.char_count() <= 100, "Enter a name of up to 100 characters."

// The name of every admin whom the server's settings add.
pub const admin_name = "Admin"

// This isn't unique, since those admins share a name, and so may accounts from earlier releases.
pub data NameIndexes { name: store.Index<Text> }

pub NameIndexes is store.Indexes<Text, UserName> {
  fn add_keys(edit self, _id: Text, name: UserName) { @name.add(name_key(name)) }
}

pub data Recipe { details: RecipeDetails }

pub data RecipeIndexes { name: store.Index<Text> }

pub RecipeIndexes is store.Indexes<Text, Recipe> {
  fn add_keys(edit self, _id: Text, saved: Recipe) {
    @name.add_unique(name_key(saved.details.name))
  }
}

// Names that differ only in capitals or extra spaces have the same key.
pub fn name_key(name: Str) -> Text { unicode.words(name).map(unicode.name_key).join(" ") }

// What a potter says about a test tile.
pub data Report { reading: Reading, notes: Notes = "" }

pub data Tile { recipe_id: Text, author_id: Text, reported_at: Moment, report: Report }

pub data TileIndexes { recipe: store.Index<Text>, recipe_and_author: store.Index<(Text, Text)> }

pub TileIndexes is store.Indexes<Text, Tile> {
  fn add_keys(edit self, _id: Text, tile: Tile) {
    @recipe.add(tile.recipe_id)
    @recipe_and_author.add((tile.recipe_id, tile.author_id))
  }
}

pub data PlanDetails { name: Name, recipe_id: Text, holds: Holds, notes: Notes = "" }

pub data Plan { author_id: Text, saved_at: Moment, details: PlanDetails }

pub data PlanIndexes { recipe: store.Index<Text>, author: store.Index<Text> }

pub PlanIndexes is store.Indexes<Text, Plan> {
  fn add_keys(edit self, _id: Text, plan: Plan) {
    @recipe.add(plan.details.recipe_id)
    @author.add(plan.author_id)
  }
}

// Everyone who is signed in may see all of these rows, so no table is private.
pub type State {
  // By user id. Other potters see these, and never an email address.
  pub names: store.Table<Text, UserName, store.InMemory, NameIndexes> = store.Table(),
  pub scales: store.Table<Text, Scale> = store.Table(),  // by user id
  pub recipes: store.Table<Text, Recipe, store.InMemory, RecipeIndexes> = store.Table(),
  pub tiles: store.Table<Text, Tile, store.InMemory, TileIndexes> = store.Table(),
  pub plans: store.Table<Text, Plan, store.InMemory, PlanIndexes> = store.Table(),
}

pub State is store.Tables

// Invited and disabled accounts count too.
pub fn State.accounts_named(self, name: Str) -> Int {
  spec counted = @names.rows_with(it => it.name, name_key(name))
  claim result == min(counted.size(), 1 << 50)
  claim every id: Text {
    counted.has(id) == (@names.row(id) is some(held) and name_key(held) == name_key(name))
  }

  @names.count_by(it => it.name, name_key(name))
}

pub fn State.has_tiles(self, recipe_id: Str) -> Bool {
  @tiles.count_by(it => it.recipe, recipe_id) > 0
}

pub fn State.has_plans(self, recipe_id: Str) -> Bool {
  @plans.count_by(it => it.recipe, recipe_id) > 0
}

// The screens load every plan, and all of a recipe's tiles. These keep what one potter can add to
// either to about 7 MB, which test/flood.mjs measures.
pub const max_plans_each = 500
pub const max_tiles_each = 1_000  // for each recipe

pub fn State.plans_by(self, author_id: Str) -> Int {
  spec counted = @plans.rows_with(it => it.author, author_id)
  claim result == min(counted.size(), 1 << 50)
  claim every id: Text { counted.has(id) == (@plans.row(id)?.author_id == author_id) }

  @plans.count_by(it => it.author, author_id)
}

pub fn State.tiles_by(self, author_id: Str, recipe_id: Str) -> Int {
  spec counted = @tiles.rows_with(it => it.recipe_and_author, (Text(recipe_id), Text(author_id)))
  claim result == min(counted.size(), 1 << 50)
  claim every id: Text {
    counted.has(id)
      == (@tiles.row(id) is some(tile)
        and tile.recipe_id == recipe_id
        and tile.author_id == author_id)
  }

  @tiles.count_by(it => it.recipe_and_author, (Text(recipe_id), Text(author_id)))
}

// The rows of the whole table that name this recipe, each once. Claims use this, and not the index.
pub spec fn State.own_tiles(self, recipe_id: Str) -> [(Text, Tile)] {
  @tiles.entries().filter(((_, tile)) => tile.recipe_id == recipe_id)
}

pub spec fn State.own_readings(self, recipe_id: Str) -> [Reading] {
  @own_tiles(recipe_id).map(((_, tile)) => tile.report.reading)
}

pub const database = saved_state.Database<State>.new()

// Users sign in with an email address that they've shown is theirs. Their session is in a cookie.
pub const store_options: saved_state.Options = saved_state.Options {
  members: members.Options {
    token_transport: :cookie,
    names: :confirmed_emails,
    // Any admin can demote or disable another, so that one who leaves can be removed.
    top_role: Role.admin.rank(),
  },
}

pub State is saved_state.Stored {
  keeps_members = true
  keeps_jobs = true
  staff_role = Role.host.rank()  // The lowest rank for an export that takes `Staff`.

  // This runs after every change, whatever made it. If a rule is broken, nothing is saved. Each
  // `proved require` has `stet prove` show that no mutation can break one.
  fn rules(before: State, after: State, edit tx: saved_state.Tx) {
    State { names, scales, recipes, tiles, plans } = after
    is_host = tx.role >= Role.host.rank()

    // Every account gets its name as it's made, so this also stops anyone from joining uninvited.
    same_names = names.all_changes(before.names, (_, _, _) => false)
    kept_names = tx.keeps_rule("only a host gives or removes a name", is_host or same_names)
    proved require kept_names

    // Only an admin from the settings makes their own account, and they're always let in.
    names_differ = names.all_changes(before.names, (id, old_name, new_name) => {
      name = new_name else return true
      is_theirs = old_name is some(held) and name_key(held) == name_key(name)
      is_from_settings = old_name is none and id == tx.user_id and name == admin_name
      is_theirs or is_from_settings or after.accounts_named(name) == 1
    })

    kept_names_differ = tx.keeps_rule("nobody is given another account's name", names_differ)
    proved require kept_names_differ

    only_own_scale = scales.all_changes(before.scales, (id, _, _) => id == tx.user_id)
    tx.guard_rule("everyone chooses their own temperature scale", only_own_scale)

    same_recipes = recipes.all_changes(before.recipes, (_, _, _) => false)
    kept_recipes =
      tx.keeps_rule("only a host lists, edits or removes a recipe", is_host or same_recipes)
    proved require kept_recipes

    // A potter may have mixed a glaze days before they report its first tile.
    same_glaze = recipes.all_changes(before.recipes, (_, old_recipe, new_recipe) => {
      old_recipe is none
        or new_recipe is none
        or old_recipe?.details.ingredients == new_recipe?.details.ingredients
    })

    kept_same_glaze = tx.keeps_rule("a listed recipe's ingredients never change", same_glaze)
    proved require kept_same_glaze

    only_own_tiles = tiles.all_changes(before.tiles, (_, old_tile, new_tile) => {
      was_own = old_tile is none or old_tile?.author_id == tx.user_id
      if new_tile is some(tile) {
        was_own and tile.author_id == tx.user_id
      } else {
        was_own or is_host
      }
    })

    kept_own_tiles =
      tx.keeps_rule("only its potter writes a tile, though a host may remove it", only_own_tiles)
    proved require kept_own_tiles

    tiles_stay = tiles.all_changes(before.tiles, (_, old_tile, new_tile) => {
      old_tile is none or new_tile is none or old_tile?.recipe_id == new_tile?.recipe_id
    })

    kept_tiles_stay = tx.keeps_rule("a tile never moves to another recipe", tiles_stay)
    proved require kept_tiles_stay

    only_own_plans = plans.all_old_rows(before.plans, plan => plan.author_id == tx.user_id)
      and plans.all_new_values(before.plans, plan => plan.author_id, id => id == tx.user_id)
    kept_own_plans =
      tx.keeps_rule("only its author saves, changes or deletes a plan", only_own_plans)
    proved require kept_own_plans

    // These only test a new row, so someone who is already over a limit can still edit theirs.
    few_plans = plans.all_new_values(
      before.plans,
      plan => plan.author_id,
      id => after.plans_by(id) <= max_plans_each,
    )

    kept_few_plans = tx.keeps_rule("no potter has too many plans", few_plans)
    proved require kept_few_plans

    few_tiles = tiles.all_new_values(
      before.tiles,
      tile => (tile.author_id, tile.recipe_id),
      ((author_id, recipe_id)) => after.tiles_by(author_id, recipe_id) <= max_tiles_each,
    )

    kept_few_tiles = tx.keeps_rule("no potter has too many tiles of one recipe", few_tiles)
    proved require kept_few_tiles
  }

  // These are also tested on all the rows that a new release starts with.
  fn invariants(before: State, after: State, edit checks: saved_state.Checks) {
    State { recipes, tiles, plans, .. } = after

    has_recipe = tiles.all_new_values(before.tiles, tile => tile.recipe_id, id => recipes.has(id))
      and plans.all_new_values(before.plans, plan => plan.details.recipe_id, id => recipes.has(id))
    kept_has_recipe = checks.keeps_rule("every tile and plan has a listed recipe", has_recipe)
    proved require kept_has_recipe

    none_stranded = recipes.all_changes(before.recipes, (id, _, _) => {
      recipes.has(id) or not (after.has_tiles(id) or after.has_plans(id))
    })

    kept_none_stranded = checks.keeps_rule("a recipe that's in use isn't removed", none_stranded)
    proved require kept_none_stranded
  }
}
