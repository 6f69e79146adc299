// These tests break each rule on purpose. The mutations never do, so nothing else would notice if
// one were weakened or removed.

fn recipe_named(name: Str, ingredients: Str = "Frit") -> Recipe {
  Recipe { details: RecipeDetails { name, ingredients } }
}

fn sample_state() -> State {
  var db = State {}
  db.recipes.insert("unused", recipe_named("Unused"))
  db
}

// Returns whether the rules let `user_id` make this edit to the sample. Only Hal is a host.
fn is_allowed(user_id: Str, make_edit: fn(edit State)) -> Bool {
  role = if user_id == "hal" { Role.host } else { Role.potter }
  before = sample_state()
  var after = copy before, tx = saved_state.fake_tx(user_id, Moment.epoch(), role.rank())
  make_edit(edit after)
  saved_state.run_rules(before, after, edit tx)
  tx.broken_rule is none
}

test "only a host can set someone else's name" {
  expect is_allowed(each("ann", "hal"), db => db.names.put("ann", "Ann"))
  expect not is_allowed("bo", db => db.names.put("ann", "Ann"))
}

test "only a host lists, edits or removes a recipe" {
  user = each("ann", "hal")
  expect is_allowed(user, db => db.recipes.put("new", recipe_named("New"))) == (user == "hal")
  expect is_allowed(user, db => db.recipes.put("unused", recipe_named("New"))) == (user == "hal")
  expect is_allowed(user, db => db.recipes.remove("unused")) == (user == "hal")
}
