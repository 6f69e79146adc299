// These tests break each rule on purpose. The mutations never do, so nothing else would notice if
// one were weakened or removed.
import ../share/samples { fired, schedule }

fn recipe_named(name: Str, ingredients: Str = "Frit") -> Recipe {
  Recipe { details: RecipeDetails { name, ingredients } }
}

fn tile_by(author_id: Str, recipe_id: Str = "tested", notes: Str = "") -> Tile {
  report = Report { reading: fired(1100, 60, 10.0), notes }
  Tile { recipe_id, author_id, reported_at: Moment.epoch(), report }
}

fn plan_by(author_id: Str, recipe_id: Str = "planned", name: Str = "Halo") -> Plan {
  details = PlanDetails { name, recipe_id, holds: schedule([(1100, 60)]) }
  Plan { author_id, saved_at: Moment.epoch(), details }
}

fn sample_state() -> State {
  var db = State {}
  db.names.insert("ann", "Ann")
  db.names.insert("other ann", "ann")
  db.names.insert("first admin", "Admin")
  db.recipes.insert("unused", recipe_named("Unused"))
  db.recipes.insert("tested", recipe_named("Tested"))
  db.tiles.insert("ann's", tile_by("ann"))
  db.recipes.insert("planned", recipe_named("Planned"))
  db.plans.insert("ann's", plan_by("ann"))
  db
}

// Returns whether the rules let `user_id` make this edit to the sample. Only Hal is a host.
fn is_allowed(user_id: Str, make_edit: fn(edit State)) -> Bool {
  role = if user_id == "hal" { Role.host } else { Role.potter }
  before = sample_state()
  var after = copy before, tx = saved_state.fake_tx(user_id, Moment.epoch(), role.rank())
  make_edit(edit after)
  saved_state.run_rules(before, after, edit tx)
  tx.broken_rule is none
}

test "only a host gives or removes a name, so a newcomer can't add their own" {
  user = each("ann", "bo", "hal")
  expect is_allowed(user, db => db.names.put("bo", "Bo")) == (user == "hal")
  expect is_allowed(user, db => db.names.put("ann", "Annie")) == (user == "hal")
  expect is_allowed(user, db => db.names.remove("ann")) == (user == "hal")
}

test "nobody is given another account's name, however it's spelled" {
  taken = each("Admin", " aDMIN ")
  expect not is_allowed("hal", db => db.names.put(each("bo", "ann"), taken))
  expect not is_allowed("hal", db => db.names.put(each("bo", "hal", "first admin"), "ANN"))
  expect not is_allowed("hal", db => {
    db.names.put("bo", "Bo Lind")
    db.names.put("cy", "bo  LIND")
  })
}

test "accounts that share a name keep it, and the settings can add another Admin" {
  expect is_allowed("hal", db => db.names.put("ann", each("Ann", "ANN")))
  expect is_allowed("hal", db => db.names.put("hal", "Admin"))
}

test "everyone chooses their own temperature scale" {
  expect is_allowed("ann", db => db.scales.put("ann", :fahrenheit))
  expect not is_allowed(each("bo", "hal"), db => db.scales.put("ann", :fahrenheit))
}

test "only a host lists, edits or removes a recipe" {
  user = each("ann", "hal")
  expect is_allowed(user, db => db.recipes.put("new", recipe_named("New"))) == (user == "hal")
  expect is_allowed(user, db => db.recipes.put("unused", recipe_named("New"))) == (user == "hal")
  expect is_allowed(user, db => db.recipes.remove("unused")) == (user == "hal")
}

test "nobody reports a tile in someone else's name" {
  expect is_allowed("bo", db => db.tiles.put("new", tile_by("bo")))
  expect not is_allowed(each("ann", "hal"), db => db.tiles.put(each("new", "ann's"), tile_by("bo")))
}

test "only its potter corrects a tile" {
  expect is_allowed("ann", db => db.tiles.put("ann's", tile_by("ann", notes: "Thick")))
  other = each("bo", "hal")
  expect not is_allowed(other, db => db.tiles.put("ann's", tile_by("ann", notes: "Thick")))
  expect not is_allowed(other, db => db.tiles.put("ann's", tile_by(other)))
}

test "only its potter or a host removes a tile" {
  expect is_allowed(each("ann", "hal"), db => db.tiles.remove("ann's"))
  expect not is_allowed("bo", db => db.tiles.remove("ann's"))
}

test "a tile belongs to a listed recipe, and never moves to another" {
  expect not is_allowed("ann", db => db.tiles.put("new", tile_by("ann", "missing")))
  expect not is_allowed("ann", db => db.tiles.put("ann's", tile_by("ann", "unused")))
}

test "only its author saves, changes or deletes a plan" {
  user = each("ann", "bo", "hal")
  expect is_allowed(user, db => db.plans.put("new", plan_by("ann"))) == (user == "ann")
  expect is_allowed(user, db => db.plans.put("ann's", plan_by("ann", name: "New")))
    == (user == "ann")
  expect is_allowed(user, db => db.plans.remove("ann's")) == (user == "ann")
  expect not is_allowed(user, db => db.plans.put("ann's", plan_by("bo")))
}

test "a plan belongs to a listed recipe" {
  expect not is_allowed("ann", db => db.plans.put(each("new", "ann's"), plan_by("ann", "missing")))
}

test "a listed recipe keeps its ingredients, whether or not it's in use" {
  id = each("unused", "planned", "tested")
  expect is_allowed("hal", db => db.recipes.put(id, recipe_named("Renamed")))
  expect not is_allowed("hal", db => db.recipes.put(id, recipe_named(id, "More zinc")))
}

test "a recipe that's in use isn't removed" {
  expect not is_allowed("hal", db => db.recipes.remove(each("tested", "planned")))
}

test "a potter can have 500 plans, whatever others have, and no more" {
  (user, count) = (each("ann", "bo"), each(499, 500, 501))
  adding = is_allowed(user, db => {
    for i in 0..count {
      db.plans.put("{i}", plan_by(user, if i == 0 { "unused" } else { "planned" }))
    }
  })

  expect adding == (count + (if user == "ann" { 1 } else { 0 }) <= 500)
}

test "a potter can have 1,000 tiles of each recipe, whatever others have, and no more" {
  (user, recipe_id, count) = (each("ann", "bo"), each("tested", "unused"), each(999, 1_000, 1_001))
  adding = is_allowed(user, db => {
    for i in 0..count { db.tiles.put("{i}", tile_by(user, recipe_id)) }
  })

  expect adding == (count + (if (user, recipe_id) == ("ann", "tested") { 1 } else { 0 }) <= 1_000)
}
