// Gives a scene its people, recipes, tiles and plans, by the calls that the page would make.
//
// `Server.FILE.NAME(…)` makes such a call. A client's `send` sends it and returns the result, or
// fails as it would on the page. `post_call` returns the whole reply.
import calls { Edit, ExportCall, Seen }
import server/scenarios {
  Checkpoint, TestClient, anonymous, as_user, becomes_true, checkpoint, last_as_reply,
}
import ../../share/reading { Reading }
import ../../share/recipe { RecipeDetails }
import ../../share/samples { schedule, three_three_and_one }
import ../account
import ../people
import ../plans { Plan, PlanDetails }
import ../recipes
import ../reset
import ../roles { Role }
import ../tiles { Report, Tile }

// ## People

// The settings in `play` add an admin, who is `signed_in("admin")`.
pub fn signed_in(name: Str) -> TestClient {
  signing_in = Server.account.sign_in("{name}@example.com", "a-password")
  as_user(name).with_login(anonymous().post_call(signing_in))
}

// Returns a potter who has accepted the admin's invitation.
pub fn joined(name: Str) -> TestClient { invited(name).0 }

// Returns someone whom the admin has invited, and their account's id.
pub fn invited(name: Str, role: Role = :potter) -> (TestClient, Text) {
  (admin, since) = (signed_in("admin"), checkpoint())
  admin.send(Server.people.invite(name, "{name}@example.com", role))
  anonymous().send(Server.reset.set_password(mailed_code(name, since), "a-password"))
  (signed_in(name), id_of(admin, name))
}

pub fn id_of(staff: TestClient, name: Str) -> Text {
  everyone = staff.send(Server.people.list())
  copy (everyone.first_where(it => it.email == "{name}@example.com") else panic("not listed")).id
}

// Returns the code in the newest mail to them, which starts with a link that ends in it.
pub fn mailed_code(name: Str, since: Checkpoint) -> Text {
  to_them: Text = "MAIL {name.lower_ascii()}@example.com"
  expect becomes_true(20s, () => not since.outgoing_calls(to_them).is_empty())
  line = copy last_as_reply(since.outgoing_calls(to_them)).body.lines()[0]
  Text(line.cut('#').1 else panic("the mail has no link"))
}

// ## Recipes and tiles

pub fn glaze(name: Str) -> RecipeDetails {
  RecipeDetails { name, ingredients: "Frit 3110 50\nZinc oxide 25\nSilica 25" }
}

// Has the admin list a recipe, and returns its id.
pub fn listed(name: Str) -> Text { signed_in("admin").send(Server.recipes.add(glaze(name))) }

// Lists a recipe that has these tiles, and returns its id.
pub fn tested(potter: TestClient, readings: [Reading], name: Str = "Cobalt") -> Text {
  id = listed(name)
  report_all(potter, id, readings)
  id
}

pub fn report_all(potter: TestClient, recipe_id: Str, readings: [Reading]) {
  for reading in readings { _ = reported(potter, recipe_id, reading) }
}

pub fn reporting(recipe_id: Str, reading: Reading) -> ExportCall<Text> {
  Server.tiles.add(recipe_id, Seen.of(Text(glaze("Any").ingredients)), Report { reading })
}

pub fn reported(potter: TestClient, recipe_id: Str, reading: Reading) -> Tile {
  Tile { id: potter.send(reporting(recipe_id, reading)), report: Report { reading } }
}

pub fn correcting(tile: Tile, reading: Reading) -> ExportCall<Report> {
  Server.tiles.correct(tile.id, Edit.of(tile.report, Report { reading }))
}

// ## Plans

// Each step is a temperature in Celsius and its minutes.
pub fn planned(
  potter: TestClient,
  recipe_id: Str,
  steps: [(Int, Int)],
  name: Str = "Halo",
) -> Plan {
  details = PlanDetails { name, recipe_id, holds: schedule(steps) }
  Plan { id: potter.send(Server.plans.add(details)), details }
}

pub fn replan(author: TestClient, plan: Plan, details: PlanDetails) {
  _ = author.send(Server.plans.update(plan.id, Edit.of(plan.details, details)))
}

// Saves a plan for a new recipe that has the tiles of `three_three_and_one`, and returns its
// address.
pub fn saved_plan(potter: TestClient, steps: [(Int, Int)]) -> Text {
  "/plans/{planned(potter, tested(potter, three_three_and_one()), steps).id}"
}

pub fn final_width(potter: TestClient, plan: Plan) -> Int? {
  potter.send(Server.plans.one(plan.id)).sketch.crystal.final_width()
}
