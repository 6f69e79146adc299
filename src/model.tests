// Plays generated actions on the real server and on plain lists, and compares all that a potter
// can read after each one.
import calls { Edit, ExportCall, Seen }
import server/scenarios { TestClient, kill, start }
import ../share/model {
  SampleHolds, SampleTile, expect_crystal_as_modeled, expect_curve_as_modeled,
  expect_evidence_as_modeled, holds_from, reading_from,
}
import ../share/reading { Reading }
import ./helpers/setup { correcting, joined, listed, reported, signed_in }
import ./main { play }
import ./plans { Plan, PlanDetails }
import ./recipes
import ./tiles { Tile }

with scenarios

type Person = ann | bo | host
type Glaze = cobalt | iron

// `pick` chooses among the tiles or plans that there are by then.
type Action =
  | report(Glaze, SampleTile)
  | correct(pick: u8, sample: SampleTile)
  | remove_tile(pick: u8)
  | plan(Glaze, SampleHolds)
  | replan(pick: u8, glaze: Glaze, steps: SampleHolds)
  | delete_plan(pick: u8)
  | crash

type Actions = List<(Person, Action)> where it.size <= 16

data ModelTile { author: Person, recipe_id: Text, tile: Tile }
data ModelPlan { author: Person, plan: Plan }
data Studio { recipe_ids: List<Text>, tiles: List<ModelTile> = [], plans: List<ModelPlan> = [] }

// Sends a call, and expects it to be saved if it's allowed, and forbidden if not.
fn attempt<T: Owned>(client: TestClient, call: ExportCall<T>, is_allowed: Bool) -> Bool {
  expect client.post_call(call).status() == if is_allowed { 200 } else { 403 }
  is_allowed
}

fn Studio.details(self, glaze: Glaze, steps: SampleHolds) -> PlanDetails {
  PlanDetails { name: "Halo", recipe_id: @recipe_ids[Int(glaze)], holds: holds_from(steps) }
}

fn Studio.act(edit self, client: TestClient, person: Person, action: Action) {
  match action {
    :report(glaze, sample) => {
      recipe_id = @recipe_ids[Int(glaze)]
      tile = reported(client, recipe_id, reading_from(sample))
      @tiles.push(ModelTile { author: person, recipe_id, tile })
    }
    :correct(pick, sample) => if not @tiles.is_empty() {
      (i, reading) = (Int(pick) % @tiles.size, reading_from(sample))
      if attempt(client, correcting(@tiles[i].tile, reading), @tiles[i].author == person) {
        @tiles[i].tile.report.reading = reading
      }
    }
    :remove_tile(pick) => if not @tiles.is_empty() {
      i = Int(pick) % @tiles.size
      removing = Server.tiles.remove(Seen.of(@tiles[i].tile))
      if attempt(client, removing, @tiles[i].author == person or person is :host) {
        @tiles.remove(i)
      }
    }
    :plan(glaze, steps) => {
      details = @details(glaze, steps)
      plan = Plan { id: client.send(Server.plans.add(details)), details }
      @plans.push(ModelPlan { author: person, plan })
    }
    :replan(pick, glaze, steps) => if not @plans.is_empty() {
      (i, details) = (Int(pick) % @plans.size, @details(glaze, steps))
      updating = Server.plans.update(@plans[i].plan.id, Edit.of(@plans[i].plan.details, details))
      if attempt(client, updating, @plans[i].author == person) { @plans[i].plan.details = details }
    }
    :delete_plan(pick) => if not @plans.is_empty() {
      i = Int(pick) % @plans.size
      deleting = Server.plans.delete(Seen.of(@plans[i].plan))
      if attempt(client, deleting, @plans[i].author == person) { @plans.remove(i) }
    }
    :crash => {
      kill()
      start([])
    }
  }
}

fn Studio.tiles_of(self, recipe_id: Str) -> List<Tile> {
  @tiles.filter(it => it.recipe_id == recipe_id).map(it => it.tile)
}

fn Studio.readings_of(self, recipe_id: Str) -> List<Reading> {
  @tiles_of(recipe_id).map(tile => tile.report.reading)
}

fn Studio.expect_shown_to(self, reader: TestClient) {
  shown = reader.send(Server.recipes.list())
  expect shown.map(recipe => recipe.id) == @recipe_ids
  for recipe in shown {
    expect reader.send(Server.tiles.list(recipe.id)).map(it => it.tile) == @tiles_of(recipe.id)
    expect recipe.tile_count == @tiles_of(recipe.id).size
    expect_curve_as_modeled(recipe.curve, @readings_of(recipe.id))
  }

  // Ids sort in the order that they were made.
  sketches = reader.send(Server.plans.list(none)).sorted_by(it => it.plan.id[..])
  expect sketches.map(it => it.plan) == @plans.map(it => it.plan)
  for sketch in sketches {
    details = sketch.plan.details
    readings = @readings_of(details.recipe_id)
    expect_crystal_as_modeled(sketch.crystal, readings, details.holds)
    curve = shown.first_where(it => it.id == details.recipe_id)?.curve else panic("it's not listed")
    expect_evidence_as_modeled(curve, readings, details.holds)
  }
}

// Both recipes start with a prediction, so that even one action has something to change.
const opening: List<(Person, Action)> = [
  (:ann, :report(:cobalt, (:close_celsius(1000), 120, 8.0))),
  (:bo, :report(:cobalt, (:close_fahrenheit(1868), 30, 6.0))),
  (:bo, :report(:iron, (:close_fahrenheit(1832), 60, 0.0))),
  (:host, :report(:iron, (:close_celsius(1015), 45, 30.0))),
  (:ann, :plan(:cobalt, ((:close_celsius(1020), 90), [(:close_fahrenheit(1841), 20)]))),
  (:bo, :plan(:iron, ((:close_celsius(1010), 60), []))),
]

fn play_on_both(actions: [(Person, Action)]) {
  play(() => {
    clients = [joined("ann"), joined("bo"), signed_in("admin")]
    var studio = Studio { recipe_ids: [listed("Cobalt"), listed("Iron")] }
    for (person, action) in opening { studio.act(clients[Int(person)], person, action) }
    for (person, action) in actions {
      studio.act(clients[Int(person)], person, action)
      studio.expect_shown_to(clients[0])
    }
  })
}

test "the server agrees with plain lists of tiles and plans" (actions: Actions) {
  set_time_limit(5m)
  play_on_both(actions)
}

test "they agree when each person tries every change on Ann's tile and plan" {
  person = each(Person.ann, Person.bo, Person.host)
  play_on_both([
    (person, :correct(0, (:close_fahrenheit(1841), 75, 0.0))),
    (person, :replan(0, :iron, ((:close_fahrenheit(1859), 30), [(:close_fahrenheit(1860), 30)]))),
    (person, :crash),
    (person, :remove_tile(0)),
    (person, :delete_plan(0)),
  ])
}
