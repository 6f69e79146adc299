import server/scenarios { TestClient, anonymous, kill, start }
import ../share/samples { fired, schedule }
import ./helpers/setup {
  final_width, glaze, invited, joined, listed, planned, replan, reported, signed_in,
}
import ./main { play }
import ./people
import ./tiles

with scenarios

test "a plan's prediction follows its own recipe's tiles, as they come and go" {
  play(() => {
    (ann, bo, cobalt, iron) = (joined("ann"), joined("bo"), listed("Cobalt"), listed("Iron"))
    plan = planned(ann, cobalt, [(1050, 120)])
    _ = reported(bo, iron, fired(1050, 60, 40.0))
    _ = reported(bo, cobalt, fired(1000, 60, 4.0))
    expect final_width(ann, plan) is none
    hotter = reported(bo, cobalt, fired(1100, 60, 12.0))
    expect final_width(ann, plan) == 16_000
    bo.send(Server.tiles.remove(Seen.of(hotter)))
    expect final_width(ann, plan) is none
  })
}

test "others can read a plan, but not even an admin can change or delete it" {
  play(() => {
    plan = planned(joined("ann"), listed("Cobalt"), [(1050, 120)])
    renaming = Edit.of(plan.details, PlanDetails { ..plan.details, name: "Mine now" })
    for other in [joined("bo"), signed_in("admin")] {
      expect other.send(Server.plans.update(plan.id, renaming)) fails e
        and e.message == "Only a plan's author can change it."
      expect other.send(Server.plans.delete(Seen.of(plan))) fails e and e.kind is :forbidden
      expect other.send(Server.plans.one(plan.id)).sketch.plan == plan
    }

    expect anonymous().send(Server.plans.one(plan.id)) fails e and e.kind is :signed_out
  })
}

test "a disabled potter's plan stays theirs, and keeps its recipe from being removed" {
  play(() => {
    ((ann, ann_id), admin, cobalt) = (invited("ann"), signed_in("admin"), listed("Cobalt"))
    plan = planned(ann, cobalt, [(1050, 120)])
    admin.send(Server.people.set_disabled(ann_id, true))
    expect admin.send(Server.plans.delete(Seen.of(plan))) fails e and e.kind is :forbidden
    expect admin.send(Server.recipes.remove(cobalt, Seen.of(glaze("Cobalt")))) fails e
      and e.message == "This recipe has test tiles or plans, so it can't be removed."
  })
}

test "a plan that has changed isn't deleted from a screen that's behind, even after a restart" {
  play(() => {
    ann = joined("ann")
    plan = planned(ann, listed("Cobalt"), [(1050, 120)])
    details = PlanDetails { ..plan.details, holds: schedule([(1100, 30), (1000, 10)]) }
    replan(ann, plan, details)
    kill()
    start([])
    expect ann.send(Server.plans.delete(Seen.of(plan))) fails e and e.code == "changed_elsewhere"
    ann.send(Server.plans.delete(Seen.of(Plan { id: plan.id, details })))
    expect ann.send(Server.plans.list(none)).is_empty()
  })
}

test "a plan can't be saved for a recipe that isn't listed" {
  play(() => {
    ann = joined("ann")
    plan = planned(ann, listed("Cobalt"), [(1050, 120)])
    stray = PlanDetails { ..plan.details, recipe_id: "missing" }
    expect ann.send(Server.plans.add(stray)) fails e
      and e.message == "That recipe is no longer listed."
    expect ann.send(Server.plans.update(plan.id, Edit.of(plan.details, stray))) fails e
      and e.kind is :not_found
  })
}

test "holds that the page would never send are refused" {
  play(() => {
    (ann, cobalt) = (joined("ann"), listed("Cobalt"))
    hold = `{"id":1,"temperature":{"degrees":1100,"scale":"celsius"},"minutes":60}`
    expect status_of_adding(ann, cobalt, hold) == 200
    too_many = List.filled_by(21, id => hold.replace(":1,", ":{id},")).join(",")
    for holds in [
      too_many,
      "",
      "{hold},{hold}",
      hold.replace("60", "0"),
      hold.replace("1100", "1401"),
    ] {
      expect status_of_adding(ann, cobalt, holds) == 400
    }
  })
}

fn status_of_adding(potter: TestClient, recipe_id: Str, holds: Str) -> Int {
  body = `{"details":{"name":"Raw","recipe_id":"RECIPE","holds":[HOLDS]}}`
  potter.post("/_calls/plans/add", body.replace("RECIPE", recipe_id).replace("HOLDS", holds))
    .status()
}
