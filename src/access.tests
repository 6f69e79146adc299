import calls { Edit, Seen }
import server/access_test { Customer }
import server/scenarios { TestClient, anonymous }
import server/two_worlds
import ../share/reading { Reading }
import ../share/samples { fahrenheit, fired }
import ./helpers/setup {
  correcting, invited, joined, listed, planned, reported, reporting, signed_in,
}
import ./main { play }
import ./people
import ./plans
import ./tiles

// This fails if a potter can see or change what's another's, or use what's only for hosts. It finds
// each export by itself. Those that are listed give out recipes, tiles and plans, which everyone
// shares, or are for someone who can't sign in.
test "each route keeps users apart" with scenarios {
  set_time_limit(5m)
  access_test.run(play, set_up_users, [
    :untested("/_calls/account/join"),  // It refuses everyone, as account.tests shows.
    :shared("/_calls/reset/*"),
    :shared("/_calls/recipes/list"),
    :shared("/_calls/recipes/one"),
    :shared("/_calls/tiles/list"),
    :shared_input("POST /_calls/tiles/add", "recipe_id"),
    :shared("/_calls/plans/list"),
    :shared("/_calls/plans/one"),
    :shared_input("POST /_calls/plans/add", "recipe_id"),
    :shared_input("POST /_calls/plans/update", "recipe_id"),
  ])
}

// The test above lets a `:shared` route send anything. This one plays a scene twice, changing only
// a secret, and fails if any route then sends an outsider something different.
test "only hosts can tell what a potter's email address is" with scenarios {
  set_time_limit(5m)
  two_worlds.run(play, worlds => {
    (admin, (bo, _)) = (signed_in("admin"), invited("bo"))
    _ = worlds.secretly_either(
      owner: admin,
      outsiders: [bo, anonymous()],
      () => admin.post_call(Server.people.invite("Ann", "ann@example.com", :potter)),
      () => admin.post_call(Server.people.invite("Ann", "amy@example.com", :potter)),
    )

    try_writes_with_a_temperature(bo, listed("Cobalt"))
  })
}

// The test can't make up a temperature, so the outsiders send these calls themselves.
fn try_writes_with_a_temperature(potter: TestClient, recipe_id: Str) {
  reading = fired(1100, 60, 10.0)
  (tile, plan) = (reported(potter, recipe_id, reading), planned(potter, recipe_id, [(1100, 60)]))
  for outsider in [anonymous(), copy potter] {
    _ = outsider.post_call(reporting(recipe_id, reading))
    _ = outsider.post_call(correcting(tile, reading))
    _ = outsider.post_call(Server.tiles.remove(Seen.of(tile)))
    _ = outsider.post_call(Server.plans.add(plan.details))
    _ = outsider.post_call(Server.plans.update(plan.id, Edit.of(plan.details, plan.details)))
    _ = outsider.post_call(Server.plans.delete(Seen.of(plan)))
  }
}

// What a host may use comes after `except`, so any other route for people has to refuse them.
const only_for_admins = """
  /_calls/people/* except /_calls/people/list /_calls/people/invite /_calls/people/withdraw
  /_calls/people/set_disabled
  """

// This is called for each of two potters, on one server, and gives the test rows to try every
// export on.
fn set_up_users(name: Str) -> Customer {
  (user, signed_out, admin) = (joined(name), joined("old-{name}"), signed_in("admin"))
  expect signed_out.post("/_calls/sign_out", "").status() == 204
  ((host, _), (leaver, leaver_id)) = (invited("host-{name}", :host), invited("left-{name}", :host))
  recipe_id = listed("Glaze of {name}")
  tile = reported(user, recipe_id, fired(1100, 60, 10.0))
  _ = user.send(correcting(tile, Reading { ..tile.report.reading, temperature: fahrenheit(2000) }))
  _ = reported(leaver, recipe_id, fired(1050, 60, 5.0))
  _ = planned(user, recipe_id, [(1100, 60)])
  Customer {
    people: [user],
    staff: [copy admin, copy host],  // They may see every user's data.
    staff_only: [
      "/_calls/people/*", "/_calls/recipes/add", "/_calls/recipes/update", "/_calls/recipes/remove",
    ],
    refused: [(signed_out, "/_calls/account/me"), (host, only_for_admins)],
    leavers: [(leaver, admin.new_call(Server.people.set_disabled(leaver_id, true)))],
  }
}
