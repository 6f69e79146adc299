import calls { ExportCall }
import tasks
import server/scenarios { anonymous }
import ../share/growth { fired }
import ./account { joined, signed_in }
import ./main { play }
import ./people { invited }
import ./plans { planned }
import ./tiles { reported, reporting }

with scenarios

pub fn glaze(name: Str) -> RecipeDetails {
  RecipeDetails { name, ingredients: "Frit 3110 50\nZinc oxide 25\nSilica 25" }
}

// Has the admin list a recipe, and returns its id.
pub fn listed(name: Str) -> Text { signed_in("admin").send(Server.recipes.add(glaze(name))) }

fn remixing(id: Str) -> ExportCall<RecipeDetails> {
  remixed = RecipeDetails { ..glaze("Cobalt"), ingredients: "More zinc" }
  Server.recipes.update(id, Edit.of(glaze("Cobalt"), remixed))
}

test "a host lists recipes, which potters see by name and visitors don't" {
  play(() => {
    (host, _) = invited("hal", :host)
    for name in ["Nickel", "cobalt", "Iron"] { _ = host.send(Server.recipes.add(glaze(name))) }
    names = joined("ann").send(Server.recipes.list()).map(it => Text(it.details.name))
    expect names == ["cobalt", "Iron", "Nickel"]
    expect anonymous().send(Server.recipes.list()) fails e and e.kind is :signed_out
  })
}

test "a potter can't list a recipe" {
  play(() => {
    expect joined("ann").send(Server.recipes.add(glaze("Cobalt"))) fails e and e.kind is :forbidden
  })
}

test "a name can't be used twice, however it's spelled" {
  play(() => {
    _ = listed("Cobalt Frost")
    expect signed_in("admin").send(Server.recipes.add(glaze(" cobalt  FROST"))) fails e
      and e.message == "Another recipe has that name."
  })
}

test "a host can edit or remove an unused recipe, and a potter can't" {
  play(() => {
    (ann, host, cobalt, iron) =
      (joined("ann"), signed_in("admin"), listed("Cobalt"), listed("Iron"))
    removing = Server.recipes.remove(iron, Seen.of(glaze("Iron")))
    expect ann.send(remixing(cobalt)) fails e and e.kind is :forbidden
    expect ann.send(removing) fails e and e.kind is :forbidden
    _ = host.send(remixing(cobalt))
    host.send(removing)
    expect ann.send(Server.recipes.list()).map(it => Text(it.details.ingredients)) == ["More zinc"]
  })
}

test "a recipe that has a tile or a plan can't be removed" {
  play(() => {
    (ann, cobalt, iron) = (joined("ann"), listed("Cobalt"), listed("Iron"))
    _ = reported(ann, cobalt, fired(1100, 60, 0.0))
    _ = planned(ann, iron, [(1100, 60)])
    for it in ann.send(Server.recipes.list()) {
      expect signed_in("admin").send(Server.recipes.remove(it.id, Seen.of(it.details))) fails e
        and e.message == "This recipe has test tiles or plans, so it can't be removed."
    }
  })
}

test "a recipe that has a tile can be renamed, but not remixed" {
  play(() => {
    (host, cobalt) = (signed_in("admin"), listed("Cobalt"))
    _ = reported(joined("ann"), cobalt, fired(1100, 60, 5.0))
    expect host.send(remixing(cobalt)) fails e and e.message.contains("ingredients can't change")
    _ = host.send(Server.recipes.update(cobalt, Edit.of(glaze("Cobalt"), glaze("COBALT"))))
  })
}

test "a tile is refused if the ingredients have changed since the potter saw them" {
  play(() => {
    cobalt = listed("Cobalt")
    _ = signed_in("admin").send(remixing(cobalt))
    expect joined("ann").send(reporting(cobalt, fired(1100, 60, 5.0))) fails e
      and e.message.contains("The ingredients have just changed.")
  })
}

test "when a first tile races a change of ingredients, just one of them is saved" {
  play(() => {
    (ann, host, cobalt) = (joined("ann"), signed_in("admin"), listed("Cobalt"))
    simulate(only: [], () => {
      replies = tasks.map_index(2, i => {
        if i == 0 {
          ann.post_call(reporting(cobalt, fired(1100, 60, 5.0)))
        } else {
          host.post_call(remixing(cobalt))
        }
      })

      expect replies.count(reply => reply.status() == 200) == 1
    })
  })
}
