import server/scenarios { anonymous }
import ./account { joined, signed_in }
import ./main { play }
import ./people { invited }

with scenarios

pub fn glaze(name: Str) -> RecipeDetails {
  RecipeDetails { name, ingredients: "Frit 3110 50\nZinc oxide 25\nSilica 25" }
}

// Has the admin list a recipe, and returns its id.
pub fn listed(name: Str) -> Text { signed_in("admin").send(Server.recipes.add(glaze(name))) }

test "a host lists recipes, which potters see by name and visitors don't" {
  play(() => {
    (host, _) = invited("hal", :host)
    for name in ["Nickel", "cobalt", "Iron"] { _ = host.send(Server.recipes.add(glaze(name))) }
    names = joined("ann").send(Server.recipes.list()).map(it => Text(it.details.name))
    expect names == ["cobalt", "Iron", "Nickel"]
    expect anonymous().send(Server.recipes.list()) fails e and e.kind is :signed_out
  })
}

test "a potter can't list a recipe" {
  play(() => {
    expect joined("ann").send(Server.recipes.add(glaze("Cobalt"))) fails e and e.kind is :forbidden
  })
}

test "a name can't be used twice, however it's spelled" {
  play(() => {
    _ = listed("Cobalt Frost")
    expect signed_in("admin").send(Server.recipes.add(glaze(" cobalt  FROST"))) fails e
      and e.message == "Another recipe has that name."
  })
}
