import calls { ExportCall }
import tasks
import test_tabs { css }
import server/scenarios { anonymous, becomes_true }
import ../share/reading { Reading }
import ../share/samples { fahrenheit, fired, hour_tiles }
import ./helpers/page { gains }
import ./helpers/setup {
  glaze, invited, joined, listed, planned, reported, reporting, signed_in, tested,
}
import ./main { play }
import ./tiles

with scenarios

fn remixing(id: Str) -> ExportCall<RecipeDetails> {
  remixed = RecipeDetails { ..glaze("Cobalt"), ingredients: "More zinc" }
  Server.recipes.update(id, Edit.of(glaze("Cobalt"), remixed))
}

const ingredients_are_fixed =
  "A recipe's ingredients can't change. List the changed mix under a new name."

test "a host lists recipes, which potters see by name and visitors don't" {
  play(() => {
    (host, _) = invited("hal", :host)
    for name in ["Nickel", "cobalt", "Iron"] { _ = host.send(Server.recipes.add(glaze(name))) }
    names = joined("ann").send(Server.recipes.list()).map(it => Text(it.details.name))
    expect names == ["cobalt", "Iron", "Nickel"]
    expect anonymous().send(Server.recipes.list()) fails e and e.kind is :signed_out
  })
}

test "a potter can't list a recipe" {
  play(() => {
    expect joined("ann").send(Server.recipes.add(glaze("Cobalt"))) fails e and e.kind is :forbidden
  })
}

test "a name can't be used twice, however it's spelled" {
  play(() => {
    _ = listed("Cobalt Frost")
    expect signed_in("admin").send(Server.recipes.add(glaze(" cobalt  FROST"))) fails e
      and e.message == "Another recipe has that name."
  })
}

test "a host can edit or remove an unused recipe, and a potter can't" {
  play(() => {
    (ann, host, cobalt, iron) =
      (joined("ann"), signed_in("admin"), listed("Cobalt"), listed("Iron"))
    removing = Server.recipes.remove(iron, Seen.of(glaze("Iron")))
    renaming = Server.recipes.update(cobalt, Edit.of(glaze("Cobalt"), glaze("Frost")))
    expect ann.send(renaming) fails e and e.kind is :forbidden
    expect ann.send(removing) fails e and e.kind is :forbidden
    _ = host.send(renaming)
    host.send(removing)
    expect ann.send(Server.recipes.list()).map(it => it.details) == [glaze("Frost")]
  })
}

test "a recipe that has a tile or a plan can't be removed" {
  play(() => {
    (ann, cobalt, iron) = (joined("ann"), listed("Cobalt"), listed("Iron"))
    _ = reported(ann, cobalt, fired(1100, 60, 0.0))
    _ = planned(ann, iron, [(1100, 60)])
    for it in ann.send(Server.recipes.list()) {
      expect signed_in("admin").send(Server.recipes.remove(it.id, Seen.of(it.details))) fails e
        and e.message == "This recipe has test tiles or plans, so it can't be removed."
    }
  })
}

test "a recipe that has a tile can be renamed, but not remixed" {
  play(() => {
    (host, cobalt) = (signed_in("admin"), listed("Cobalt"))
    _ = reported(joined("ann"), cobalt, fired(1100, 60, 5.0))
    expect host.send(remixing(cobalt)) fails e and e.message == ingredients_are_fixed
    _ = host.send(Server.recipes.update(cobalt, Edit.of(glaze("Cobalt"), glaze("COBALT"))))
  })
}

test "an unused recipe keeps its ingredients, and the rest of it can be edited" {
  play(() => {
    host = signed_in("admin")
    mixed = RecipeDetails { name: "Cobalt", ingredients: "Frit 50, zinc 25, silica 25" }
    id = host.send(Server.recipes.add(mixed))
    remixed = RecipeDetails { name: "Cobalt 2", ingredients: "Frit 50, zinc 20, silica 30" }
    expect host.send(Server.recipes.update(id, Edit.of(mixed, remixed))) fails e
      and e.message == ingredients_are_fixed
    expect host.send(Server.recipes.one(id)).details == mixed

    edited = RecipeDetails { ..mixed, name: "Cobalt 2", colorant: :copper, notes: "Apply thickly" }
    _ = host.send(Server.recipes.update(id, Edit.of(mixed, edited)))
    expect host.send(Server.recipes.one(id)).details == edited
  })
}

test "a tile is refused if the potter saw other ingredients" {
  play(() => {
    remixed = RecipeDetails { name: "Cobalt", ingredients: "More zinc" }
    cobalt = signed_in("admin").send(Server.recipes.add(remixed))
    expect joined("ann").send(reporting(cobalt, fired(1100, 60, 5.0))) fails e
      and e.message.contains("The ingredients have just changed.")
  })
}

test "when a first tile races its recipe's removal, just one of them is saved" {
  play(() => {
    (ann, host, cobalt) = (joined("ann"), signed_in("admin"), listed("Cobalt"))
    simulate(only: [], () => {
      replies = tasks.map_index(2, i => {
        if i == 0 {
          ann.post_call(reporting(cobalt, fired(1100, 60, 5.0)))
        } else {
          host.post_call(Server.recipes.remove(cobalt, Seen.of(glaze("Cobalt"))))
        }
      })

      expect replies.count(reply => reply.status() == 200) == 1
    })
  })
}

// ## Through the page

test "a host lists a recipe, renames it and removes it" with test_tabs {
  play(() => {
    _ = listed("Iron")
    tab = signed_in("admin").open_tab("/")
    tab.click("List a recipe")
    expect tab.has_text(css("dialog"), "They can't be changed once the recipe is saved.")
    tab.type("Name", "iron")
    tab.type("Ingredients", "Frit 50")
    tab.click("Save recipe")
    expect tab.is_visible("Another recipe has that name.")
    tab.type("Name", "Cobalt")
    tab.click("Save recipe")
    expect tab.texts(css("h1")) == ["Cobalt"] and tab.is_visible("Frit 50")

    tab.click("Edit recipe")
    tab.type("Name", "Cobalt Frost")
    tab.click("Save recipe")
    expect tab.texts(css("h1")) == ["Cobalt Frost"]

    tab.click("Remove recipe")
    tab.click("Remove")
    expect tab.texts(css(".caption")) == ["Iron Waiting for its first tile"]
  })
}

test "a potter isn't offered a host's buttons" with test_tabs {
  play(() => {
    tab = joined("ann").open_tab("/")
    expect tab.has_text(css(".empty"), "There are no recipes yet.")
    expect not tab.is_visible("List a recipe") and not tab.is_visible("People")
    tab.visit("/recipes/{listed("Cobalt")}")
    expect tab.is_visible("The glaze")
    expect not tab.is_visible("Edit recipe") and not tab.is_visible("Remove recipe")
  })
}

test "the form for editing has the ingredients read-only, even before the first tile"
    with test_tabs {
  play(() => {
    (host, cobalt) = (signed_in("admin"), listed("Cobalt"))
    tab = host.open_tab("/recipes/{cobalt}")
    tab.click("Edit recipe")
    expect tab.value(css("textarea[readonly]")) == glaze("Cobalt").ingredients
    expect tab.is_visible("These are fixed. List a changed mix under a new name.")
    tab.type("Name", "Cobalt 2")
    tab.type("Color for sketches", "copper")
    tab.type("Firing notes", "Apply thickly")
    tab.click("Save recipe")
    expect host.send(Server.recipes.one(cobalt)).details
      == RecipeDetails { ..glaze("Cobalt 2"), colorant: :copper, notes: "Apply thickly" }
  })
}

// ## What a recipe says of its tiles

test "each recipe's findings come from its own tiles, in the reader's scale" with test_tabs {
  play(() => {
    ann = joined("ann")

    // The widest crystal and the fastest tile are both at other temperatures than the best average.
    _ = tested(ann, [
      fired(1100, 60, 20.0), fired(1100, 60, 0.0), fired(1050, 90, 18.0), fired(1000, 600, 40.0),
    ])
    _ = tested(ann, [fired(1200, 60, 0.0)], name: "Iron")
    tab = ann.open_tab("/")
    expect tab.texts(css(".caption")) == [
      "Cobalt Fastest at 1050 °C, 12.0 mm/h 4 tiles · 1000–1100 °C",
      "Iron No crystals so far 1 tile · 1200 °C",
    ]

    tab.click("Cobalt")
    tab.click("Show °F")
    expect tab.texts(css(".stats dd")) == ["4", "1832–2012 °F", "1922 °F", "12.0 mm/h"]
  })
}

test "a recipe isn't fastest at a temperature until a tile grows crystals there" with test_tabs {
  play(() => {
    ann = joined("ann")
    cobalt = tested(ann, hour_tiles([(1090, 0.0), (1100, 12.0)]))
    tab = ann.open_tab("/")
    expect tab.is_visible("Fastest at 1100 °C, 6.0 mm/h")
    tab.click("Cobalt")
    expect tab.texts(css(".stats dd"))[2..] == ["1100 °C", "6.0 mm/h"]
    tab.click("Plan a firing")
    expect tab.value("Temperature of hold 1") == "1100" and tab.value("Minutes of hold 1") == "120"
    expect gains(tab) == ["+12.0 mm"]
    tab.visit("/plans/{planned(ann, cobalt, [(1090, 60)]).id}")
    expect tab.is_visible("6.0 mm across")

    _ = reported(ann, cobalt, Reading { temperature: fahrenheit(1994), minutes: 60, width: 6.0 })
    tab.visit("/")
    expect tab.is_visible("Fastest at 1090 °C, 6.0 mm/h")
  })
}

test "a point whose own tiles are bare isn't the fastest, even if it's the highest" with test_tabs {
  play(() => {
    ann = joined("ann")
    cobalt = tested(ann, hour_tiles([(1080, 0.0), (1090, 0.0), (1110, 0.0)]))
    grown = reported(ann, cobalt, fired(1100, 60, 12.0))
    curve = ann.send(Server.recipes.one(cobalt)).curve
    expect curve.map(point => Int(point.rate)) == [0, 4_000, 4_000, 6_000]
    tab = ann.open_tab("/")
    expect tab.is_visible("Fastest at 1100 °C, 4.0 mm/h")

    ann.send(Server.tiles.remove(Seen.of(grown)))
    expect becomes_true(15s, () => tab.is_visible("No crystals so far"))
    tab.visit("/recipes/{cobalt}/plan")
    expect tab.value("Temperature of hold 1") == "1100"
  })
}
