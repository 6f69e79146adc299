import tasks
import test_tabs { css }
import server/scenarios { TestClient, anonymous, becomes_true, wait }
import ../share/reading { Reading }
import ../share/recipe { RecipeDetails }
import ../share/samples { celsius, fahrenheit, fired, out_of_range_message, out_of_range }
import ./helpers/page { tile_cells, type_tile }
import ./helpers/setup { correcting, joined, listed, reported, reporting, signed_in, tested }
import ./main { play }
import ./recipes

with scenarios

fn rates(potter: TestClient, recipe_id: Str) -> List<Int> {
  potter.send(Server.recipes.one(recipe_id)).curve.map(point => Int(point.rate))
}

test "potters pool their tiles, but recipes are never pooled" {
  play(() => {
    (ann, bo, cobalt, iron) = (joined("ann"), joined("bo"), listed("Cobalt"), listed("Iron"))
    _ = reported(ann, cobalt, fired(1100, 60, 10.0))
    _ = reported(bo, cobalt, fired(1100, 60, 0.0))
    _ = reported(bo, iron, fired(1100, 60, 40.0))
    expect rates(ann, cobalt) == [5_000] and rates(ann, iron) == [40_000]
    expect ann.send(Server.tiles.list(cobalt)).map(it => it.author) == ["ann", "bo"]
  })
}

test "a temperature just outside the limits is refused in the form's own words" {
  play(() => {
    (ann, cobalt) = (joined("ann"), listed("Cobalt"))
    for (degrees, scale) in out_of_range {
      reading = `{"temperature":{"degrees":DEGREES,"scale":"SCALE"},"minutes":60,"width":5}`
        .replace("DEGREES", "{degrees}")
        .replace("SCALE", scale.name)
      body = `{"recipe_id":"RECIPE","ingredients":"Frit","report":{"reading":READING}}`
      reply =
        ann.post("/_calls/tiles/add", body.replace("RECIPE", cobalt).replace("READING", reading))
      expect reply.status() == 400 and reply.contains(out_of_range_message)
    }
  })
}

test "a visitor can't read or report a tile" {
  play(() => {
    cobalt = listed("Cobalt")
    expect anonymous().send(Server.tiles.list(cobalt)) fails e and e.kind is :signed_out
    expect anonymous().send(reporting(cobalt, fired(1100, 60, 1.0))) fails e
      and e.kind is :signed_out
  })
}

test "nobody else corrects a potter's tile, and only a host removes it for them" {
  play(() => {
    (ann, bo, host, cobalt) = (joined("ann"), joined("bo"), signed_in("admin"), listed("Cobalt"))
    tile = reported(ann, cobalt, fired(1100, 60, 10.0))
    for other in [copy bo, copy host] {
      expect other.send(correcting(tile, fired(1100, 60, 1.0))) fails e
        and e.message == "Only the potter who reported a tile can correct it."
    }

    expect bo.send(Server.tiles.remove(Seen.of(tile))) fails e and e.kind is :forbidden
    host.send(Server.tiles.remove(Seen.of(tile)))
    expect ann.send(correcting(tile, fired(1100, 60, 1.0))) fails e
      and e.message == "That tile has been removed."
  })
}

test "a tile that has been corrected isn't removed or overwritten from a screen that's behind" {
  play(() => {
    (ann, cobalt) = (joined("ann"), listed("Cobalt"))
    typo = reported(ann, cobalt, fired(1100, 60, 250.0))
    _ = ann.send(correcting(typo, fired(1100, 60, 25.0)))
    expect signed_in("admin").send(Server.tiles.remove(Seen.of(typo))) fails e
      and e.code == "changed_elsewhere"
    expect ann.send(correcting(typo, fired(1100, 60, 2.5))) fails e
      and e.code == "changed_elsewhere"
    expect rates(ann, cobalt) == [25_000]
  })
}

test "tiles that are reported at the same moment all count" {
  play(() => {
    (cobalt, potters) = (listed("Cobalt"), ["ann", "bo", "cy"].map(joined))
    readings = [fired(1100, 60, 3.0), fired(1100, 60, 6.0), fired(1100, 60, 18.0)]
    simulate(only: [], () => {
      _ = tasks.map_index(3, i => potters[i].send(reporting(cobalt, readings[i])))
    })

    expect rates(potters[0], cobalt) == [9_000]
  })
}

test "a tile counts once, even if the server crashes or its disk fails" {
  play(() => {
    (ann, cobalt) = (joined("ann"), listed("Cobalt"))
    same_call = ann.with_header("idempotency-key", "first-tile")
    _ = simulate(() => same_call.post_call(reporting(cobalt, fired(1100, 60, 10.0))))
    _ = same_call.send(reporting(cobalt, fired(1100, 60, 10.0)))
    expect ann.send(Server.tiles.list(cobalt)).size == 1
  })
}

// ## Through the page

test "a potter reports a tile, corrects it and removes it" with test_tabs {
  play(() => {
    tab = joined("ann").open_tab("/recipes/{listed("Cobalt")}")
    tab.click("Report a tile")
    type_tile(tab, "1100", "90", "18.6")
    expect tab.is_visible("That's 12.4 mm/h.")
    tab.click("Save tile")
    expect tile_cells(tab) == ["1100 °C", "1 h 30 min", "18.6 mm", "12.4 mm/h", "ann"]

    tab.click("Correct ann's tile at 1100 °C")
    tab.click("No crystals grew")
    tab.click("Save tile")
    expect tile_cells(tab) == ["1100 °C", "1 h 30 min", "No crystals", "0.0 mm/h", "ann"]

    tab.click("Remove ann's tile at 1100 °C")
    tab.click("Remove")
    expect tab.is_visible("No tiles have been reported yet.")
  })
}

test "a tile that's reported in Fahrenheit is read by others in Celsius" with test_tabs {
  play(() => {
    address = "/recipes/{listed("Cobalt")}"
    tab = joined("ann").open_tab(address)
    tab.click("Show °F")
    tab.click("Report a tile")
    type_tile(tab, "2000", "30", "5")
    tab.click("Save tile")
    expect tile_cells(tab)[0] == "2000 °F"
    expect tile_cells(joined("bo").open_tab(address))[0] == "1093.3 °C"
  })
}

test "the table sorts tiles by their heat, whichever scale they were fired on" with test_tabs {
  play(() => {
    ann = joined("ann")
    fired_at = [celsius(1094), fahrenheit(2000), celsius(980), celsius(1093)]
    readings = fired_at.map(temperature => Reading { temperature, minutes: 60, width: 5.0 })
    tab = ann.open_tab("/recipes/{tested(ann, readings)}")
    tab.click("Held at")
    expect tab.texts(css("tbody td:first-child")) == ["980 °C", "1093 °C", "1093.3 °C", "1094 °C"]
  })
}

test "a mistake is explained, and nothing is saved" with test_tabs {
  play(() => {
    (ann, cobalt) = (joined("ann"), listed("Cobalt"))
    tab = ann.open_tab("/recipes/{cobalt}")
    tab.click("Report a tile")
    mistakes = [
      ("2000", "60", "5", "Enter a temperature from 500 to 1400 °C"),
      ("1100.5", "60", "5", "Enter a whole number."),
      ("", "60", "5", "This is required."),
      ("1100", "0", "5", "Enter from 1 to 2,880 minutes"),
      ("1100", "60", "-1", "Enter a width from 0 to 300 mm."),
    ]
    for (degrees, minutes, width, message) in mistakes {
      type_tile(tab, degrees, minutes, width)
      tab.click("Save tile")
      expect tab.has_text(css("dialog"), message)
    }

    expect ann.send(Server.tiles.list(cobalt)).is_empty()
  })
}

test "a tile is added once, whatever the network does" with test_tabs {
  play(() => {
    tab = joined("ann").open_tab("/recipes/{listed("Cobalt")}")
    tab.click("Report a tile")
    type_tile(tab, "1100", "60", "5")
    tab.set_network(each(:lost_request(1), :lost_reply(1), :repeat(5s)))
    tab.click("Save tile")
    wait(45s)
    expect tile_cells(tab) == ["1100 °C", "1 h", "5.0 mm", "5.0 mm/h", "ann"]
  })
}

test "someone else's tile has no buttons, except for a host to remove it" with test_tabs {
  play(() => {
    cobalt = listed("Cobalt")
    _ = reported(joined("ann"), cobalt, fired(1100, 60, 5.0))
    expect joined("bo").open_tab("/recipes/{cobalt}").count(css("tbody button")) == 0
    host = signed_in("admin").open_tab("/recipes/{cobalt}")
    expect host.count(css("tbody button")) == 1 and host.is_visible("Remove ann's tile at 1100 °C")
  })
}

test "a tile for a recipe that was removed doesn't count for one that's listed in its place"
    with test_tabs {
  play(() => {
    (ann, host) = (joined("ann"), signed_in("admin"))
    slip = RecipeDetails { name: "Nickel", ingredients: "Frit 500" }
    first = host.send(Server.recipes.add(slip))
    tab = ann.open_tab("/recipes/{first}")
    tab.click("Report a tile")
    type_tile(tab, "1100", "60", "5")

    // The page would otherwise hear of the removal, and close the form.
    tab.set_network(:offline)
    host.send(Server.recipes.remove(first, Seen.of(slip)))
    second = host.send(Server.recipes.add(RecipeDetails { ..slip, ingredients: "Frit 50" }))
    tab.click("Save tile")
    tab.set_network(:ok)
    expect becomes_true(30s, () => tab.is_visible("That recipe is no longer listed."))

    report = Report { reading: fired(1100, 60, 5.0) }
    expect ann.send(Server.tiles.add(first, Seen.of(Text(slip.ingredients)), report)) fails e
      and e.message == "That recipe is no longer listed."
    expect ann.send(Server.recipes.list()).map(it => (it.id, it.tile_count)) == [(second, 0)]
  })
}
