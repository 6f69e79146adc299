// What a recipe says is worth testing next.
import test_tabs { BrowserTab, css }
import server/scenarios { TestClient }
import ../share/crystal { Hold }
import ../share/reading { Reading }
import ../share/samples { celsius, fahrenheit, fired, hour_tiles, schedule, three_three_and_one }
import ../share/temperature { Scale }
import ./account
import ./helpers/page { type_tile }
import ./helpers/setup { joined, listed, planned, replan, report_all, reported, tested }
import ./main { play }
import ./plans { PlanDetails }

with scenarios

fn suggestions(potter: TestClient, recipe_id: Str) -> List<Text> {
  potter.open_tab("/recipes/{recipe_id}").texts(css(".next-tests li"))
}

test "a recipe suggests tiles where plans need them, and in its widest gap" with test_tabs {
  play(() => {
    ann = joined("ann")
    cobalt = tested(ann, hour_tiles([(1000, 5.0), (1025, 5.0)]))
    tab = ann.open_tab("/recipes/{cobalt}")
    expect not tab.is_visible("Worth testing next")

    report_all(ann, cobalt, hour_tiles([(1115, 5.0), (1085, 5.0)]))
    _ = planned(ann, cobalt, [(1130, 60), (1050, 60), (990, 60), (970, 60)])
    tab.reload()
    expect tab.texts(css(".next-tests li")) == [
      "970 °C A plan has a hold here, with no prediction.",
      "1130 °C A plan has a hold here, with no prediction.",
      "1025 °C Plans rely on too few tiles here.",
      "1055 °C The widest gap is 1025–1085 °C.",
    ]
    expect not tab.overflows_horizontally(css(".next-tests *"))
  })
}

test "more tiles are suggested just while a plan uses a point without a range" with test_tabs {
  play(() => {
    ann = joined("ann")
    cobalt = tested(ann, three_three_and_one())
    gap = "1105 °C The widest gap is 1080–1130 °C."
    plan = planned(ann, cobalt, [(1050, 120), (1080, 30)])
    expect suggestions(ann, cobalt) == [gap]

    longer = PlanDetails { ..plan.details, holds: schedule([(1050, 120), (1080, 30), (1105, 60)]) }
    replan(ann, plan, longer)
    more = hour_tiles([(1130, 3.0), (1130, 7.0)])
    _ = tested(ann, more, name: "Iron")
    expect suggestions(ann, cobalt) == ["1130 °C Plans rely on too few tiles here.", gap]

    report_all(ann, cobalt, more)
    expect suggestions(ann, cobalt) == [gap]
  })
}

test "the point that most holds are read from is suggested, or the coolest on a tie"
    with test_tabs {
  play(() => {
    (ann, bo) = (joined("ann"), joined("bo"))
    cobalt = tested(ann, hour_tiles([(1000, 4.0), (1050, 8.0), (1100, 6.0)]))
    gap = "1025 °C The widest gap is 1000–1050 °C."
    expect suggestions(ann, cobalt) == [gap]
    _ = planned(ann, cobalt, [(1020, 60)])
    expect suggestions(ann, cobalt) == ["1000 °C Plans rely on too few tiles here.", gap]
    _ = planned(bo, cobalt, [(1070, 60)])
    expect suggestions(ann, cobalt) == ["1050 °C Plans rely on too few tiles here.", gap]

    // A hold at a point counts once, and each of a plan's holds counts.
    _ = planned(bo, cobalt, [(1100, 60)])
    expect suggestions(ann, cobalt)[0].starts_with("1050 °C")
    _ = planned(bo, cobalt, [(1000, 60), (1100, 60), (1100, 60)])
    expect suggestions(ann, cobalt)[0].starts_with("1100 °C")
  })
}

test "a point with too few tiles is given as a setting, even if nothing else is suggested"
    with test_tabs {
  play(() => {
    ann = joined("ann")
    in_fahrenheit = Reading { temperature: fahrenheit(2000), minutes: 60, width: 10.0 }
    cobalt = tested(ann, [in_fahrenheit, fired(1100, 60, 8.0)])
    _ = planned(ann, cobalt, [(1095, 60)])
    expect suggestions(ann, cobalt) == ["2000 °F (1093.3 °C) Plans rely on too few tiles here."]
  })
}

// Reports a tile at the temperature that `suggestion` begins with.
fn fire_as_suggested(tab: BrowserTab, suggestion: Str) {
  words = suggestion.words().list()
  tab.click("Report a tile")
  type_tile(tab, words[0], "60", "7")
  tab.type("Held at, scale", words[1])
  tab.click("Save tile")
}

test "firing what's suggested, as it's written, gives a plan a prediction on either scale"
    with test_tabs {
  set_time_limit(5m)

  // None of these is a whole degree on the other scale.
  cool = each(celsius(1001), fahrenheit(1835))
  hot = each(celsius(1101), fahrenheit(2000))
  scale = each(Scale.celsius, Scale.fahrenheit)
  play(() => {
    (ann, cobalt) = (joined("ann"), listed("Cobalt"))
    _ = reported(ann, cobalt, fired(1090, 60, 7.0))
    holds = [
      Hold { id: 0, temperature: cool, minutes: 60 },
      Hold { id: 1, temperature: hot, minutes: 30 },
    ]
    _ = ann.send(Server.plans.add(PlanDetails { name: "Halo", recipe_id: cobalt, holds }))
    ann.send(Server.account.set_scale(scale))
    tab = ann.open_tab("/recipes/{cobalt}")
    for suggestion in tab.texts(css(".next-tests li")) { fire_as_suggested(tab, suggestion) }
    expect tab.has_text(css(".plans"), "10.5 mm across")
  })
}
