// These read pools and ranges back from the page, and compare them with answers worked out by hand.
import calls { Seen }
import test_tabs { BrowserTab, css }
import server/scenarios { TestClient, becomes_true }
import ../share/growth { Reading, fired, hour_tiles, one_bare_among_four }
import ../share/temperature { fahrenheit }
import ./account { joined }
import ./main { play }
import ./plans { planned }
import ./recipes { listed }
import ./tiles { correcting, reported }

with scenarios

// Lists a recipe that has these tiles, and returns its id.
fn tested(potter: TestClient, readings: [Reading], name: Str = "Cobalt") -> Text {
  id = listed(name)
  for reading in readings { _ = reported(potter, id, reading) }
  id
}

// ## The chart

fn tooltips(tab: BrowserTab) -> List<Text> {
  tiles = tab.count(css("circle.tile"))
  List.filled_by(tab.count(css("circle.average")), i => {
    tab.attribute(css("circle.average:nth-of-type({tiles + i + 1})"), "data-tip") else ""
  })
}

test "one bare tile among four good ones is pooled with them" with test_tabs {
  play(() => {
    ann = joined("ann")
    tab = ann.open_tab("/recipes/{tested(ann, one_bare_among_four())}")
    expect tab.texts(css(".stats dd")) == ["5", "1093–1100 °C", "1093 °C", "10.5 mm/h"]
    expect tooltips(tab) == [1093, 1095, 1100].map(degrees => {
      "On average, 10.5 mm/h at {degrees} °C, from 5 tiles. Middle range 10.5–13.3 mm/h."
    })

    expect tab.is_visible(
      "A range is how the middle half of nearby tiles came out, and many firings will fall outside it."
    )
  })
}

test "a lone range becomes a band when a corrected tile gives its neighbor one" with test_tabs {
  play(() => {
    ann = joined("ann")
    cobalt = tested(ann, hour_tiles([(1080, 6.0), (1090, 12.0), (1100, 15.0)]))
    last = Reading { temperature: fahrenheit(2031), minutes: 60, width: 3.0 }
    tile = reported(ann, cobalt, last)
    tab = ann.open_tab("/recipes/{cobalt}")
    expect tooltips(tab) == [
      "On average, 9.0 mm/h at 1080 °C, from 2 tiles. Too few tiles for a range.",
      "On average, 11.0 mm/h at 1090 °C, from 3 tiles. Middle range 6.0–15.0 mm/h.",
      "On average, 13.5 mm/h at 1100 °C, from 2 tiles. Too few tiles for a range.",
      "On average, 3.0 mm/h at 1110.6 °C, from 1 tile. Too few tiles for a range.",
    ]
    expect tab.count(css(".bar")) == 1 and tab.count(css(".band")) == 0

    // The chart now runs from 1070 to 1120 °C, and from 18.75 mm/h at the top down to 0.
    _ = ann.send(correcting(tile, Reading { ..last, temperature: fahrenheit(2030) }))
    expect becomes_true(15s, () => tab.count(css(".bar")) == 0)
    expect tab.attribute(css(".band"), "points") == "40,20 60,20 60,84 40,68"
    expect tooltips(tab)[2..] == [
      "On average, 10.0 mm/h at 1100 °C, from 3 tiles. Middle range 3.0–15.0 mm/h.",
      "On average, 9.0 mm/h at 1110 °C, from 2 tiles. Too few tiles for a range.",
    ]
  })
}

test "a range follows a tile's removal" with test_tabs {
  play(() => {
    ann = joined("ann")
    cobalt = tested(ann, hour_tiles([
      (1100, 0.0), (1100, 8.0), (1100, 10.0), (1100, 11.0), (1100, 12.0), (1100, 13.0),
      (1100, 14.0),
    ]))
    widest = reported(ann, cobalt, fired(1100, 60, 20.0))
    tab = ann.open_tab("/recipes/{cobalt}")
    expect tooltips(tab)
      == ["On average, 11.0 mm/h at 1100 °C, from 8 tiles. Middle range 10.0–13.0 mm/h."]

    ann.send(Server.tiles.remove(Seen.of(widest)))
    expect becomes_true(15s, () => tab.count(css("circle.tile")) == 7)
    expect tooltips(tab)
      == ["On average, 9.7 mm/h at 1100 °C, from 7 tiles. Middle range 8.0–13.0 mm/h."]
  })
}

test "no band crosses a point without a range, and a plan's chart has room for them all"
    with test_tabs {
  play(() => {
    ann = joined("ann")
    cobalt = tested(ann, hour_tiles([
      (1000, 0.0), (1000, 2.0), (1000, 16.0), (1040, 5.0), (1100, 4.0), (1100, 6.0), (1100, 8.0),
      (1160, 1.0), (1160, 2.0), (1160, 3.0),
    ]))
    tab = ann.open_tab("/plans/{planned(ann, cobalt, [(1100, 60)]).id}")

    // The chart runs from 980 to 1180 °C, and from 20 mm/h at the top down to 0.
    expect ["x", "y", "height"].map(name => tab.attribute(css(".bar"), name) else "")
      == ["10%", "20%", "80%"]
    expect tab.attribute(css(".band"), "points") == "60,60 90,85 90,95 60,80"
  })
}
