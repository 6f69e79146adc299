// Suggests where another test tile would help the group most.
import ../../share/crystal { Ring }
import ../../share/growth
import ../../share/pools { Curve, Point }
import ../../share/temperature { Heat, Scale, degree_celsius }

// Tests that are within 25 °C of each other don't need one between them.
const close_enough = 25 * degree_celsius

// `planned` has the rings of all the recipe's plans.
pub view NextTests(curve: Curve, planned: List<Ring>, scale: Scale) {
  (wanted, thin, gap) =
    (wanted_by_plans(planned), most_relied_on(curve, planned), widest_gap(curve))

  if wanted.is_empty() and thin is none and gap is none { return }

  <aside class="card stack next-tests">
    <h2>"Worth testing next"</h2>
    <ul class="list">
      for heat in wanted key heat {
        <li>
          <div>
            "{scale.show_setting(heat)} "
            <small>"A plan has a hold here, with no prediction."</small>
          </div>
        </li>
      }
      if thin is some(point) {
        <li>
          <div>
            "{scale.show_setting(point.heat)} "
            <small>"Plans rely on too few tiles here."</small>
          </div>
        </li>
      }
      if gap is some((cooler, hotter)) {
        middle = scale.nearest((cooler + hotter) / 2)
        <li>
          <div>
            "{scale.show(middle.heat())} "
            <small>"The widest gap is {scale.show_range(cooler, hotter)}."</small>
          </div>
        </li>
      }
    </ul>
  </aside>
}

// Tiles at the coolest and the hottest of the untested holds would cover all the rest.
fn wanted_by_plans(planned: [Ring]) -> List<Heat> {
  claim every heat in result {
    any ring in planned { ring.rate is none and ring.hold.temperature.heat() == heat }
  }

  claim every ring in planned {
    if ring.rate is none {
      result.size > 0 and result[0] <= ring.hold.temperature.heat() <= result[result.size - 1]
    }
  }

  heats = planned.filter(ring => ring.rate is none).map(ring => ring.hold.temperature.heat())
  (some(coolest), some(hottest)) = (heats.min(), heats.max()) else return []
  if coolest == hottest { [coolest] } else { [coolest, hottest] }
}

// Of the points that have no range, returns the one that most holds are read from, if any are.
fn most_relied_on(curve: Curve, planned: [Ring]) -> Point? {
  claim if result is some(chosen) {
    curve.has(chosen) and chosen.range is none and uses(curve, planned, chosen) > 0
  }

  claim every point in curve {
    if point.range is none and uses(curve, planned, point) > 0 {
      result is some(chosen)
        and uses(curve, planned, point) <= uses(curve, planned, chosen)
        and (uses(curve, planned, point) < uses(curve, planned, chosen)
          or chosen.heat <= point.heat)
    }
  }

  sources = planned.map(ring => growth.sources(curve, ring.hold.temperature.heat()))
  prove every point in curve { times_among(sources, point) == uses(curve, planned, point) }
  curve
    .filter(point => point.range is none and times_among(sources, point) > 0)
    .max_by(point => times_among(sources, point))
}

fn times_among(sources: [(Point, Point)?], point: Point) -> Int {
  sources.count(
    pair => pair is some((cooler, hotter))
      and (cooler.heat == point.heat or hotter.heat == point.heat)
  )
}

spec fn uses(curve: Curve, planned: [Ring], point: Point) -> Int {
  planned.count(ring => growth.is_read_from(curve, ring.hold.temperature.heat(), point))
}

fn widest_gap(curve: Curve) -> (Heat, Heat)? {
  claim if result is some((cooler, hotter)) {
    hotter - cooler > 25 * 9 and is_gap(curve, cooler, hotter)
  }

  claim every low in curve {
    every high in curve {
      if high.heat - low.heat > 25 * 9 and is_gap(curve, low.heat, high.heat) {
        result is some((cooler, hotter)) and high.heat - low.heat <= hotter - cooler
      }
    }
  }

  gaps = List.filled_by(max(curve.size - 1, 0), i => (curve[i].heat, curve[i + 1].heat))
  gaps.filter(gap => gap.1 - gap.0 > close_enough).max_by(gap => gap.1 - gap.0)
}

// Both ends have been tested, and nothing between them has.
spec fn is_gap(curve: Curve, cooler: Int, hotter: Int) -> Bool {
  curve.any(point => point.heat == cooler)
    and curve.any(point => point.heat == hotter)
    and not curve.any(point => cooler < point.heat < hotter)
}
