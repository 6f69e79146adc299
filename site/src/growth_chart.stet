// Growth per hour against temperature. Everything is placed by percentages, so the chart fits any
// width while its dots and labels keep their size.
import ../../share/crystal { Ring }
import ../../share/growth { Curve, Point, Reading }
import ../../share/temperature { Heat, Scale }
import ./axis { Axis, short }
import ./figures

data Plot { scale: Scale, coolest: Heat, hottest: Heat, across: Axis, up: Axis }

// Returns none if nothing has been tested.
fn plot_of(curve: [Point], readings: [Reading], scale: Scale) -> Plot? {
  (coolest, hottest) = try growth.tested_range(curve)
  (low, high) = (scale.degrees(coolest), scale.degrees(hottest))
  margin = max((high - low) / 8.0, 10.0)
  top_rate = try (curve.map(point => point.rate) + readings.map(it => it.rate())).max()
  Plot {
    scale,
    coolest,
    hottest,
    across: Axis { low: low - margin, high: high + margin },
    up: Axis { low: 0.0, high: max(in_millimeters(top_rate) * 1.25, 1.0) },
  }
}

fn in_millimeters(rate: Int) -> F64 { F64(rate) / 1000.0 }

fn Plot.x(self, heat: Heat) -> F64 { @across.percent(@scale.degrees(heat)) }
fn Plot.y(self, rate: Int) -> F64 { 100.0 - @up.percent(in_millimeters(rate)) }

// Each of `readings` is drawn as a dot, and each of `rings` as a number on the line.
pub view GrowthChart(
  curve: Curve,
  scale: Scale,
  readings: List<Reading> = [],
  rings: List<Ring> = [],
) {
  if plot_of(curve, readings, scale) is some(plot) {
    <figure class="chart">
      <p class="unit">"Growth, mm per hour"</p>
      <div class="plot">
        <svg role="group" aria-label="Growth per hour against temperature">
          <Axes plot={plot}/>
          <Line plot={plot} curve={curve}/>
          for i, reading in readings key i { <TileDot plot={plot} reading={reading}/> }
          for point in curve key point.heat { <AverageDot plot={plot} point={point}/> }
          <HoldMarks plot={plot} rings={rings}/>
        </svg>
      </div>
      <p class="unit across">"Hold temperature, {scale.symbol}"</p>
      <Legend has_tiles={not readings.is_empty()}/>
    </figure>
  } else {
    <p class="empty">"The chart begins with this recipe's first test tile."</p>
  }
}

// Just the shape of the curve, for a recipe's card.
pub view Sparkline(curve: Curve) {
  <svg class="sparkline" aria-hidden="true">
    if plot_of(curve, [], :celsius) is some(plot) {
      <Line plot={plot} curve={curve}/>
      for point in curve key point.heat {
        <circle
          class="average"
          cx="{short(plot.x(point.heat))}%"
          cy="{short(plot.y(point.rate))}%"
          r="3"
        />
      }
    }
  </svg>
}

view Axes(plot: Plot) {
  (left, right) = (plot.x(plot.coolest), plot.x(plot.hottest))

  <rect class="untested" width="{short(left)}%" height="100%"/>
  <rect class="untested" x="{short(right)}%" width="{short(100.0 - right)}%" height="100%"/>
  for i, tick in plot.up.ticks() key i {
    y = short(100.0 - plot.up.percent(tick))
    <line class="grid" x2="100%" y1="{y}%" y2="{y}%"/>
    <text class="tick up" x="-8" y="{y}%">{short(tick)}</text>
  }
  for i, tick in plot.across.ticks() key i {
    x = short(plot.across.percent(tick))
    <line class="grid" x1="{x}%" x2="{x}%" y2="100%"/>
    <text class="tick across" x="{x}%" y="100%" dy="22">{short(tick)}</text>
  }
}

view Line(plot: Plot, curve: Curve) {
  line = curve.map(point => "{short(plot.x(point.heat))},{short(plot.y(point.rate))}").join(" ")

  <svg viewBox="0 0 100 100" preserveAspectRatio="none">
    <polygon points="{short(plot.x(plot.coolest))},100 {line} {short(plot.x(plot.hottest))},100"/>
    <polyline points={line}/>
  </svg>
}

view TileDot(plot: Plot, reading: Reading) {
  outcome = if reading.has_crystals() { "{reading.width} mm" } else { "No crystals" }

  <circle
    class="tile"
    class.bare={not reading.has_crystals()}
    cx="{short(plot.x(reading.heat()))}%"
    cy="{short(plot.y(reading.rate()))}%"
    r="6"
    data-tip="{outcome} in {figures.duration(reading.minutes)} at {plot.scale.show(reading.heat())}"
  />
}

// An average is written nowhere else, so its dot takes the keyboard's focus.
view AverageDot(plot: Plot, point: Point) {
  summary = "On average, {figures.rate(point.rate)} at {plot.scale.show(point.heat)}"

  <circle
    class="average"
    role="img"
    tabindex="0"
    aria-label={summary}
    cx="{short(plot.x(point.heat))}%"
    cy="{short(plot.y(point.rate))}%"
    r="3.5"
    data-tip={summary}
  />
}

// Holds at the same temperature share a mark. One with no prediction has no place on the line.
view HoldMarks(plot: Plot, rings: List<Ring>) {
  by_heat = List.filled_by(rings.size, i => i).group_by(i => rings[i].hold.temperature.heat())

  for heat, indexes in by_heat key heat {
    rate = rings[indexes[0]].rate else continue
    (x, y) = (short(plot.x(heat)), short(plot.y(rate)))
    <circle class="hold" cx="{x}%" cy="{y}%" r="6"/>
    <text class="hold" x="{x}%" y="{y}%" dy="-12">{indexes.map(i => "{i + 1}").join(", ")}</text>
  }
}

view Legend(has_tiles: Bool) {
  <figcaption>
    <span class="key average">"Average"</span>
    if has_tiles {
      <span class="key tile">"One tile"</span>
      <span class="key bare">"No crystals, counted as zero"</span>
    }
    <span class="key untested">"Untested"</span>
  </figcaption>
}
