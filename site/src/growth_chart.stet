// Growth per hour against temperature. Everything is placed by percentages, so the chart fits any
// width while its dots and labels keep their size.
import ../../share/crystal { Ring }
import ../../share/growth
import ../../share/pools { Curve, Point }
import ../../share/reading { Rate, Reading }
import ../../share/temperature { Heat, Scale }
import ./axis { Axis, short }
import ./figures
import ./hold_labels { Mark }

data Plot { scale: Scale, coolest: Heat, hottest: Heat, across: Axis, up: Axis }

// It leaves room for `other_rates` as well as the line. Returns none if nothing has been tested.
fn plot_of(curve: Curve, other_rates: [Rate], scale: Scale) -> Plot? {
  (coolest, hottest) = try growth.tested_range(curve)
  (low, high) = (scale.degrees(coolest), scale.degrees(hottest))
  margin = max((high - low) / 8.0, 10.0)
  top_rate = try (curve.map(point => point.rate) + other_rates).max()
  Plot {
    scale,
    coolest,
    hottest,
    across: Axis { low: low - margin, high: high + margin },
    up: Axis { low: 0.0, high: max(in_millimeters(top_rate) * 1.25, 1.0) },
  }
}

fn in_millimeters(rate: Int) -> F64 { F64(rate) / 1000.0 }

fn Plot.x(self, heat: Heat) -> F64 { @across.percent(@scale.degrees(heat)) }
fn Plot.y(self, rate: Int) -> F64 { 100.0 - @up.percent(in_millimeters(rate)) }

// Each of `readings` is drawn as a dot, and each of `rings` as a number on the line.
pub view GrowthChart(
  curve: Curve,
  scale: Scale,
  readings: List<Reading> = [],
  rings: List<Ring> = [],
) {
  other_rates = readings.map(it => it.rate()) + curve.filter_map(point => point.range?.1)

  if plot_of(curve, other_rates, scale) is some(plot) {
    <figure class="chart">
      <p class="unit">"Growth, mm per hour"</p>
      <div class="plot">
        <svg role="group" aria-label="Growth per hour against temperature">
          <Axes plot={plot}/>
          <Ranges plot={plot} curve={curve}/>
          <Line plot={plot} curve={curve}/>
          for i, reading in readings key i { <TileDot plot={plot} reading={reading}/> }
          for point in curve key point.heat { <AverageDot plot={plot} point={point}/> }
          <HoldMarks plot={plot} rings={rings}/>
        </svg>
      </div>
      <p class="unit across">"Hold temperature, {scale.symbol}"</p>
      <Legend has_tiles={not readings.is_empty()}/>
    </figure>
  } else {
    <p class="empty">"The chart begins with this recipe's first test tile."</p>
  }
}

// Just the shape of the curve, for a recipe's card.
pub view Sparkline(curve: Curve) {
  <svg class="sparkline" aria-hidden="true">
    if plot_of(curve, [], :celsius) is some(plot) {
      <Line plot={plot} curve={curve} is_filled/>
      for point in curve key point.heat {
        <circle
          class="average"
          cx="{short(plot.x(point.heat))}%"
          cy="{short(plot.y(point.rate))}%"
          r="3"
        />
      }
    }
  </svg>
}

view Axes(plot: Plot) {
  (left, right) = (plot.x(plot.coolest), plot.x(plot.hottest))

  <rect class="untested" width="{short(left)}%" height="100%"/>
  <rect class="untested" x="{short(right)}%" width="{short(100.0 - right)}%" height="100%"/>
  for i, tick in plot.up.ticks() key i {
    y = short(100.0 - plot.up.percent(tick))
    <line class="grid" x2="100%" y1="{y}%" y2="{y}%"/>
    <text class="tick up" x="-8" y="{y}%">{short(tick)}</text>
  }
  for i, tick in plot.across.ticks() key i {
    x = short(plot.across.percent(tick))
    <line class="grid" x1="{x}%" x2="{x}%" y2="100%"/>
    <text class="tick across" x="{x}%" y="100%" dy="22">{short(tick)}</text>
  }
}

fn Plot.corner(self, heat: Heat, rate: Rate) -> Text { "{short(@x(heat))},{short(@y(rate))}" }

// Neighboring points that have ranges share a band, and a lone one gets a bar.
view Ranges(plot: Plot, curve: Curve) {
  for i, run in curve.chunks_by(point => point.range is none) key i {
    (low, high) = run[0].range else continue
    if run.size == 1 {
      <rect
        class="bar"
        x="{short(plot.x(run[0].heat))}%"
        y="{short(plot.y(high))}%"
        width="16"
        height="{short(max(plot.y(low) - plot.y(high), 0.1))}%"
        transform="translate(-8 0)"
      />
    } else {
      top = run.filter_map(point => plot.corner(point.heat, try point.range?.1))
      bottom = run.filter_map(point => plot.corner(point.heat, try point.range?.0))
      <svg viewBox="0 0 100 100" preserveAspectRatio="none">
        <polygon class="band" points={(top + bottom.reversed()).join(" ")}/>
      </svg>
    }
  }
}

// Only a sparkline is filled, since on the chart that would look like a range.
view Line(plot: Plot, curve: Curve, is_filled: Bool = false) {
  line = curve.map(point => plot.corner(point.heat, point.rate)).join(" ")

  <svg viewBox="0 0 100 100" preserveAspectRatio="none">
    if is_filled {
      <polygon points="{plot.corner(plot.coolest, 0)} {line} {plot.corner(plot.hottest, 0)}"/>
    }
    <polyline points={line}/>
  </svg>
}

view TileDot(plot: Plot, reading: Reading) {
  outcome = if reading.has_crystals() { "{reading.width} mm" } else { "No crystals" }

  <circle
    class="tile"
    class.bare={not reading.has_crystals()}
    cx="{short(plot.x(reading.heat()))}%"
    cy="{short(plot.y(reading.rate()))}%"
    r="6"
    data-tip="{outcome} in {figures.duration(reading.minutes)} at {plot.scale.show(reading.heat())}"
  />
}

// An average is written nowhere else, so its dot takes the keyboard's focus.
view AverageDot(plot: Plot, point: Point) {
  range: Text = match point.range {
    some((low, high)) => "Middle range {figures.width_range(low, high)}/h"
    none => "Too few tiles for a range"
  }

  pool = point.pool_size.with_noun("tile", "tiles")
  summary =
    "On average, {figures.rate(point.rate)} at {plot.scale.show(point.heat)}, from {pool}. {range}."

  <circle
    class="average"
    role="img"
    tabindex="0"
    aria-label={summary}
    cx="{short(plot.x(point.heat))}%"
    cy="{short(plot.y(point.rate))}%"
    r="3.5"
    data-tip={summary}
  />
}

// Holds at the same temperature share a dot. One with no prediction has no place on the line.
view HoldMarks(plot: Plot, rings: List<Ring>) {
  marks = List.filled_by(rings.size, i => i).filter_map(i => Mark {
    number: i + 1,
    x: plot.x(rings[i].hold.temperature.heat()),
    y: plot.y(try rings[i].rate),
  })

  for heat, alike in rings.group_by(ring => ring.hold.temperature.heat()) key heat {
    rate = alike[0].rate else continue
    <circle class="hold" cx="{short(plot.x(heat))}%" cy="{short(plot.y(rate))}%" r="6"/>
  }
  for i, line in hold_labels.lines_for(marks) key i {
    <text
      class="hold"
      x="{short(line.x)}%"
      y="{short(line.y)}%"
      dx={short(line.dx)}
      dy={short(line.dy)}
    >
      {line.text}
    </text>
  }
}

view Legend(has_tiles: Bool) {
  <figcaption>
    <span class="key average">"Average"</span>
    <span class="key range">"Middle range"</span>
    if has_tiles {
      <span class="key tile">"One tile"</span>
      <span class="key bare">"No crystals, counted as zero"</span>
    }
    <span class="key untested">"Untested"</span>
    <p>
      "A range is how the middle half of nearby tiles came out, and many firings will fall outside it."
    </p>
  </figcaption>
}
