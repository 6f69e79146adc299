// The rows in which a potter types a plan's holds, and puts them in order.
import editing { Draft }
import icons { Icon }
import extra/sortable { Sortable }
import ../../share/crystal { Hold, Holds, max_holds }
import ../../share/growth
import ../../share/pools { Curve }
import ../../share/temperature { Scale }
import ./figures
import ./hold_evidence { HoldEvidence }
import ./temperature_input { Entry, TemperatureInput }

// A change from another device merges into the draft, so it may have no holds, or too many.
pub view HoldFields(edit holds: Draft<Holds>, curve: Curve, scale: Scale) {
  live ids = @holds.filter_map(hold => hold.id.value())
  live grown = crystal.predict(curve, before_half_typed(@holds.map(hold => hold.value())))

  // Potters make rings by going back and forth, so a new hold repeats the one before the last.
  fn add_hold() {
    earlier = copy @holds.get(max(@holds.size - 2, 0))
    edit added = @holds.add()
    if earlier?.value() is some(hold) {
      added.set(hold)
    } else {
      earlier_scale = earlier.map(hold => Entry.of(hold.temperature).scale)
      Entry { scale: earlier_scale else scale }.store(edit added.temperature)
    }

    added.id.set(Random.below(1 << 50))
  }

  fn move_hold(move: sortable.Move<Int>) {
    moved = @holds.remove(move.from.index)
    @holds.insert(move.to.index, moved)
  }

  <Sortable
    class="holds"
    items={@ids}
    id={id => id}
    name={id => "hold {(@ids.find(id) else 0) + 1}"}
    label="Holds"
    by_handle_only
    on.move={move_hold(value)}
  >
    view row(id) {
      if @ids.find(id) is some(i) {
        <HoldRow
          hold={edit @holds[i]}
          number={i + 1}
          curve={curve}
          scale={scale}
          so_far={
            if i < @grown.rings.size { figures.width_so_far(@grown.width_so_far(i)) } else { none }
          }
          is_only={@holds.size == 1}
          on.remove={_ = @holds.remove(i)}
        />
      }
    }
  </Sortable>
  <div>
    <button type="button" disabled={@holds.size >= max_holds} on.click={add_hold()}>
      <Icon name={icons.plus}/>"Add a hold"
    </button>
  </div>
}

// Each of `rows` is none while it's half typed.
fn before_half_typed(rows: [Hold?]) -> List<Hold> {
  claim result.size <= rows.size and every i, hold in result { rows[i] == hold }
  claim result.size == rows.size or rows[result.size] is none

  var holds = List<Hold>()
  for row in rows {
    hold = row else break
    holds.push(hold)
  }

  holds
}

view HoldRow(
  edit hold: Draft<Hold>,
  number: Int,
  curve: Curve,
  scale: Scale,
  so_far: Text?,
  is_only: Bool,
  on.remove,
) {
  <div class="hold-row">
    <span class="hold-number">"{number}"</span>
    <div>
      <label>
        <TemperatureInput name="Temperature of hold {number}" value={edit @hold.temperature}/>
      </label>
    </div>
    <div>
      <label class="input">
        <input
          aria-label="Minutes of hold {number}"
          inputmode="numeric"
          value={edit @hold.minutes}
          required
        />
        <span class="unit">"min"</span>
      </label>
    </div>
    <span class="gain">
      if @hold.value() is some(typed) { <Gain hold={typed} curve={curve}/> }
    </span>
    <button
      type="button"
      class="ghost icon small"
      aria-label="Remove hold {number}"
      disabled={is_only}
      on.click={on.remove()}
    >
      <Icon name={icons.x}/>
    </button>
    <p class="hold-outcome">
      if @hold.value() is some(typed)
          and growth.rate_at(curve, typed.temperature.heat()) is not none {
        <HoldEvidence hold={typed} curve={curve} scale={scale}/>
      }
      if so_far is some(width) {
        <span class="running-total">
          <span class="muted">"Width so far "</span>
          <span class="so-far">{width}</span>
        </span>
      }
    </p>
  </div>
}

view Gain(hold: Hold, curve: Curve) {
  alone = crystal.predict(curve, [hold])

  match alone.final_width() {
    some(width) => "+{figures.width(width)}"
    none => <span class="badge warning">"No prediction"</span>
  }
}
