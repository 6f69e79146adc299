// The rows in which a potter types a plan's holds, and puts them in order.
import editing { Draft }
import icons { Icon }
import extra/sortable { Sortable }
import ../../share/crystal { Hold, Holds, max_holds }
import ../../share/pools { Curve }
import ../../share/temperature { Scale }
import ./hold_figures { Gain, HoldEvidence, HoldFigures }
import ./temperature_input { Entry, TemperatureInput }

// A change from another device merges into the draft, so it may have no holds, or too many.
pub view HoldFields(edit holds: Draft<Holds>, curve: Curve, scale: Scale) {
  live ids = @holds.filter_map(hold => hold.id.value())
  live all_figures = hold_figures.of_rows(curve, @holds.map(hold => hold.value()))

  // Potters make rings by going back and forth, so a new hold repeats the one before the last.
  fn add_hold() {
    earlier = copy @holds.get(max(@holds.size - 2, 0))
    edit added = @holds.add()
    if earlier?.value() is some(hold) {
      added.set(hold)
    } else {
      earlier_scale = earlier.map(hold => Entry.of(hold.temperature).scale)
      Entry { scale: earlier_scale else scale }.store(edit added.temperature)
    }

    added.id.set(Random.below(1 << 50))
  }

  fn move_hold(move: sortable.Move<Int>) {
    moved = @holds.remove(move.from.index)
    @holds.insert(move.to.index, moved)
  }

  <Sortable
    class="holds"
    items={@ids}
    id={id => id}
    name={id => "hold {(@ids.find(id) else 0) + 1}"}
    label="Holds"
    by_handle_only
    on.move={move_hold(value)}
  >
    view row(id) {
      if @ids.find(id) is some(i) {
        <HoldRow
          hold={edit @holds[i]}
          number={i + 1}
          curve={curve}
          scale={scale}
          figures={@all_figures[i]}
          is_only={@holds.size == 1}
          on.remove={_ = @holds.remove(i)}
        />
      }
    }
  </Sortable>
  <div>
    <button type="button" disabled={@holds.size >= max_holds} on.click={add_hold()}>
      <Icon name={icons.plus}/>"Add a hold"
    </button>
  </div>
}

// `figures` is none while the hold is half typed.
view HoldRow(
  edit hold: Draft<Hold>,
  number: Int,
  curve: Curve,
  scale: Scale,
  figures: HoldFigures?,
  is_only: Bool,
  on.remove,
) {
  <div class="hold-row">
    <span class="hold-number">"{number}"</span>
    <div>
      <label>
        <TemperatureInput name="Temperature of hold {number}" value={edit @hold.temperature}/>
      </label>
    </div>
    <div>
      <label class="input">
        <input
          aria-label="Minutes of hold {number}"
          inputmode="numeric"
          value={edit @hold.minutes}
          required
        />
        <span class="unit">"min"</span>
      </label>
    </div>
    <span class="gain">
      if figures is some(shown) { <Gain gain={shown.gain}/> }
    </span>
    <button
      type="button"
      class="ghost icon small"
      aria-label="Remove hold {number}"
      disabled={is_only}
      on.click={on.remove()}
    >
      <Icon name={icons.x}/>
    </button>
    <p class="hold-outcome">
      if figures is some(shown) and shown.gain is not none {
        <HoldEvidence hold={shown.hold} curve={curve} scale={scale}/>
      }
      if figures is some(shown) and shown.so_far is not :not_shown {
        <span class="running-total">
          <span class="muted">"Width so far "</span>
          <span class="so-far">{shown.so_far.text()}</span>
        </span>
      }
    </p>
  </div>
}
