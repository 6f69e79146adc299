// The dialogs in which a potter reports a test tile or corrects one.
import calls
import drafts
import editing { Draft }
import widgets/dialog
import widgets/toasts
import ../../share/temperature { Scale }
import ../../src/recipes { Recipe }
import ../../src/tiles { Report, Tile }
import ./figures
import ./layout { Field, FormButtons }
import ./temperature_input { Entry, TemperatureInput }

pub view NewTileDialog(recipe: Recipe, scale: Scale, on.close) {
  var draft =
    Draft<Report>.blank().preset((edit new) => Entry { scale }.store(edit new.reading.temperature))
  live ingredients = calls.deciding_on(Text(recipe.details.ingredients))

  <dialog.Dialog aria-label="New test tile" on.close={on.close()}>
    <form
      edits={edit @draft}
      key={recipe.id}
      on.submit={
        _ = await Server.tiles.add(recipe.id, @ingredients.seen, form)
        toasts.show("Your tile has been added.", kind: :success)
        on.close()
      }
    >
      <hgroup>
        <h2>"A test tile of {recipe.details.name}"</h2>
        <p>"Only report a firing that had a single growing hold."</p>
      </hgroup>
      <drafts.Autosave name="new tile"/>
      <small class="muted">"Ingredients: {recipe.details.ingredients.lines().join(", ")}"</small>
      <TileFields report={edit @draft}/>
      <FormButtons submit="Save tile" on.cancel={on.close()}/>
    </form>
  </dialog.Dialog>
}

pub view CorrectTileDialog(tile: Tile, on.close) {
  var draft = Draft.of(tile.report)

  <dialog.Dialog aria-label="Correct your tile" on.close={on.close()}>
    <form
      edits={edit @draft}
      key={tile.id}
      on.submit={
        await Server.tiles.correct(tile.id, form)
        on.close()
      }
    >
      <h2>"Correct your tile"</h2>
      <drafts.Autosave name="tile {tile.id}"/>
      <TileFields report={edit @draft}/>
      <FormButtons submit="Save tile" on.cancel={on.close()}/>
    </form>
  </dialog.Dialog>
}

view TileFields(edit report: Draft<Report>) {
  <div class="field-pair">
    <div>
      <label>
        "Held at" <TemperatureInput name="Held at" value={edit @report.reading.temperature}/>
      </label>
    </div>
    <Field label="Minutes" inputmode="numeric" value={edit @report.reading.minutes} required/>
  </div>
  <div>
    <label>
      "Crystal width, in mm"
      <span class="input">
        <input
          aria-label="Crystal width, in mm"
          inputmode="decimal"
          value={edit @report.reading.width}
          required
        />
        <button type="button" class="small link" on.click={@report.reading.width.set(0.0)}>
          "No crystals grew"
        </button>
      </span>
    </label>
    <small class="muted" role="status">
      match @report.reading.value() {
        some(reading) if reading.has_crystals() => "That's {figures.rate(reading.rate())}."
        some(_) => "A tile with no crystals counts as zero growth."
        none => "Measure right across a typical crystal."
      }
    </small>
  </div>
  <label>
    "Notes"
    <textarea
      rows="2"
      placeholder="Kiln, thickness, the crystals' shape…"
      value={edit @report.notes}
    ></textarea>
  </label>
}
