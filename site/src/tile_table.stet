// A recipe's test tiles, to sort, search, correct and remove.
import calls
import fields
import icons { Icon }
import locale
import extra/data_table { DataTable, column }
import widgets/dialog
import ../../share/reading { Width }
import ../../share/temperature { Heat, Scale }
import ../../src/tiles { ListedTile }
import ./figures
import ./tile_forms { CorrectTileDialog }

// The values that the table sorts and searches by.
data Row {
  id: Text,
  heat: Heat,
  minutes: Int,
  width: Width,
  rate: Int,
  author: Text,
  notes: Text,
  reported_at: Moment,
}

Row is fields.Fields

fn Row.new(listed: ListedTile) -> Row {
  reading = listed.tile.report.reading
  Row {
    id: listed.tile.id,
    heat: reading.heat(),
    minutes: reading.minutes,
    width: reading.width,
    rate: reading.rate(),
    author: listed.author,
    notes: listed.tile.report.notes,
    reported_at: listed.reported_at,
  }
}

const columns = [
  column("heat", "Held at", searchable: false),
  column("minutes", "Time", searchable: false),
  column("width", "Crystal width", searchable: false),
  column("rate", "Growth", searchable: false),
  column("author", "Potter", filter: true),
  column("notes", "Notes", sortable: false, cell_class: "wrap"),
  column("reported_at", "Reported"),
  data_table.actions_column("Actions", width: 96),
]

pub view TileTable(listed: List<ListedTile>, scale: Scale) {
  live table =
    data_table.table(listed.map(Row.new), row => row.id, columns, default_sort: "-reported_at")
  var correcting_id: Text? = none

  <DataTable table={@table} label="Test tiles" empty="No tiles have been reported yet.">
    view cell(row, field) {
      match field {
        "heat" => "{scale.show(row.heat)}"
        "minutes" => "{figures.duration(row.minutes)}"
        "width" => if row.width == 0.0 {
          <span class="badge">"No crystals"</span>
        } else {
          "{row.width} mm"
        }
        "rate" => "{figures.rate(row.rate)}"
        "reported_at" => if locale.local_date(row.reported_at) is some(day) { "{locale.date(day)}" }
        "actions" => if listed.first_where(it => it.tile.id == row.id) is some(found) {
          <span class="tile-buttons">
            <TileButtons listed={found} scale={scale} on.correct={@correcting_id = row.id}/>
          </span>
        }
        else => "{@table.cell_text(row, field)}"
      }
    }
  </DataTable>
  if listed.first_where(it => it.tile.id == @correcting_id) is some(found) {
    <CorrectTileDialog key={found.tile.id} tile={found.tile} on.close={@correcting_id = none}/>
  }
}

view TileButtons(listed: ListedTile, scale: Scale, on.correct) {
  live name = "{listed.author}'s tile at {scale.show(listed.tile.report.reading.heat())}"
  live decision = calls.deciding_on(listed.tile)

  if listed.may_correct {
    <button
      class="small ghost icon"
      aria-label="Correct {@name}"
      data-tip="Correct"
      on.click={on.correct()}
    >
      <Icon name={icons.pencil}/>
    </button>
  }
  if listed.may_remove {
    <button
      class="small ghost icon"
      aria-label="Remove {@name}"
      data-tip="Remove"
      on.click={
        detail = "Everyone's plans for this recipe will be redrawn without it."
        if await dialog.confirm("Remove {@name}?", detail, accept: "Remove", is_destructive: true) {
          await Server.tiles.remove(@decision.seen)
        }
      }
    >
      <Icon name={icons.trash_2}/>
    </button>
  }
}
