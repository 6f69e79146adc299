// A saved plan's holds, in the order that they're fired, what each adds to the crystal, and how
// wide that leaves it.
import fields
import extra/data_table { column }
import ../../share/crystal { Crystal }
import ../../share/pools { Curve }
import ../../share/temperature { Scale }
import ./figures
import ./hold_figures { Gain, HoldEvidence }

data Row {
  index: Int,
  number: Text,
  held_at: Text,
  time: Text,
  rate: Text,
  gain: Int?,
  so_far: Text,
}

Row is fields.Fields

fn Row.new(index: Int, grown: Crystal, scale: Scale) -> Row {
  shown = hold_figures.of_ring(grown, index)
  Row {
    index,
    number: "{index + 1}",
    held_at: scale.show(shown.hold.temperature.heat()),
    time: figures.duration(shown.hold.minutes),
    rate: shown.rate.map(rate => figures.rate(rate)) else "Untested",
    gain: shown.gain,
    so_far: shown.so_far.text(),
  }
}

const columns = [
  column("number", "Hold", sortable: false),
  column("held_at", "Held at", sortable: false, numeric: true),
  column("time", "Time", sortable: false, numeric: true),
  column("rate", "Growth", sortable: false, numeric: true),
  column("gain", "Width added", sortable: false, numeric: true),
  column("so_far", "Width so far", sortable: false, numeric: true, cell_class: "so-far"),
]

pub view HoldTable(grown: Crystal, curve: Curve, scale: Scale) {
  live rows = List.filled_by(grown.rings.size, i => Row(i, grown, scale))
  live table = data_table.table(@rows, row => row.number, columns)

  <data_table.Table table={@table} label="Holds" class="hold-table">
    view cell(row, field) {
      match field {
        "number" => <span class="hold-number">{row.number}</span>
        "gain" if row.gain is none => <Gain gain={row.gain}/>
        "gain" => <div class="hold-gain">
          <span><Gain gain={row.gain}/></span>
          if grown.rings.get(row.index) is some(ring) {
            <HoldEvidence hold={ring.hold} curve={curve} scale={scale}/>
          }
        </div>
        else => <span>{@table.cell_text(row, field)}</span>
      }
    }
  </data_table.Table>
}
