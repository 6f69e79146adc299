// A saved plan's holds, in the order that they're fired, what each adds to the crystal, and how
// wide that leaves it.
import fields
import extra/data_table { column }
import ../../share/crystal { Crystal }
import ../../share/pools { Curve }
import ../../share/temperature { Scale }
import ./figures
import ./hold_evidence { HoldEvidence }

data Row {
  index: Int,
  number: Text,
  held_at: Text,
  time: Text,
  rate: Text,
  gain: Text?,
  so_far: Text,
}

Row is fields.Fields

fn Row.new(index: Int, grown: Crystal, scale: Scale) -> Row {
  ring = grown.rings[index]
  Row {
    index,
    number: "{index + 1}",
    held_at: scale.show(ring.hold.temperature.heat()),
    time: figures.duration(ring.hold.minutes),
    rate: if ring.rate is some(rate) { figures.rate(rate) } else { "Untested" },
    gain: if ring.rate is none { none } else { "+{figures.width(ring.outer - ring.inner)}" },
    so_far: figures.width_so_far(grown.width_so_far(index)),
  }
}

const columns = [
  column("number", "Hold", sortable: false),
  column("held_at", "Held at", sortable: false, numeric: true),
  column("time", "Time", sortable: false, numeric: true),
  column("rate", "Growth", sortable: false, numeric: true),
  column("gain", "Width added", sortable: false, numeric: true),
  column("so_far", "Width so far", sortable: false, numeric: true, cell_class: "so-far"),
]

pub view HoldTable(grown: Crystal, curve: Curve, scale: Scale) {
  live rows = List.filled_by(grown.rings.size, i => Row(i, grown, scale))
  live table = data_table.table(@rows, row => row.number, columns)

  <data_table.Table table={@table} label="Holds" class="hold-table">
    view cell(row, field) {
      match field {
        "number" => <span class="hold-number">{row.number}</span>
        "gain" if row.gain is none => <span class="badge warning">"No prediction"</span>
        "gain" => <div class="hold-gain">
          <span>{@table.cell_text(row, field)}</span>
          if grown.rings.get(row.index) is some(ring) {
            <HoldEvidence hold={ring.hold} curve={curve} scale={scale}/>
          }
        </div>
        else => <span>{@table.cell_text(row, field)}</span>
      }
    }
  </data_table.Table>
}
