// The table of ropes. Pointing at a row picks its ropes out in the scene.
import extra/data_table
import ../crossing/ledger { Entry }
import ../rules/point { meters }
import ../rules/strands { kilograms_per_strand }
import ../state/pen
import ../state/workshop

const columns = [
  data_table.column("name", "Part", width: 96),
  data_table.column("centimeters", "Length", width: 82, numeric: true),
  data_table.column("load", "Load", width: 72, numeric: true),
  data_table.column("strands", "Strands", width: 84, numeric: true),
]

pub view Loads() {
  live table = data_table.table(workshop.entries, entry => entry.name, columns, is_paged: false)
  live grass = ledger.grass_needed(workshop.design.rigging, workshop.ratings)

  <section class="loads">
    <h2>"What each rope carries"</h2>
    <data_table.Table
      table={@table}
      label="Ropes"
      empty="Ropes are listed here as you draw them."
      cards={false}
      class="ledger"
    >
      view row(index, row) {
        <data_table.TableRow
          table={@table}
          index={index}
          row={row}
          cell={Cell}
          on.pointerenter={pen.pick_out(row.record.ropes)}
          on.pointerleave={pen.pick_out([])}
        />
      }
    </data_table.Table>
    <p class="footnote">
      "A strand holds {kilograms_per_strand} kg. A rope's load is its hardest pull, wherever the party stands."
    </p>
    if @grass is some(length) and length > 0 {
      <p class="footnote grass">
        "It takes " <b>"{length.ceil_div(100).with_commas()} m"</b> " of strand in all."
      </p>
    }
  </section>
}

view Cell(entry: Entry, field: Text) {
  match field {
    "name" => "{entry.name}"
    "centimeters" if entry.ropes.size > 1 => "{entry.ropes.size} cords"
    "centimeters" => "{meters(entry.centimeters).to_fixed(1)} m"
    "load" => if entry.load is some(load) { "{load.with_commas()} kg" } else { "…" }
    else => <b>{entry.strands_text()}</b>
  }
}
