// Every row of an import as it was read, so that a team can find one that isn't as they meant it.
import fields
import extra/data_table
import ../../share/part { PartDetails }
import ../../share/units { grams }
import ./pager { Pager }

// The table sorts by these fields. Two rows may be alike in all but their position.
data Row { position: Int, name: Text, subsystem: Text, stage: Text, quantity: Int, each: Int }

Row is fields.Fields

fn Row.new(position: Int, details: PartDetails) -> Row {
  PartDetails { name, subsystem, quantity, grams_each, stage } = details
  Row { position, name, subsystem: subsystem.label, stage: stage.label, quantity, each: grams_each }
}

pub view ImportTable(found: List<PartDetails>, label: Str = "Rows as they were read") {
  live rows = List.filled_by(found.size, i => Row(i, found[i]))
  live columns = [
    data_table.column("name", "Part", cell_class: "wrap"),
    data_table.column("subsystem", "Subsystem"),
    data_table.column("stage", "Stage"),
    data_table.column("quantity", "Qty"),
    data_table.column("each", "Each"),
  ]
  live table = data_table.table(@rows, row => "{row.position}", @columns)

  <data_table.Table table={@table} label={label} class="imported">
    view cell(row, field) {
      match field {
        "each" => "{grams(row.each)}"
        else => "{@table.cell_text(row, field)}"
      }
    }
  </data_table.Table>
  <Pager table={@table}/>
}
