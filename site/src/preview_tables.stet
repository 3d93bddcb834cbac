// The tables in an import's preview, where a team can find a row that isn't as they meant it.
import fields
import extra/data_table
import ../../share/part { PartDetails }
import ../../share/revision { Change, RevisedRow }
import ../../share/units { grams }
import ./pager { Pager }

// Parts that are to be added, or to be removed.
pub view PartsTable(parts: List<PartDetails>, label: Str) {
  live rows = List.filled_by(parts.size, i => Row { position: i, now: Values(parts[i]) })

  <PreviewTable rows={@rows} label={label}/>
}

// A revision's rows, each with what it would change.
pub view RevisionTable(revised: List<RevisedRow>) {
  live rows = revised.map(it => Row {
    position: it.position,
    now: Values(it.details),
    change: it.change(),
    was: it.was.map(part => Values(part.details)),
  })

  <PreviewTable
    rows={@rows}
    label="Rows of the sheet"
    empty="No row is new or changed."
    is_revision={true}
  />
}

// Two rows may be alike in all but their position. Only a revision's have the last two fields.
data Row { position: Int, now: Values, change: Change? = none, was: Values? = none }

Row is fields.Fields { writes_null = true }

// The table sorts by these, so a subsystem and a stage are their labels.
data Values { name: Text, subsystem: Text, stage: Text, quantity: Int, each: Int }

fn Values.new(details: PartDetails) -> Values {
  PartDetails { name, subsystem, quantity, grams_each, stage } = details
  Values { name, subsystem: subsystem.label, stage: stage.label, quantity, each: grams_each }
}

fn columns(is_revision: Bool) -> List<data_table.Column> {
  var shown: List<data_table.Column> = [
    data_table.column("now.name", "Part", cell_class: "wrap"),
    data_table.column("now.subsystem", "Subsystem"),
    data_table.column("now.stage", "Stage"),
    data_table.column("now.quantity", "Qty"),
    data_table.column("now.each", "Each"),
  ]

  if is_revision { shown.insert(1, data_table.column("change", "Change")) }
  shown
}

view PreviewTable(rows: List<Row>, label: Str, empty: Str = "", is_revision: Bool = false) {
  live shown_columns = columns(is_revision)
  live table = data_table.table(rows, row => "{row.position}", @shown_columns)

  fn cell_text(row: Row, field: Str) -> Text {
    match field {
      "now.each" => grams(row.now.each)
      "now.quantity" if is_revision => row.now.quantity.with_commas()
      else => @table.cell_text(row, field)
    }
  }

  <data_table.Table table={@table} label={label} class="imported" empty={empty}>
    view cell(row, field) {
      if field == "change" and row.change is some(change) {
        <span class="badge {tone(change)}">{change.label}</span>
      } else {
        <Value
          now={cell_text(row, field)}
          was={row.was.map(was => cell_text(Row { ..row, now: was }, field))}
        />
      }
    }
  </data_table.Table>
  <Pager table={@table}/>
}

view Value(now: Text, was: Text?) {
  if was is some(earlier) and earlier != now {
    <span><b>{now}</b>" "<small class="muted">"was {earlier}"</small></span>
  } else {
    "{now}"
  }
}

table tone(change: Change) -> Literal {
  :new       => "success"
  :changed   => "primary"
  :unchanged => "neutral"
}
