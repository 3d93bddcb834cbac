// What revising a list would do, for its team to check before they save it.
import fields
import extra/data_table
import ../../share/budget { Budget }
import ../../share/mass { Growth }
import ../../share/part { Part, PartDetails }
import ../../share/revision { Change, Line, Revision }
import ../../share/units { grams }
import ./import_table { ImportTable }
import ./mass_bar { VerdictBadge }
import ./pager { Pager }

pub view RevisionPreview(planned: Revision, growth: Growth, before: Budget) {
  var only_changes = false
  live after = Budget(planned.parts(), growth, before.booked)
  live shown = planned.lines
    .filter(line => not @only_changes or line.change() is not :unchanged)
    .sorted_by(line => line.row)

  <div class="preview stack">
    <p class="counts">{counts(planned)}</p>
    <p class="totals">
      "Likely total: from {grams(before.likely)} to "<b>{grams(@after.likely)}</b>
    </p>
    <p class="outlook"><VerdictBadge verdict={@after.verdict()}/>" {outlook(@after)}"</p>
  </div>
  <WeighedWarning
    parts={planned.removed.filter(it => it.details.stage is :weighed)}
    fate="be removed"
  />
  <WeighedWarning parts={planned.unweighed()} fate="stop being weighed"/>
  <label><input type="checkbox" checked={edit @only_changes}/>"Show only the changes"</label>
  <div class="stack revised"><LineTable lines={@shown}/></div>
  if not planned.removed.is_empty() {
    <div class="stack removed">
      <h3>"Parts to be removed"</h3>
      <ImportTable found={planned.removed.map(it => it.details)} label="Parts to be removed"/>
    </div>
  }
}

fn counts(planned: Revision) -> Text {
  kinds = Change.all.map(kind => "{planned.lines.count(line => line.change() == kind)} {kind.name}")
  "{kinds.join(", ")}, {planned.removed.size} removed"
}

fn outlook(totals: Budget) -> Text {
  (spare, booked) = (totals.spare(), grams(totals.booked))
  if totals.booked == 0 { return "No mass is booked." }
  if spare < 0 {
    return "Likely to be {grams(-spare)} over the {booked} booked."
  }

  "Likely to have {grams(spare)} spare of the {booked} booked."
}

view WeighedWarning(parts: List<Part>, fate: Str) {
  if not parts.is_empty() {
    <p class="alert warning names">
      "{parts.size.with_noun("weighed part", "weighed parts")} would {fate}: {parts.map(it => it.details.name).join(", ")}."
    </p>
  }
}

// The table sorts by these fields, which have the new values.
data Row {
  position: Int,
  change: Change,
  name: Text,
  subsystem: Text,
  stage: Text,
  quantity: Int,
  each: Int,
}

Row is fields.Fields

fn Row.new(line: Line) -> Row {
  PartDetails { name, subsystem, quantity, grams_each, stage } = line.details
  Row {
    position: line.row,
    change: line.change(),
    name,
    subsystem: subsystem.label,
    stage: stage.label,
    quantity,
    each: grams_each,
  }
}

view LineTable(lines: List<Line>) {
  live rows = lines.map(line => Row(line))
  live columns = [
    data_table.column("name", "Part", cell_class: "wrap"),
    data_table.column("change", "Change"),
    data_table.column("subsystem", "Subsystem"),
    data_table.column("stage", "Stage"),
    data_table.column("quantity", "Qty"),
    data_table.column("each", "Each"),
  ]
  live table = data_table.table(@rows, row => "{row.position}", @columns)

  <data_table.Table
    table={@table}
    label="Rows of the sheet"
    class="imported"
    empty="No row is new or changed."
  >
    view cell(row, field) {
      if field == "change" {
        <span class="badge {tone(row.change)}">{row.change.label}</span>
      } else if lines.first_where(it => it.row == row.position) is some(line) {
        <Value
          now={text_of(line.details, field)}
          was={text_of(line.was?.details else line.details, field)}
        />
      }
    }
  </data_table.Table>
  <Pager table={@table}/>
}

view Value(now: Text, was: Text) {
  if now == was {
    "{now}"
  } else {
    <span><b>{now}</b>" "<small class="muted">"was {was}"</small></span>
  }
}

fn text_of(details: PartDetails, field: Str) -> Text {
  match field {
    "name" => details.name
    "subsystem" => details.subsystem.label
    "stage" => details.stage.label
    "quantity" => details.quantity.with_commas()
    else => grams(details.grams_each)
  }
}

table tone(change: Change) -> Literal {
  :new       => "success"
  :changed   => "primary"
  :unchanged => "neutral"
}
