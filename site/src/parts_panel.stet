// A satellite's parts list. Its team can change it, and a broker can only read it.
import browser
import calls
import fields
import icons { Icon }
import extra/data_table
import widgets/dialog
import ../../share/budget { Budget }
import ../../share/mass { Growth, Stage }
import ../../share/part { Part, Parts, Subsystem }
import ../../share/parts_sheet
import ../../share/units { grams, percent }
import ../../src/parts
import ./import_dialog { ImportDialog }
import ./pager { Pager }
import ./part_dialogs { AddPartDialog, EditPartDialog, WeighDialog }

// The table sorts and filters by these fields.
data Row {
  number: Int,
  name: Text,
  subsystem: Subsystem,
  stage: Stage,
  quantity: Int,
  each: Int,
  allowance: Int,
  likely: Int,
}

Row is fields.Fields

fn Row.new(line: Part, growth: Growth) -> Row {
  Row {
    number: line.number,
    name: line.details.name,
    subsystem: line.details.subsystem,
    stage: line.details.stage,
    quantity: line.details.quantity,
    each: line.details.grams_each,
    allowance: line.allowance(growth),
    likely: line.likely(growth),
  }
}

fn columns(may_change: Bool) -> List<data_table.Column> {
  subsystems = Subsystem.all.map(it => data_table.FilterOption { value: it.name, label: it.label })
  stages = Stage.all.map(it => data_table.FilterOption { value: it.name, label: it.label })
  var shown: List<data_table.Column> = [
    data_table.column("name", "Part", cell_class: "wrap"),
    data_table.column("subsystem", "Subsystem", options: subsystems),
    data_table.column("stage", "Stage", options: stages),
    data_table.column("quantity", "Qty"),
    data_table.column("each", "Each"),
    data_table.column("allowance", "Allowance"),
    data_table.column("likely", "Likely"),
  ]

  if may_change { shown.push(data_table.actions_column("Actions", width: 124)) }
  shown
}

// The dialog that's open, with the number of its part.
type Task = adding | importing | editing(Int) | weighing(Int)

pub view PartsPanel(id: Text, lines: Parts, growth: Growth, totals: Budget, may_change: Bool) {
  var task: Task? = none
  live rows = lines.map(line => Row(line, growth))
  live shown_columns = columns(may_change)
  live table =
    data_table.table(@rows, row => "{row.number}", @shown_columns, default_sort: "-likely")

  <div class="row parts-tools">
    if not lines.is_empty() {
      <data_table.Search table={@table} label="Search parts"/>
      <data_table.Filter table={@table} field="stage"/>
      <data_table.Filter table={@table} field="subsystem"/>
    }
    <div class="row end">
      if not lines.is_empty() {
        <button
          class="ghost"
          on.click={Files.download(File([parts_sheet.write(lines, growth)], "parts.csv"))}
        >
          <Icon name={icons.download}/>"Download"
        </button>
      }
      if may_change {
        <button class="ghost" on.click={@task = :importing}>
          <Icon name={icons.upload}/>"Import"
        </button>
        <button class="primary" on.click={@task = :adding}>
          <Icon name={icons.plus}/>"Add a part"
        </button>
      }
    </div>
  </div>
  <data_table.Table table={@table} label="Parts" class="parts" empty="No parts are listed yet.">
    view cell(row, field) {
      match field {
        "stage" => <i class="swatch fill-{row.stage.name}"></i>"{row.stage.label} +{percent(growth.rate(row.stage))}"
        "each" => "{grams(row.each)}"
        "allowance" => "{grams(row.allowance)}"
        "likely" => <b>{grams(row.likely)}</b>
        "actions" => if find(lines, row.number) is some(line) {
          <RowButtons id={id} line={line} on.open={@task = value}/>
        }
        else => "{@table.cell_text(row, field)}"
      }
    }
  </data_table.Table>
  if not lines.is_empty() {
    <Subtotal rows={@table.matching_rows()} out_of={lines.size}/>
  }
  <Pager table={@table}/>
  if @task is some(open) {
    <TaskDialog
      id={id}
      open={open}
      lines={lines}
      growth={growth}
      totals={totals}
      on.close={@task = none}
    />
  }
}

// With a filter, this gives the mass of one subsystem or one stage.
view Subtotal(rows: List<Row>, out_of: Int) {
  all = out_of.with_noun("part", "parts")
  count = if rows.size == out_of { all } else { "{rows.size} of {all}" }
  (allowance, likely) = (rows.sum(row => row.allowance), rows.sum(row => row.likely))

  <p class="subtotal muted">
    "{count}: {grams(likely - allowance)} + {grams(allowance)} allowance = "<b>{grams(likely)}</b>
  </p>
}

view RowButtons(id: Text, line: Part, on.open: Task) {
  live decision = calls.deciding_on(line)
  live name = line.details.name

  <div class="row-buttons">
    if line.details.stage is not :weighed {
      <button
        class="ghost icon small"
        aria-label="Weigh {@name}"
        data-tip="Record its weight"
        on.click={on.open(:weighing(line.number))}
      >
        <Icon name={icons.scale}/>
      </button>
    }
    <button
      class="ghost icon small"
      aria-label="Edit {@name}"
      data-tip="Edit"
      on.click={on.open(:editing(line.number))}
    >
      <Icon name={icons.pencil}/>
    </button>
    <button
      class="ghost icon small"
      aria-label="Remove {@name}"
      data-tip="Remove"
      on.click={
        if await dialog.confirm("Remove {@name}?", accept: "Remove", is_destructive: true) {
          await Server.parts.remove(id, @decision.seen)
        }
      }
    >
      <Icon name={icons.trash_2}/>
    </button>
  </div>
}

// A row may leave the table while its dialog is open, so the dialogs are drawn outside it.
view TaskDialog(id: Text, open: Task, lines: Parts, growth: Growth, totals: Budget, on.close) {
  match open {
    :adding => <AddPartDialog id={id} growth={growth} on.close={on.close()}/>
    :importing => <ImportDialog
      id={id}
      existing={lines}
      growth={growth}
      totals={totals}
      on.close={on.close()}
    />
    :editing(number) => if find(lines, number) is some(line) {
      <EditPartDialog key={number} id={id} line={line} growth={growth} on.close={on.close()}/>
    }
    :weighing(number) => if find(lines, number) is some(line) {
      <WeighDialog key={number} id={id} line={line} growth={growth} on.close={on.close()}/>
    }
  }
}

fn find(lines: [Part], number: Int) -> Part? { lines.first_where(line => line.number == number) }
