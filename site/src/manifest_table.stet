// Every satellite on a launch, with its likely mass beside its booking.
import fields
import locale
import time
import extra/data_table
import ../../share/budget { Verdict }
import ../../share/units { kilograms }
import ../../src/satellites { Summary }
import ./mass_bar { MassBar, VerdictBadge }
import ./pager { Pager }

// The table sorts by these fields. A satellite with no booking has no margin.
data Row {
  id: Text,
  name: Text,
  customer: Text,
  verdict: Verdict,
  likely: Int,
  booked: Int,
  margin: Int?,
  updated_on: time.Date?,
  is_stale: Bool,
}

Row is fields.Fields { writes_null = true }

fn Row.new(satellite: Summary) -> Row {
  totals = satellite.budget
  Row {
    id: satellite.id,
    name: satellite.details.name,
    customer: satellite.details.customer,
    verdict: totals.verdict(),
    likely: totals.likely,
    booked: totals.booked,
    margin: if totals.booked > 0 { totals.spare() } else { none },
    updated_on: satellite.updated_on,
    is_stale: satellite.is_stale,
  }
}

pub view ManifestTable(aboard: List<Summary>) {
  live rows = aboard.map(satellite => Row(satellite))
  live columns = [
    data_table.column("name", "Satellite", cell_class: "wrap"),
    data_table.column("verdict", "Outlook"),
    data_table.column("bar", "Mass by stage", cell_class: "wide-only", has_data: false),
    data_table.column("likely", "Likely"),
    data_table.column("booked", "Booked"),
    data_table.column("margin", "Spare"),
    data_table.column("updated_on", "Last update"),
  ]
  live table = data_table.table(@rows, row => row.id, @columns, default_sort: "-booked")

  <data_table.Table
    table={@table}
    label="Satellites"
    class="manifest"
    empty="Nobody has asked for a place yet."
  >
    view cell(row, field) {
      match field {
        "name" => <a class="row-link" href="/satellites/{row.id}">
          {row.name}
        </a><small class="muted">{row.customer}</small>
        "verdict" => <VerdictBadge verdict={row.verdict}/>
        "bar" => if aboard.first_where(it => it.id == row.id) is some(satellite) {
          <MassBar budget={satellite.budget}/>
        }
        "likely" => "{kilograms(row.likely)}"
        "booked" => "{kilograms(row.booked)}"
        "updated_on" => <LastUpdate day={row.updated_on} is_stale={row.is_stale}/>
        else => if row.margin is some(spare) {
          <b class.danger={spare < 0}>{kilograms(spare)}</b>
        } else {
          "–"
        }
      }
    }
  </data_table.Table>
  <Pager table={@table}/>
}

view LastUpdate(day: time.Date?, is_stale: Bool) {
  <span class="last-update">
    if day is some(known) { "{locale.date(known)}" } else { "–" }
    if is_stale { " "<span class="badge warning">"Stale"</span> }
  </span>
}
