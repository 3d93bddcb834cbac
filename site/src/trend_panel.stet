// How a satellite's mass has moved, as a chart and as a table of every point.
import fields
import locale
import time
import extra/data_table
import ../../share/units { grams }
import ../../src/records { Point }
import ../../src/trends
import ./pager { Pager }
import ./trend_chart { TrendChart }

// A trend has no limit, so it's only fetched while it's shown.
pub view TrendPanel(id: Text, booked: Int) {
  live loaded = Server.trends.of_satellite(id)

  if @loaded is some(points) {
    if points.is_empty() {
      <p class="muted">
        "The trend has no points yet. It gets one for each day on which the parts are saved, or new percentages change the likely total."
      </p>
    } else {
      <TrendChart points={points} booked={booked}/>
      <PointTable points={points}/>
    }
  }
}

// The table sorts by these fields. The first point has none before it to have moved from.
data Row { day: time.Date, listed: Int, likely: Int, moved: Int? }

Row is fields.Fields { writes_null = true }

fn Row.new(points: [Point], at: Size) -> Row {
  Point { day, listed, likely } = points[at]
  Row { day, listed, likely, moved: if at > 0 { likely - points[at - 1].likely } else { none } }
}

view PointTable(points: List<Point>) {
  live rows = List.filled_by(points.size, at => Row(points, at))
  live columns = [
    data_table.column("day", "Date (UTC)"),
    data_table.column("listed", "Listed"),
    data_table.column("likely", "Likely"),
    data_table.column("moved", "Change in likely"),
  ]
  live table = data_table.table(@rows, row => "{row.day}", @columns, default_sort: "-day")

  <data_table.Table table={@table} label="Trend" class="points">
    view cell(row, field) {
      match field {
        "day" => "{locale.date(row.day)}"
        "listed" => "{grams(row.listed)}"
        "likely" => <b>{grams(row.likely)}</b>
        else => "{movement(row.moved)}"
      }
    }
  </data_table.Table>
  <Pager table={@table}/>
}

fn movement(moved: Int?) -> Text {
  count = moved else return "–"
  sign = if count > 0 { "+" } else if count < 0 { "−" } else { "" }
  "{sign}{grams(count.abs())}"
}
