// A satellite's listed mass and likely total against the date, with its booking as a line. Places
// are percentages, so the chart fits any width without stretching its words or its dots.
import locale
import ../../share/units { grams, kilograms }
import ../../src/records { Point }
import ./mass_bar { percent_of }

table Series | label: Str {
  likely     | "Likely total"
  listed     | "Listed mass"
}

fn Series.mass(self, point: Point) -> Int {
  if self is :likely { point.likely } else { point.listed }
}

// The chart's edges, in days and in grams. It has a grid line at each `step`.
data Frame { first_day: Int, last_day: Int, low: Int, high: Int, step: Int }

fn Frame.new(points: [Point], booked: Int) -> Frame {
  var least = points.map(it => it.listed).min() else 0
  var most = points.map(it => it.likely).max() else 0
  if booked > 0 { (least, most) = (min(least, booked), max(most, booked)) }
  step = round_step(most - least)
  Frame {
    first_day: points[0].day.day_number(),
    last_day: points[points.size - 1].day.day_number(),
    low: least / step * step,
    high: (most / step + 1) * step,
    step,
  }
}

// The least of 1, 2, 5, 10, 20 and so on that covers the range in four steps.
fn round_step(range: Int) -> Int {
  var power = 1
  while 5 * power * 4 < range { power *= 10 }
  [power, 2 * power].first_where(step => step * 4 >= range) else (5 * power)
}

expect [0, 4, 5, 20, 21, 1948].map(round_step) == [1, 1, 2, 5, 10, 500]

// A lone point goes in the middle.
fn Frame.x(self, point: Point) -> F64 {
  if @first_day == @last_day { return 50.0 }
  percent_of(point.day.day_number() - @first_day, @last_day - @first_day)
}

fn Frame.y(self, mass: Int) -> F64 { percent_of(@high - mass, @high - @low) }

// The masses of the grid lines, from the top down.
fn Frame.levels(self) -> List<Int> {
  List.filled_by((@high - @low) / @step + 1, i => @high - i * @step)
}

// There has to be at least one point.
pub view TrendChart(points: List<Point>, booked: Int) {
  live frame = Frame(points, booked)

  <div
    class="chart"
    role="img"
    aria-label="Listed mass and likely total by date, as in the table below"
  >
    <div class="levels">
      for level in @frame.levels() { <span>{kilograms(level)}</span> }
    </div>
    <svg class="plot">
      for level in @frame.levels() { <Level class="grid" y={@frame.y(level)}/> }
      if booked > 0 { <Level class="booked" y={@frame.y(booked)}/> }
      for series in Series.all {
        <Curve series={series} points={points} frame={@frame}/>
      }
    </svg>
    <div class="days">
      <span>{locale.date(points[0].day)}</span>
      if points.size > 1 { <span>{locale.date(points[points.size - 1].day)}</span> }
    </div>
  </div>
  <ul class="legend" aria-label="Lines">
    for series in Series.all { <li><i class={series.name}></i>{series.label}</li> }
    if booked > 0 {
      <li><i class="booked"></i>"Booked today "<b>{kilograms(booked)}</b></li>
    } else {
      <li>"No mass is booked"</li>
    }
  </ul>
}

view Level(y: F64, ...line) {<line x1="0" x2="100%" y1="{y}%" y2="{y}%" .../>}

view Curve(series: Series, points: List<Point>, frame: Frame) {
  corners = points.map(point => "{frame.x(point)},{frame.y(series.mass(point))}")

  <g class={series.name}>
    <svg viewBox="0 0 100 100" preserveAspectRatio="none">
      <polyline points={corners.join(" ")}/>
    </svg>
    for point in points key point.day {
      <circle
        cx="{frame.x(point)}%"
        cy="{frame.y(series.mass(point))}%"
        r={if points.size > 40 { "2" } else { "4" }}
        data-tip="{locale.date(point.day)}: {grams(series.mass(point))} {series.name}"
      />
    }
  </g>
}
