// How a satellite's mass has moved, for its team and the broker to look back on.
import time
import server/backend { User }
import server/private_rows { Private }
import ../share/budget
import ../share/mass { Growth }
import ../share/part { Parts }
import ./access
import ./launches
import ./records { Point, Trend }
import ./state { State }

// The oldest point is first.
export query of_satellite(user: User, db: State, id: Text) -> List<Point> {
  access.trend(db, user, id, :see).points
}

// For a team's save of its parts, which counts even if they're as they were.
pub fn record_update(edit db: State, user: User, now: Moment, id: Str, parts: Parts) {
  growth = launches.find(db, access.satellite(db, user, id, :act_for_team).launch_id).growth
  points = with_point(access.trend(db, user, id, :act_for_team).points, now, parts, growth)
  db.trends.put(id, Private(id, Trend { points, updated_on: time.date(now) }))
}

// For a broker's new percentages, which aren't an update.
pub fn record_growth(
  edit db: State,
  user: User,
  now: Moment,
  ids: [Text],
  was: Growth,
  growth: Growth,
) {
  for id in ids {
    parts = access.part_list(db, user, id, :see).parts
    if budget.likely_total(parts, growth) == budget.likely_total(parts, was) { continue }
    var trend = access.trend(db, user, id, :see)
    trend.points = with_point(trend.points, now, parts, growth)
    db.trends.put(id, Private(id, trend))
  }
}

// If the clock has been set back, the newest point may be from after today. It then takes the new
// figures, so that it's still the newest, and no earlier day's point changes.
fn with_point(take points: List<Point>, now: Moment, parts: Parts, growth: Growth) -> List<Point> {
  var day = time.date(now)
  if points.last()?.day is some(newest) and newest >= day {
    day = newest
    _ = points.pop()
  }

  listed = parts.sum(line => line.listed())
  points.push(Point { day, listed, likely: budget.likely_total(parts, growth) })
  points
}
