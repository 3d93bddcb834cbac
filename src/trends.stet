// How a satellite's mass has moved, for its team and the broker to look back on.
import time
import server/backend { User }
import server/private_rows { Private }
import ../share/budget
import ../share/mass { Growth }
import ../share/part { Parts }
import ./access
import ./launches
import ./records { PartList, Point, Trend }
import ./state { State }

// The oldest point is first.
export query of_satellite(user: User, db: State, id: Text) -> List<Point> {
  access.trend(db, user, id, :see).points
}

// For a team's save of its parts, which counts even if they're as they were.
pub fn record_update(edit db: State, user: User, now: Moment, id: Str, parts: Parts) {
  growth = launches.find(db, access.satellite(db, user, id, :act_for_team).launch_id).growth
  points = with_point(access.trend(db, user, id, :act_for_team).points, now, parts, growth)
  db.trends.put(id, Private(id, Trend { points, updated_on: time.date(now) }))
}

// For new percentages, which a broker has set or a move has brought, and which aren't an update.
pub fn record_growth(
  edit db: State,
  user: User,
  now: Moment,
  id: Str,
  was: Growth,
  growth: Growth,
) {
  parts = access.part_list(db, user, id, :see).parts
  if budget.likely_total(parts, growth) != budget.likely_total(parts, was) {
    var trend = access.trend(db, user, id, :see)
    trend.points = with_point(trend.points, now, parts, growth)
    db.trends.put(id, Private(id, trend))
  }
}

// The rules' proof can't follow the loop, so the claims say what becomes of each trend.
pub fn record_growth_for_each(
  edit db: State,
  user: User,
  now: Moment,
  ids: [Text],
  was: Growth,
  growth: Growth,
) {
  proved require ids.strictly_sorted((a, b) => a < b)
  spec before = old db
  claim if succeeds {
    every id in ids {
      follows_growth(before, id, db.trends.row(id), now, was, growth)
    }
  }

  claim if succeeds {
    every id: Text {
      ids.has(id) or identical(db.trends.row(id), before.trends.row(id))
    }
  }

  for done, id in ids {
    invariant every i in 0..done {
      follows_growth(before, ids[i], db.trends.row(ids[i]), now, was, growth)
    }

    invariant every other: Text {
      ids[..done].has(other) or identical(db.trends.row(other), before.trends.row(other))
    }

    prove not ids[..done].has(id)
    record_growth(edit db, user, now, id, was, growth)
    prove follows_growth(before, id, db.trends.row(id), now, was, growth)
  }
}

// Among all of a move's edits, the rules' proof can't find this by itself.
pub proof fn moving_keeps_the_rules(
  before: State,
  after: State,
  now: Moment,
  id: Text,
  was: Growth,
  growth: Growth,
) {
  require identical(after.launches, before.launches)
    and identical(after.part_lists, before.part_lists)
  require after.satellites.differs_only_at(before.satellites, id)
  require after.trends.differs_only_at(before.trends, id)
  require growth_for(before, id) == was and growth_for(after, id) == growth
  require follows_growth(before, id, after.trends.row(id), now, was, growth)
  claim state.keeps_trends_true(before, after, id, now)
}

spec fn growth_for(db: State, id: Text) -> Growth? {
  row = try db.satellites.row(id)
  (try db.launches.row((try row.read(private_rows.read_as(row.owner))).launch_id)).growth
}

// Whether `row` is what new percentages should make of a satellite's trend.
spec fn follows_growth(
  db: State,
  id: Text,
  row: Private<Trend>?,
  now: Moment,
  was: Growth,
  growth: Growth,
) -> Bool {
  opaque

  list = saved_or(db.part_lists.row(id), PartList {}) else return false
  (listed, likely) = (budget.listed_total(list.parts), budget.likely_total(list.parts, growth))
  if likely == budget.likely_total(list.parts, was) { return identical(row, db.trends.row(id)) }
  earlier = saved_or(db.trends.row(id), Trend {}) else return false
  trend = saved_or(row, Trend {}) else return false
  newest = trend.points.last() else return false
  trend.updated_on == earlier.updated_on
    and state.agree_before(time.date(now), earlier.points, trend.points)
    and newest.day >= time.date(now)
    and (newest.listed, newest.likely) == (listed, likely)
}

spec fn saved_or<T>(row: Private<T>?, blank: T) -> T? {
  stored = row else return some(blank)
  stored.read(private_rows.read_as(stored.owner))
}

// If the clock has been set back, the newest point may be from after today. It then takes the new
// figures, so that it's still the newest, and no earlier day's point changes.
fn with_point(take points: List<Point>, now: Moment, parts: Parts, growth: Growth) -> List<Point> {
  spec today = time.date(now)
  claim state.agree_before(today, old points, result)
  claim result.last() is some(newest)
    and newest.day >= today
    and newest.listed == budget.listed_total(parts)
    and newest.likely == budget.likely_total(parts, growth)

  // There's only one point for a day.
  claim if (old points).strictly_sorted((a, b) => a.day < b.day) {
    result.strictly_sorted((a, b) => a.day < b.day)
  }

  var day = time.date(now)
  if points.last()?.day is some(newest) and newest >= day {
    day = newest
    _ = points.pop()
  }

  listed = budget.listed_total(parts)
  points.push(Point { day, listed, likely: budget.likely_total(parts, growth) })
  points
}
