// State's rules about trends. Between them, a trend's newest point stays true, and its
// earlier ones stay as they were.
part of state

fn check_trends(before: State, after: State, caller: Caller, edit tx: saved_state.Tx) {
  kept_updates_are_plotted = tx.keeps_rule(
    "each change to a satellite's parts is an update in its trend",
    updates_are_plotted(before, after, tx.now),
  )
  proved require kept_updates_are_plotted

  kept_growth_is_plotted = tx.keeps_rule(
    "new percentages add a point to each trend that they move",
    growth_is_plotted(before, after, tx.now),
  )
  proved require kept_growth_is_plotted

  kept_moves_are_plotted = tx.keeps_rule(
    "a move that changes a likely total adds a point to its trend",
    moves_are_plotted(before, after, tx.now),
  )
  proved require kept_moves_are_plotted

  kept_new_points_are_true = tx.keeps_rule(
    "a trend only changes for an update, new percentages or a move, and to the present masses",
    new_points_are_true(before, after, caller, tx.now),
  )
  proved require kept_new_points_are_true

  kept_earlier_points_stay = tx.keeps_rule(
    "a trend's points from earlier days never change",
    earlier_points_stay(before, after, tx.now),
  )
  proved require kept_earlier_points_stay
}

// A save that changes nothing is an update too, but a rule can't see one.
fn updates_are_plotted(before: State, after: State, now: Moment) -> Bool {
  after.part_lists.all_changes(before.part_lists, (id, _, _) => {
    not after.satellites.has(id)
      or (is_plotted(after, id, now) and updated_in(after.trends.get(id)) == time.date(now))
  })
}

fn growth_is_plotted(before: State, after: State, now: Moment) -> Bool {
  after.launches.all_changes(before.launches, (launch_id, old_row, new_row) => {
    (some(was), some(launch)) = (old_row, new_row) else return true
    launch.growth == was.growth
      or after.satellites_on(launch_id)
        .all(id => masses_in(after, id) == masses_in(before, id) or is_plotted(after, id, now))
  })
}

fn moves_are_plotted(before: State, after: State, now: Moment) -> Bool {
  after.satellites.all_changes(before.satellites, (id, old_row, new_row) => {
    not is_move(old_row, new_row)
      or masses_in(after, id) == masses_in(before, id)
      or is_plotted(after, id, now)
  })
}

// Only a team makes an update. Otherwise a trend only changes along with the likely total.
fn new_points_are_true(before: State, after: State, caller: Caller, now: Moment) -> Bool {
  after.trends.all_changes(before.trends, (id, old_row, new_row) => {
    if new_row is none { return true }
    is_update = caller.acts_for(before, id) and updated_in(new_row) == time.date(now)
    is_growth =
      updated_in(new_row) == updated_in(old_row) and masses_in(after, id) != masses_in(before, id)
    is_plotted(after, id, now) and (is_update or is_growth)
  })
}

// This also keeps a point from being made up for an earlier day.
fn earlier_points_stay(before: State, after: State, now: Moment) -> Bool {
  after.trends.all_changes(before.trends, (id, old_row, new_row) => {
    if new_row is none { return not after.satellites.has(id) }
    agree_before(time.date(now), points_in(old_row), points_in(new_row))
  })
}

pub fn agree_before(day: time.Date, one: [Point], other: [Point]) -> Bool {
  one.filter(it => it.day < day) == other.filter(it => it.day < day)
}

// Every change keeps this true, and it's true before there are any trends.
spec fn trends_are_current(db: State) -> Bool {
  every id: Text {
    if db.trends.row(id) is some(row) {
      inside(row) is some(trend)
        and trend.points.last() is some(newest)
        and masses_in(db, id) == some((newest.listed, newest.likely))
    }
  }
}

// Whether a change that isn't an update leaves this trend true, along with all the others.
pub spec fn keeps_trends_true(before: State, after: State, id: Text, now: Moment) -> Bool {
  opaque

  (old_row, new_row) = (before.trends.row(id), after.trends.row(id))
  follows_masses = if masses_in(after, id) == masses_in(before, id) {
    identical(new_row, old_row)
  } else {
    is_plotted(after, id, now) and updated_in(new_row) == updated_in(old_row)
  }

  follows_masses and if trends_are_current(before) { trends_are_current(after) }
}

// Whether the newest point gives the present masses, and isn't from before today.
fn is_plotted(db: State, id: Str, now: Moment) -> Bool {
  newest = points_in(db.trends.get(id)).last() else return false
  newest.day >= time.date(now) and masses_in(db, id) == some((newest.listed, newest.likely))
}

// A satellite's listed mass and likely total, or none if there's no such satellite.
fn masses_in(db: State, id: Str) -> (Size, Size)? {
  launch = try db.launches.get((try inside(try db.satellites.get(id))).launch_id)
  row = db.part_lists.get(id) else return some((0, 0))
  parts = (try inside(row)).parts
  some((budget.listed_total(parts), budget.likely_total(parts, launch.growth)))
}

fn points_in(row: Private<Trend>?) -> List<Point> { inside(row else return [])?.points else [] }
fn updated_in(row: Private<Trend>?) -> time.Date? { (try inside(try row)).updated_on }
