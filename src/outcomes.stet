// Proves what comes of a call: when it's accepted, and what it saves and sends. State's rules can't
// see a call or its reply, and they'd also hold if every call were refused. Nothing calls this
// code.
import calls { Edit, Seen }
import time
import server/backend { Now, Staff, Tx, User }
import server/private_rows
import ../share/budget { Budget }
import ../share/mass { Growth, TypedMass }
import ../share/part { Parts }
import ../share/parts_sheet { Sheet }
import ./bookings
import ./decisions { Deletion }
import ./history
import ./launches { LaunchDetails }
import ./parts as part_lists
import ./records { Load, Note, Satellite, Trend }
import ./satellites { Booking, Summary }
import ./state { State }
import ./trends

// ## When a grant, a give-back, a move, a delete or a revision is accepted

pub fn grant_is_exact(
  staff: Staff,
  edit db: State,
  edit tx: Tx,
  seen: Seen<Booking>,
  mass: TypedMass,
  note: Note,
) -> ProofOnly<Bool> fails nothing {
  claim result

  spec is_allowed = staff.role >= 1 and may_grant(db, seen.value, mass.units, tx.now)
  decisions.grant(staff, edit db, edit tx, seen, mass, note) catch _ {
    return proof_only(not is_allowed)
  }

  proof_only(is_allowed and only_gains(old db, db, seen.value.id, mass.units))
}

spec fn may_grant(db: State, seen: Booking, grams: Int, now: Moment) -> Bool {
  satellite = satellite_in(db, seen.id) else return false
  request = satellite.request else return false
  load = load_in(db, satellite.launch_id) else return false
  is_current(db, seen, now) and grams <= request.extra and load.booked + grams <= load.capacity
}

pub fn give_back_is_exact(
  user: User,
  edit db: State,
  edit tx: Tx,
  seen: Seen<Booking>,
  mass: TypedMass,
) -> ProofOnly<Bool> fails nothing {
  claim result

  spec is_on_team = user.role < 1 and db.teams.row((user.id, seen.value.id)) is not none
  spec is_allowed = is_on_team and may_give_back(db, seen.value, mass.units, tx.now)
  bookings.give_back(user, edit db, edit tx, seen, mass) catch _ {
    return proof_only(not is_allowed)
  }

  proof_only(is_allowed and only_gains(old db, db, seen.value.id, -mass.units))
}

spec fn may_give_back(db: State, seen: Booking, grams: Int, now: Moment) -> Bool {
  satellite = satellite_in(db, seen.id) else return false
  launch = db.launches.row(satellite.launch_id) else return false
  parts = parts_in(db, seen.id) else return false
  is_current(db, seen, now)
    and satellite.booked - grams >= budget.likely_total(parts, launch.growth)
}

pub fn move_is_exact(
  staff: Staff,
  edit db: State,
  edit tx: Tx,
  seen: Seen<Booking>,
  launch_id: Text,
  note: Note,
) -> ProofOnly<Bool> fails nothing {
  // A row that was saved under another satellite's name couldn't be read.
  proved require parts_in(db, seen.value.id) is not none and trend_in(db, seen.value.id) is not none
  claim result

  spec is_allowed = staff.role >= 1 and may_move(db, seen.value, launch_id, tx.now)
  decisions.move_satellite(staff, edit db, edit tx, seen, launch_id, note) catch _ {
    return proof_only(not is_allowed)
  }

  proof_only(is_allowed)
}

pub fn move_changes_only_the_launch(
  staff: Staff,
  edit db: State,
  edit tx: Tx,
  seen: Seen<Booking>,
  launch_id: Text,
  note: Note,
) -> ProofOnly<Bool> fails nothing {
  claim result

  decisions.move_satellite(staff, edit db, edit tx, seen, launch_id, note) catch _ {
    return proof_only(true)
  }

  proof_only(only_moves(old db, db, seen.value.id, launch_id))
}

spec fn may_move(db: State, seen: Booking, launch_id: Str, now: Moment) -> Bool {
  satellite = satellite_in(db, seen.id) else return false
  from = db.launches.row(satellite.launch_id) else return false
  to = db.launches.row(launch_id) else return false
  load = load_in(db, launch_id) else return false
  is_as_seen(satellite, seen)
    and launch_id != satellite.launch_id
    and to.is_open(now)
    and (satellite.booked == 0 or from.is_open(now))
    and load.booked + satellite.booked <= load.capacity
}

// Whether this satellite is on that launch and otherwise as it was, and no other has changed.
spec fn only_moves(before: State, after: State, id: Str, launch_id: Text) -> Bool {
  was = satellite_in(before, id) else return false
  satellite_in(after, id) == Satellite { ..was, launch_id }
    and after.satellites.differs_only_at(before.satellites, id)
    and identical(after.part_lists, before.part_lists)
    and identical(after.teams, before.teams)
}

pub fn team_delete_is_exact(user: User, edit db: State, seen: Seen<Booking>) -> ProofOnly<Bool>
    fails nothing {
  claim result

  id = seen.value.id
  spec is_on_team = user.role < 1 and db.teams.row((user.id, id)) is not none
  spec is_allowed = is_on_team and is_unbooked_as_seen(db, seen.value) and not was_granted(db, id)
  satellites.delete(user, edit db, seen) catch _ { return proof_only(not is_allowed) }
  proof_only(is_allowed and only_loses(old db, db, id))
}

pub fn broker_delete_is_exact(staff: Staff, edit db: State, seen: Seen<Deletion>) -> ProofOnly<Bool>
    fails nothing {
  claim result

  id = seen.value.booking.id
  spec is_allowed = staff.role >= 1
    and is_unbooked_as_seen(db, seen.value.booking)
    and db.history.count_in(:under(id)) == seen.value.history_size
  decisions.delete_satellite(staff, edit db, seen) catch _ { return proof_only(not is_allowed) }
  proof_only(is_allowed and only_loses(old db, db, id))
}

spec fn is_unbooked_as_seen(db: State, seen: Booking) -> Bool {
  satellite = satellite_in(db, seen.id) else return false
  satellite.booked == 0 and is_as_seen(satellite, seen)
}

spec fn was_granted(db: State, id: Str) -> Bool {
  any number: Int {
    db.history.row((id, number)) is some(row)
      and row.read(private_rows.read_as(row.owner)) is some(entry)
      and entry.event is :granted(_, _)
  }
}

// Whether this satellite has gone, and no other satellite has changed.
spec fn only_loses(before: State, after: State, id: Str) -> Bool {
  after.satellites.row(id) is none and after.satellites.differs_only_at(before.satellites, id)
}

pub fn revision_is_exact(
  user: User,
  edit db: State,
  edit tx: Tx,
  id: Text,
  seen: Seen<Parts>,
  sheet: Sheet,
) -> ProofOnly<Bool> fails nothing {
  claim result

  spec is_on_team = user.role < 1 and db.teams.row((user.id, id)) is not none
  spec is_allowed = is_on_team and may_revise(db, id, seen.value) and 1 <= sheet.rows.size <= 500
  part_lists.revise(user, edit db, edit tx, id, seen, sheet) catch _ {
    return proof_only(not is_allowed)
  }

  proof_only(
    is_allowed and only_changes_parts(old db, db, id) and was_updated(db, id, time.date(tx.now))
  )
}

spec fn may_revise(db: State, id: Str, seen: Parts) -> Bool {
  satellite = satellite_in(db, id) else return false
  db.launches.row(satellite.launch_id) is not none
    and trend_in(db, id) is not none
    and parts_in(db, id) == some(seen)
}

spec fn only_changes_parts(before: State, after: State, id: Str) -> Bool {
  identical(after.satellites, before.satellites)
    and identical(after.loads, before.loads)
    and identical(after.history, before.history)
    and after.part_lists.differs_only_at(before.part_lists, id)
}

// State's rules can't see this for a revision that changes nothing.
spec fn was_updated(db: State, id: Str, today: time.Date) -> Bool {
  trend = trend_in(db, id) else return false
  trend.updated_on == today and trend.points.last() is some(newest) and newest.day >= today
}

// ## What's saved and sent

pub fn request_is_exact(
  user: User,
  edit db: State,
  edit tx: Tx,
  seen: Seen<Booking>,
  mass: TypedMass,
  reason: Note,
) -> ProofOnly<Bool> fails nothing {
  claim result

  bookings.ask_for_more(user, edit db, edit tx, seen, mass, reason) catch _ {
    return proof_only(true)
  }

  proof_only(satellite_in(db, seen.value.id)?.request?.extra == mass.units)
}

pub fn first_capacity_is_exact(
  staff: Staff,
  edit db: State,
  edit tx: Tx,
  details: LaunchDetails,
) -> ProofOnly<Bool> fails nothing {
  claim result

  id = launches.add(staff, edit db, edit tx, details) catch _ { return proof_only(true) }
  proof_only(load_in(db, id)?.capacity == details.capacity.units)
}

pub fn new_capacity_is_exact(
  staff: Staff,
  edit db: State,
  edit tx: Tx,
  id: Text,
  shown: LaunchDetails,
  typed: LaunchDetails,
) -> ProofOnly<Bool> fails nothing {
  claim result

  _ = launches.update(staff, edit db, edit tx, id, Edit.of(shown, typed)) catch _ {
    return proof_only(true)
  }

  proof_only(load_in(db, id)?.capacity == typed.capacity.units)
}

pub fn growth_is_exact(
  staff: Staff,
  edit db: State,
  edit tx: Tx,
  id: Text,
  shown: Growth,
  typed: Growth,
) -> ProofOnly<Bool> fails nothing {
  claim result

  _ = launches.set_growth(staff, edit db, edit tx, id, Edit.of(shown, typed)) catch _ {
    return proof_only(true)
  }

  proof_only(db.launches.row(id)?.growth == typed)
}

pub fn trend_is_exact(user: User, db: State, id: Text) -> ProofOnly<Bool> fails nothing {
  claim result

  points = trends.of_satellite(user, db, id) catch _ { return proof_only(true) }
  proof_only(trend_in(db, id)?.points == points)
}

pub fn summary_is_exact(user: User, db: State, now: Now, id: Text) -> ProofOnly<Bool>
    fails nothing {
  claim result

  summary = satellites.summary(user, db, now, id) catch _ { return proof_only(true) }
  proof_only(shows_what_is_saved(summary, db, id) and shows_last_update(summary, db, id, now))
}

spec fn shows_what_is_saved(summary: Summary, db: State, id: Str) -> Bool {
  satellite = satellite_in(db, id) else return false
  launch = db.launches.row(satellite.launch_id) else return false
  parts = parts_in(db, id) else return false
  is_as_seen(satellite, summary.booking)
    and summary.launch.growth == launch.growth
    and summary.budget == Budget(parts, launch.growth, satellite.booked)
}

spec fn shows_last_update(summary: Summary, db: State, id: Str, now: Moment) -> Bool {
  satellite = satellite_in(db, id) else return false
  launch = db.launches.row(satellite.launch_id) else return false
  trend = trend_in(db, id) else return false
  is_old = trend.updated_on is some(day) and day.day_number() + 30 < time.date(now).day_number()
  summary.updated_on == trend.updated_on
    and summary.is_stale == (is_old and satellite.booked > 0 and launch.is_open(now))
}

pub fn history_tells_of_bookings(user: User, db: State, id: Text) -> ProofOnly<Bool> fails nothing {
  claim result

  past = history.of_satellite(user, db, id) catch _ { return proof_only(true) }
  proof_only(past.has_had_booking == was_granted(db, id))
}

// ## What several proofs share

// Whether the booking is as it was seen, and its launch is still open.
spec fn is_current(db: State, seen: Booking, now: Moment) -> Bool {
  satellite = satellite_in(db, seen.id) else return false
  launch = db.launches.row(satellite.launch_id) else return false
  is_as_seen(satellite, seen) and launch.is_open(now)
}

spec fn is_as_seen(satellite: Satellite, seen: Booking) -> Bool {
  satellite.launch_id == seen.launch_id
    and satellite.booked == seen.booked
    and satellite.request == seen.request
}

// Whether this satellite's booking has gained `grams`, and no other satellite has changed.
spec fn only_gains(before: State, after: State, id: Str, grams: Int) -> Bool {
  (some(was), some(now)) = (satellite_in(before, id), satellite_in(after, id)) else return false
  now.booked == was.booked + grams and after.satellites.differs_only_at(before.satellites, id)
}

// These don't ask access.stet, or a mistake there would change the claims along with the code.
spec fn satellite_in(db: State, id: Str) -> Satellite? {
  (try db.satellites.row(id)).read(private_rows.read_as(id))
}

spec fn load_in(db: State, launch_id: Str) -> Load? {
  (try db.loads.row(launch_id)).read(private_rows.read_as(state.brokers))
}

spec fn parts_in(db: State, id: Str) -> Parts? {
  row = db.part_lists.row(id) else return some([])
  (try row.read(private_rows.read_as(id))).parts
}

spec fn trend_in(db: State, id: Str) -> Trend? {
  row = db.trends.row(id) else return some(Trend {})
  row.read(private_rows.read_as(id))
}
