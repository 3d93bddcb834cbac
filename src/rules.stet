// State's rules, other than those about histories and trends. Each section begins with a `check_`
// function that lists its rules, and then has what each of them tests. `all_changes` gives each row
// that changed, as it was and as it is, and either is none if the row didn't exist then.
part of state

data Caller { id: Text, is_broker: Bool }

fn Caller.acts_for(self, db: State, satellite_id: Str) -> Bool {
  not @is_broker and db.teams.has((@id, satellite_id))
}

// ## Who may change what

fn check_who_changes_what(before: State, after: State, caller: Caller, edit tx: saved_state.Tx) {
  kept_names_are_own =
    tx.keeps_rule("only a broker can set someone else's name", names_are_own(before, after, caller))
  proved require kept_names_are_own

  kept_brokers_run_launches =
    tx.keeps_rule("only a broker can change a launch", brokers_run_launches(before, after, caller))
  proved require kept_brokers_run_launches

  kept_brokers_give_seats = tx.keeps_rule(
    "only a broker can change a satellite's team",
    brokers_give_seats(before, after, caller),
  )
  proved require kept_brokers_give_seats

  kept_outsiders_keep_off = tx.keeps_rule(
    "nobody can change another customer's satellite",
    outsiders_keep_off(before, after, caller),
  )
  proved require kept_outsiders_keep_off

  kept_teams_own_satellites = tx.keeps_rule(
    "only its team can start or rename a satellite",
    teams_own_satellites(before, after, caller),
  )
  proved require kept_teams_own_satellites

  tx.guard_rule(
    "nobody starts a satellite while they have too many with no booking",
    founders_have_few_unbooked(before, after, caller),
  )

  kept_teams_list_parts = tx.keeps_rule(
    "only its team can change a satellite's parts",
    teams_list_parts(before, after, caller),
  )
  proved require kept_teams_list_parts

  kept_teams_make_requests = tx.keeps_rule(
    "only its team can ask for mass for a satellite",
    teams_make_requests(before, after, caller),
  )
  proved require kept_teams_make_requests
}

fn names_are_own(before: State, after: State, caller: Caller) -> Bool {
  caller.is_broker or after.names.all_changes(before.names, (id, _, _) => id == caller.id)
}

// A customer who gives mass back changes a load, but never its capacity.
fn brokers_run_launches(before: State, after: State, caller: Caller) -> Bool {
  after.launches.all_changes(before.launches, (_, _, _) => caller.is_broker)
    and after.loads.all_changes(before.loads, (_, old_row, new_row) => {
      caller.is_broker or capacity_in(old_row) == capacity_in(new_row)
    })
}

fn brokers_give_seats(before: State, after: State, caller: Caller) -> Bool {
  after.teams.all_changes(before.teams, ((user_id, id), _, seat) => {
    is_founder = user_id == caller.id and not before.satellites.has(id) and after.satellites.has(id)
    goes_with_satellite = seat is none and not after.satellites.has(id)
    caller.is_broker or is_founder or goes_with_satellite
  })
}

fn outsiders_keep_off(before: State, after: State, caller: Caller) -> Bool {
  after.satellites.all_changes(before.satellites, (id, old_row, _) => {
    old_row is none or caller.is_broker or caller.acts_for(before, id)
  })
}

// A broker may change a satellite's booking, move it or delete it, and do nothing else to it.
fn teams_own_satellites(before: State, after: State, caller: Caller) -> Bool {
  after.satellites.all_changes(before.satellites, (id, old_row, new_row) => {
    names_in(new_row) == names_in(old_row)
      or (caller.is_broker and new_row is none)
      or if old_row is none { caller.acts_for(after, id) } else { caller.acts_for(before, id) }
  })
}

// This counts only when a satellite is started, so it never stops a broker canceling a booking.
fn founders_have_few_unbooked(before: State, after: State, caller: Caller) -> Bool {
  after.satellites.all_changes(before.satellites, (_, old_row, _) => {
    if old_row is not none { return true }
    seats = after.teams.all().under(caller.id).keys()
    seats.count(((_, id)) => booked_in(after.satellites.get(id)) == 0)
      <= records.max_unbooked_satellites
  })
}

fn teams_list_parts(before: State, after: State, caller: Caller) -> Bool {
  after.part_lists.all_changes(before.part_lists, (id, _, list) => {
    goes_with_satellite =
      list is none and before.satellites.has(id) and not after.satellites.has(id)
    caller.acts_for(before, id) or (caller.is_broker and goes_with_satellite)
  })
}

fn teams_make_requests(before: State, after: State, caller: Caller) -> Bool {
  after.satellites.all_changes(before.satellites, (id, old_row, new_row) => {
    request = request_in(new_row)
    request is none or request == request_in(old_row) or caller.acts_for(after, id)
  })
}

// ## How a launch may change

fn check_launches(before: State, after: State, edit tx: saved_state.Tx) {
  kept_growth_is_set_in_time = tx.keeps_rule(
    "a closed launch's percentages are fixed",
    growth_is_set_in_time(before, after, tx.now),
  )
  proved require kept_growth_is_set_in_time

  kept_new_dates_are_ahead = tx.keeps_rule(
    "a launch is never given a date that has passed",
    new_dates_are_ahead(before, after, tx.now),
  )
  proved require kept_new_dates_are_ahead

  kept_used_launches_stay =
    tx.keeps_rule("a launch that has satellites isn't removed", used_launches_stay(before, after))
  proved require kept_used_launches_stay
}

// This goes by the old date, so a broker has to open a launch again before changing its growth.
fn growth_is_set_in_time(before: State, after: State, now: Moment) -> Bool {
  after.launches.all_changes(before.launches, (_, old_row, new_row) => {
    (some(was), some(launch)) = (old_row, new_row) else return true
    launch.growth == was.growth or was.is_open(now)
  })
}

fn new_dates_are_ahead(before: State, after: State, now: Moment) -> Bool {
  after.launches.all_changes(before.launches, (_, old_row, new_row) => {
    launch = new_row else return true
    old_row?.date == launch.date or launch.is_open(now)
  })
}

fn used_launches_stay(before: State, after: State) -> Bool {
  after.launches.all_changes(before.launches, (id, _, new_row) => {
    new_row is not none or after.satellites.count_by(it => it.launch, id) == 0
  })
}

// ## How a satellite may be deleted

fn check_deletes(before: State, after: State, edit tx: saved_state.Tx) {
  kept_booked_satellites_stay = tx.keeps_rule(
    "a satellite that has a booking isn't deleted",
    booked_satellites_stay(before, after),
  )
  proved require kept_booked_satellites_stay

  kept_nothing_is_left_behind = tx.keeps_rule(
    "a satellite's parts, trend, history and team are deleted with it",
    nothing_is_left_behind(before, after),
  )
  proved require kept_nothing_is_left_behind
}

fn booked_satellites_stay(before: State, after: State) -> Bool {
  after.satellites.all_changes(before.satellites, (_, old_row, new_row) => {
    new_row is not none or booked_in(old_row) == 0
  })
}

fn nothing_is_left_behind(before: State, after: State) -> Bool {
  after.satellites.all_changes(before.satellites, (id, _, new_row) => {
    new_row is not none
      or (not after.part_lists.has(id)
        and not after.trends.has(id)
        and after.history.count_under(id) == 0
        and before.team_of(id).all(user_id => not after.teams.has((user_id, id))))
  })
}

// ## How a booking may change

fn check_bookings(before: State, after: State, caller: Caller, edit tx: saved_state.Tx) {
  kept_increases_are_granted = tx.keeps_rule(
    "a booking only grows when a broker grants a request",
    increases_are_granted(before, after, caller),
  )
  proved require kept_increases_are_granted

  kept_decreases_leave_enough = tx.keeps_rule(
    "nobody gives back mass that their likely total needs",
    decreases_leave_enough(before, after, caller),
  )
  proved require kept_decreases_leave_enough

  kept_changes_are_in_time = tx.keeps_rule(
    "no booking changes or is asked for after its launch day",
    changes_are_in_time(before, after, tx.now),
  )
  proved require kept_changes_are_in_time
}

fn increases_are_granted(before: State, after: State, caller: Caller) -> Bool {
  after.satellites.all_changes(before.satellites, (_, old_row, new_row) => {
    booked_in(new_row) <= booked_in(old_row) or (caller.is_broker and is_grant(old_row, new_row))
  })
}

// A grant adds no more than was asked for, and uses the request up.
fn is_grant(old_row: Private<Satellite>?, new_row: Private<Satellite>?) -> Bool {
  request = request_in(old_row) else return false
  booked_in(new_row) <= booked_in(old_row) + request.extra and request_in(new_row) is none
}

// A broker can cancel a whole booking, but can't trim one.
fn decreases_leave_enough(before: State, after: State, caller: Caller) -> Bool {
  after.satellites.all_changes(before.satellites, (id, old_row, new_row) => {
    booked = booked_in(new_row)
    booked >= booked_in(old_row)
      or if caller.is_broker { booked == 0 } else { covers_parts(after, id, new_row) }
  })
}

// Whether a satellite's booking is at least its likely total.
fn covers_parts(db: State, id: Str, row: Private<Satellite>?) -> Bool {
  launch = db.launches.get(launch_in(row)) else return false
  list_row = db.part_lists.get(id) else return true
  list = inside(list_row) else return false
  booked_in(row) >= budget.likely_total(list.parts, launch.growth)
}

fn changes_are_in_time(before: State, after: State, now: Moment) -> Bool {
  after.satellites.all_changes(before.satellites, (_, old_row, new_row) => {
    is_asking = request_in(new_row) is not none and request_in(new_row) != request_in(old_row)
    if booked_in(new_row) == booked_in(old_row) and not is_asking { return true }
    is_open_in(before, launch_in(new_row), now)
  })
}

// ## How a satellite may move

fn check_moves(before: State, after: State, caller: Caller, edit tx: saved_state.Tx) {
  kept_brokers_move_satellites = tx.keeps_rule(
    "only a broker can move a satellite to another launch",
    brokers_move_satellites(before, after, caller),
  )
  proved require kept_brokers_move_satellites

  kept_moves_are_in_time = tx.keeps_rule(
    "no satellite moves to a closed launch, and no booking moves off one",
    moves_are_in_time(before, after, tx.now),
  )
  proved require kept_moves_are_in_time

  kept_satellites_move_whole = tx.keeps_rule(
    "a satellite moves with its booking, its request and its team as they were",
    satellites_move_whole(before, after),
  )
  proved require kept_satellites_move_whole
}

fn is_move(old_row: Private<Satellite>?, new_row: Private<Satellite>?) -> Bool {
  old_row is not none and new_row is not none and launch_in(new_row) != launch_in(old_row)
}

fn brokers_move_satellites(before: State, after: State, caller: Caller) -> Bool {
  after.satellites.all_changes(before.satellites, (_, old_row, new_row) => {
    caller.is_broker or not is_move(old_row, new_row)
  })
}

// Taking mass off a launch that has closed would change its bookings after its day.
fn moves_are_in_time(before: State, after: State, now: Moment) -> Bool {
  after.satellites.all_changes(before.satellites, (_, old_row, new_row) => {
    not is_move(old_row, new_row)
      or (is_open_in(before, launch_in(new_row), now)
        and (booked_in(old_row) == 0 or is_open_in(before, launch_in(old_row), now)))
  })
}

fn is_open_in(db: State, launch_id: Str, now: Moment) -> Bool {
  db.launches.get(launch_id) is some(launch) and launch.is_open(now)
}

// Only a broker moves a satellite, and `teams_list_parts` already keeps them from its parts.
fn satellites_move_whole(before: State, after: State) -> Bool {
  after.satellites.all_changes(before.satellites, (id, old_row, new_row) => {
    not is_move(old_row, new_row)
      or (booked_in(new_row) == booked_in(old_row)
        and request_in(new_row) == request_in(old_row)
        and after.team_of(id) == before.team_of(id))
  })
}

// ## Reading private rows

// The rules read everyone's rows. The claim in main.stet keeps any query from using this.
fn inside<T>(row: Private<T>) -> read T? {
  from row

  row.read(private_rows.read_as(row.owner))
}

fn capacity_in(row: Private<Load>?) -> Int { inside(row else return 0)?.capacity else 0 }
fn booked_in(row: Private<Satellite>?) -> Int { inside(row else return 0)?.booked else 0 }
fn request_in(row: Private<Satellite>?) -> Request? { (try inside(try row)).request }
fn launch_in(row: Private<Satellite>?) -> Text { inside(row else return "")?.launch_id else "" }

fn names_in(row: Private<Satellite>?) -> (Text, Text)? {
  satellite = try inside(try row)
  (satellite.name, satellite.customer)
}
