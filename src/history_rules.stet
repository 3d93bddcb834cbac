// State's rules about histories. Between them, a history tells of all that happened to a
// booking, and of nothing else.
part of state

fn check_histories(before: State, after: State, caller: Caller, edit tx: saved_state.Tx) {
  kept_changes_are_recorded = tx.keeps_rule(
    "each move, and each change to a booking or a request, is added to its history",
    changes_are_recorded(before, after),
  )
  proved require kept_changes_are_recorded

  kept_growth_is_recorded = tx.keeps_rule(
    "new percentages are added to each satellite's history",
    growth_is_recorded(before, after),
  )
  proved require kept_growth_is_recorded

  kept_history_is_fixed = tx.keeps_rule(
    "a history is never rewritten, and only goes with its satellite",
    history_is_fixed(before, after),
  )
  proved require kept_history_is_fixed

  kept_grants_outlast_customers = tx.keeps_rule(
    "no customer removes the record of a booking",
    grants_outlast_customers(before, after, caller),
  )
  proved require kept_grants_outlast_customers

  kept_new_entries_are_true = tx.keeps_rule(
    "a new entry in a history says just what happened",
    new_entries_are_true(before, after, caller, tx.now),
  )
  proved require kept_new_entries_are_true
}

fn changes_are_recorded(before: State, after: State) -> Bool {
  after.satellites.all_changes(before.satellites, (id, old_row, new_row) => {
    is_same = booked_in(new_row) == booked_in(old_row)
      and request_in(new_row) == request_in(old_row)
      and not is_move(old_row, new_row)
    new_row is none or is_same or has_new_entry(before, after, id)
  })
}

fn growth_is_recorded(before: State, after: State) -> Bool {
  after.launches.all_changes(before.launches, (launch_id, old_row, new_row) => {
    (some(was), some(launch)) = (old_row, new_row) else return true
    launch.growth == was.growth
      or after.satellites_on(launch_id).all(id => has_new_entry(before, after, id))
  })
}

fn has_new_entry(before: State, after: State, id: Str) -> Bool {
  number = before.history.count_under(id) + 1
  not before.history.has((id, number)) and after.history.has((id, number))
}

fn new_entries_are_true(before: State, after: State, caller: Caller, now: Moment) -> Bool {
  after.history.all_changes(before.history, ((id, number), old_row, new_row) => {
    (none, some(row)) = (old_row, new_row) else return true
    entry = inside(row) else return false
    row.owner == id
      and number == before.history.count_under(id) + 1
      and entry.user_id == caller.id
      and entry.at == now
      and has_happened(entry.event, before, after, caller, id)
  })
}

// Whether this event is all that the change did to the satellite's booking, request and launch.
fn has_happened(event: Event, before: State, after: State, caller: Caller, id: Str) -> Bool {
  (old_row, new_row) = (before.satellites.get(id), after.satellites.get(id))
  if new_row is none or is_move(old_row, new_row) != (event is :moved(_, _, _)) { return false }
  (old_request, request) = (request_in(old_row), request_in(new_row))
  (gain, is_team) = (booked_in(new_row) - booked_in(old_row), caller.acts_for(after, id))
  match event {
    :asked(0) | :granted(0, _) | :gave_back(0) | :canceled(0) => false
    :asked(grams) => is_team and gain == 0 and old_request is none and request?.extra == grams
    :withdrew(grams) => is_team and gain == 0 and old_request?.extra == grams and request is none
    :declined(grams) =>
      caller.is_broker and gain == 0 and old_request?.extra == grams and request is none
    :granted(grams, asked) =>
      caller.is_broker and gain == grams and old_request?.extra == asked and request is none
    :gave_back(grams) => is_team and gain == -grams and request == old_request
    :canceled(grams) =>
      caller.is_broker and gain == -grams and booked_in(new_row) == 0 and request is none
    :set_growth(growth) => gain == 0
      and request == old_request
      and before.launches.get(launch_in(new_row))?.growth != growth
      and after.launches.get(launch_in(new_row))?.growth == growth
    :moved(from, to, growth) => gain == 0
      and request == old_request
      and before.launches.get(launch_in(old_row))?.name == from
      and after.launches.get(launch_in(new_row))?.name == to
      and after.launches.get(launch_in(new_row))?.growth == growth
  }
}

fn history_is_fixed(before: State, after: State) -> Bool {
  after.history.all_changes(before.history, ((id, _), old_row, new_row) => {
    old_row is none or (new_row is none and not after.satellites.has(id))
  })
}

// Each booking begins with a grant, and a history only goes whole, so this keeps all of it.
fn grants_outlast_customers(before: State, after: State, caller: Caller) -> Bool {
  caller.is_broker or after.history.all_old_rows(before.history, row => not tells_of_grant(row))
}

fn tells_of_grant(row: Private<Entry>) -> Bool {
  inside(row) is some(entry) and entry.event is :granted(_, _)
}

fn histories_add_up(before: State, after: State) -> Bool {
  after.history.totals_match(
    before.history,
    key: row => copy row.owner,
    amount: row => inside(row)?.event.gain() else 0,
    totals: after.satellites,
    totals_before: before.satellites,
    total: row => inside(row)?.booked else 0,
  )
}
