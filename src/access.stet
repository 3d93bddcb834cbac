// Who may see and do what. Queries and mutations get their private rows from these functions, and
// don't test the user themselves.
import calls
import server/backend { User }
import server/private_rows { Private, Reader }
import ./records { Entry, Load, PartList, Satellite, Trend }
import ./roles
import ./state { State }

// What someone is to one satellite.
pub type Standing = team | broker | outsider

pub type Action = see | act_for_team | decide

// Someone who is made a broker stops acting for their team, so they can't ask for mass and then
// grant it. They can still grant a request that was already open.
pub fn standing(db: State, user: User, id: Str) -> Standing {
  if roles.is_broker(user.role) { return :broker }
  if db.teams.has((user.id, id)) { :team } else { :outsider }
}

// An outsider gets the same answer whether or not there's such a satellite.
table refusal(who: Standing, action: Action) -> calls.CallError? {
  :outsider | _             => no_such_satellite()
  :broker   | :act_for_team => calls.forbidden("Only the satellite's own team can do that.")
  :team     | :decide       => calls.forbidden("Only the broker can do that.")
  _         | _             => none
}

fn no_such_satellite() -> calls.CallError { calls.not_found("That satellite can't be found.") }

pub fn reader_for(db: State, user: User, id: Str, action: Action) -> Reader {
  spec is_broker = user.role >= 1
  spec is_on_team = not is_broker and db.teams.row((user.id, id)) is not none
  claim succeeds == match action {
    :see => is_broker or is_on_team
    :act_for_team => is_on_team
    :decide => is_broker
  }

  claim if succeeds { result.owner == id }

  if refusal(standing(db, user, id), action) is some(reason) { fail reason }
  private_rows.read_as(id)
}

pub fn satellite(db: State, user: User, id: Str, action: Action) -> Satellite {
  reader = reader_for(db, user, id, action)
  row = db.satellites.get(id) else fail no_such_satellite()
  row.read(reader) else fail no_such_satellite()
}

// A satellite has no list until its first part is added.
pub fn part_list(db: State, user: User, id: Str, action: Action) -> PartList {
  reader = reader_for(db, user, id, action)
  row = db.part_lists.get(id) else return PartList {}
  row.read(reader) else fail no_such_satellite()
}

// A satellite has no trend until its first point.
pub fn trend(db: State, user: User, id: Str, action: Action) -> Trend {
  reader = reader_for(db, user, id, action)
  row = db.trends.get(id) else return Trend {}
  row.read(reader) else fail no_such_satellite()
}

// The newest entries of a satellite's history, each with its number. They're fetched by number,
// since privacy.stet's proof can't follow a walk that has a limit.
pub fn latest_entries(db: State, user: User, id: Str, count: Size) -> List<(Int, Entry)> {
  reader = reader_for(db, user, id, :see)
  last = db.history.count_under(id)
  numbers = List.filled_by(min(count, last), i => last - i)
  numbers.filter_map(number => some((number, try db.history.get((id, number))?.read(reader))))
}

// Whether mass has ever been booked for a satellite, even if none is now.
pub fn has_had_booking(db: State, user: User, id: Str) -> Bool {
  _ = reader_for(db, user, id, :see)
  db.has_grant(id)
}

// The satellites whose teams this user is on.
pub fn own_satellite_ids(db: State, user: User) -> List<Text> {
  claim every id: Text {
    result.has(id) == (user.role < 1 and db.teams.row((user.id, id)) is not none)
  }

  claim result.strictly_sorted((a, b) => a < b)

  if roles.is_broker(user.role) { return [] }
  db.teams.all().under(user.id).keys().map(key => key.1)
}

pub fn check_is_customer(user: User) {
  if roles.is_broker(user.role) { fail calls.forbidden("A broker can't ask for a place.") }
}

pub fn load(db: State, user: User, launch_id: Str) -> Load {
  claim if succeeds { user.role >= 1 }

  if not roles.is_broker(user.role) { fail calls.forbidden("Only the broker can do that.") }
  row = db.loads.get(launch_id) else fail calls.not_found("That launch can't be found.")
  row.read(private_rows.read_as(state.brokers)) else panic("every load is the brokers'")
}

// Saves a change to a satellite, and keeps its rocket's load in step. This reads the load even for
// a customer who gives mass back, so it mustn't return anything.
pub fn save_satellite(edit db: State, id: Str, take changed: Satellite) {
  saved = db.satellites.get(id)?.read(private_rows.read_as(id)) else panic("it was just read")
  if changed.booked != saved.booked {
    add_to_load(edit db, saved.launch_id, changed.booked - saved.booked)
  }

  db.satellites.put(id, Private(id, changed))
}

// Puts a satellite on another launch, and takes its booking from one rocket's load to the other's.
pub fn save_move(edit db: State, id: Str, launch_id: Text) {
  saved = db.satellites.get(id)?.read(private_rows.read_as(id)) else panic("it was just read")
  add_to_load(edit db, saved.launch_id, -saved.booked)
  add_to_load(edit db, launch_id, saved.booked)
  db.satellites.put(id, Private(id, Satellite { ..saved, launch_id }))
}

fn add_to_load(edit db: State, launch_id: Str, grams: Int) {
  Load { capacity, booked } = db.loads.get(launch_id)?.read(private_rows.read_as(state.brokers))
    else panic("every launch has a load")
  db.loads.put(launch_id, Private(state.brokers, Load { capacity, booked: booked + grams }))
}
