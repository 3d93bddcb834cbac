// A customer's satellites, and how they start one.
import calls { Edit, Seen }
import codec
import time
import server/backend { After, Now, Tx, User }
import server/private_rows { Private }
import ../share/budget { Budget }
import ../share/mass { Grams, TypedMass }
import ./access
import ./history
import ./launches { Offer }
import ./records { Name, Note, Request, Satellite, Seat, max_unbooked_satellites }
import ./state { State }

pub data SatelliteDetails { name: Name, customer: Name }

fn SatelliteDetails.new(satellite: Satellite) -> SatelliteDetails {
  SatelliteDetails { name: satellite.name, customer: satellite.customer }
}

// A booking as someone saw it when they decided about it. They pass this back in place of an id,
// and are refused if any of it has changed since.
pub data Booking { id: Text, launch_id: Text, booked: Grams, request: Request? }

pub fn Booking.new(id: Str, satellite: Satellite) -> Booking {
  Booking {
    id,
    launch_id: satellite.launch_id,
    booked: satellite.booked,
    request: satellite.request,
  }
}

// Returns the satellite that a decision is about, unless its booking has changed since it was seen.
pub fn as_seen(db: State, user: User, seen: Seen<Booking>, action: access.Action) -> Satellite {
  satellite = access.satellite(db, user, seen.value.id, action)
  seen.check_unchanged(Booking(seen.value.id, satellite))
  satellite
}

pub data Summary {
  key id: Text,
  details: SatelliteDetails,
  launch: Offer,
  booking: Booking,
  budget: Budget,
  updated_on: time.Date?,
  is_stale: Bool,
  is_on_team: Bool,  // If not, the viewer is a broker.
}

pub fn summarize(db: State, user: User, now: Moment, id: Str) -> Summary {
  satellite = access.satellite(db, user, id, :see)
  launch = launches.find(db, satellite.launch_id)
  parts = access.part_list(db, user, id, :see).parts
  updated_on = access.trend(db, user, id, :see).updated_on
  Summary {
    id,
    details: SatelliteDetails(satellite),
    launch: Offer(satellite.launch_id, launch, now),
    booking: Booking(id, satellite),
    budget: Budget(parts, launch.growth, satellite.booked),
    updated_on,
    is_stale: satellite.booked > 0 and launch.is_open(now) and is_long_ago(updated_on, now),
    is_on_team: access.standing(db, user, id) is :team,
  }
}

const days_until_stale = 30

fn is_long_ago(day: time.Date?, now: Moment) -> Bool {
  day is some(known) and time.date(now).day_number() - known.day_number() > days_until_stale
}

export query summary(user: User, db: State, now: Now, id: Text) -> Summary {
  summarize(db, user, now, id)
}

// Lists the user's satellites, with the next to fly first and those that have flown last.
export query mine(user: User, db: State, now: Now) -> List<Summary> {
  in_flight_order(access.own_satellite_ids(db, user).map(id => summarize(db, user, now, id)))
}

// This is kept apart from the State, so that privacy.stet's proof needn't look inside the sort.
fn in_flight_order(summaries: [Summary]) -> List<Summary> {
  summaries.sorted_by(it => (not it.launch.is_open, it.launch.date, it.details.name[..]))
}

pub data Application { name: Name, customer: Name, mass: TypedMass, reason: Note }

// Starts a satellite, with a request for its first booking, and returns its id. That's random,
// since one from a counter would tell a customer how many others there are.
export mutation start(
  _user: User,
  launch_id: Text,
  application: Application,
) -> After<NewSatellite, Text> {
  After(NewSatellite { id: codec.hex(Random.bytes(16)), launch_id, application })
}

pub data NewSatellite { id: Text, launch_id: Text, application: Application }

pub NewSatellite is backend.Change {
  fn save(self, user: User, edit db: State, edit tx: Tx) -> Text {
    Application { name, customer, mass, reason } = @application
    access.check_is_customer(user)
    _ = launches.find_open(db, @launch_id, tx.now)
    if unbooked_count(db, user) >= max_unbooked_satellites {
      fail calls.invalid(
        "You already have {max_unbooked_satellites} satellites with no booking. Delete one that has never had a booking, or ask the broker to book or delete one."
      )
    }

    request = Request { extra: mass.units, reason, asked_at: tx.now }
    db.satellites.insert(@id, Private(@id, Satellite {
      name,
      customer,
      launch_id: @launch_id,
      request,
    }))

    email = tx.members.get(user.id)?.name else panic("the caller has an account")
    db.teams.insert((user.id, @id), Seat { email })
    history.record(edit db, tx, @id, :asked(request.extra), note: reason)
    @id
  }
}

fn unbooked_count(db: State, user: User) -> Int {
  access.own_satellite_ids(db, user)
    .map(id => access.satellite(db, user, id, :see).booked)
    .count(booked => booked == 0)
}

export mutation rename(
  user: User,
  edit db: State,
  id: Text,
  change: Edit<SatelliteDetails>,
) -> SatelliteDetails {
  saved = access.satellite(db, user, id, :act_for_team)
  details = change.over(SatelliteDetails(saved))
  access.save_satellite(edit db, id, Satellite {
    ..saved,
    name: details.name,
    customer: details.customer,
  })

  details
}

// A team can't delete a satellite that has ever had a booking, since the broker has to be able to
// show who held mass, and when they gave it up.
export mutation delete(user: User, edit db: State, seen: Seen<Booking>) {
  id = seen.value.id
  if as_seen(db, user, seen, :act_for_team).booked > 0 {
    fail calls.invalid(
      "It has mass booked, so it's kept as a record. The broker can delete it once none is booked."
    )
  }

  if access.has_had_booking(db, user, id) {
    fail calls.invalid("It has had a booking, so it's kept as a record. The broker can delete it.")
  }

  erase(edit db, id)
}

// Removes a satellite with all that belongs to it. It mustn't have any mass booked.
pub fn erase(edit db: State, id: Str) {
  db.satellites.remove(id)
  db.part_lists.remove(id)
  db.trends.remove(id)
  history.erase(edit db, id)
  team = db.team_of(id)
  for done, user_id in team {
    invariant every i in 0..done { db.teams.row((team[i], id)) is none }

    db.teams.remove((user_id, id))
  }
}
