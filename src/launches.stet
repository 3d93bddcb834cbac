// The launches that the broker offers.
import calls { Edit }
import time
import server/backend { Now, Staff, Tx, User }
import server/private_rows { Private }
import ../share/mass { Growth, Kilograms, TypedMass, usual_growth }
import ../share/units { kilograms }
import ./access
import ./history
import ./records { Launch, Load, Name }
import ./state { State }
import ./trends

pub data LaunchDetails { name: Name, rocket: Name, date: time.Date, capacity: TypedMass }

pub fn LaunchDetails.new(launch: Launch, load: Load) -> LaunchDetails {
  capacity = Kilograms.units(load.capacity)
  LaunchDetails { name: launch.name, rocket: launch.rocket, date: launch.date, capacity }
}

// A launch as any customer may see it.
pub data Offer {
  key id: Text,
  name: Text,
  rocket: Text,
  date: time.Date,
  growth: Growth,
  is_open: Bool,
}

pub fn Offer.new(id: Str, launch: Launch, now: Moment) -> Offer {
  Launch { name, rocket, date, growth } = launch
  Offer { id, name, rocket, date, growth, is_open: launch.is_open(now) }
}

// Lists the launches that haven't left yet, soonest first.
export query offers(_user: User, db: State, now: Now) -> List<Offer> {
  every_launch = db.launches.all().map(row => Offer(row.key(), row.value(), now))
  every_launch.filter(offer => offer.is_open).sorted_by(offer => offer.date)
}

export mutation add(_: Staff, edit db: State, edit tx: Tx, details: LaunchDetails) -> Text {
  LaunchDetails { name, rocket, date, capacity } = details
  check_not_past(date, tx.now)
  id = tx.new_id()
  db.launches.insert(id, Launch { name, rocket, date, growth: usual_growth })
  db.loads.insert(id, Private(state.brokers, Load { capacity: capacity.units }))
  id
}

export mutation update(
  staff: Staff,
  edit db: State,
  edit tx: Tx,
  id: Text,
  change: Edit<LaunchDetails>,
) -> LaunchDetails {
  (launch, load) = (find(db, id), access.load(db, User.of_staff(staff), id))
  details = change.over(LaunchDetails(launch, load))
  LaunchDetails { name, rocket, date, capacity } = details
  if date != launch.date { check_not_past(date, tx.now) }
  if capacity.units < load.booked {
    fail calls.invalid("{kilograms(load.booked)} is already booked.", field: "capacity")
  }

  db.launches.put(id, Launch { ..launch, name, rocket, date })
  db.loads.put(id, Private(state.brokers, Load { ..load, capacity: capacity.units }))
  details
}

// This moves every customer's likely total, so each satellite's history says why.
export mutation set_growth(
  staff: Staff,
  edit db: State,
  edit tx: Tx,
  id: Text,
  change: Edit<Growth>,
) -> Growth {
  launch = find_open(db, id, tx.now)
  growth = change.over(launch.growth)
  if growth == launch.growth { return growth }

  db.launches.put(id, Launch { ..launch, growth })
  aboard = db.satellites_on(id)
  history.record_for_each(edit db, tx, aboard, :set_growth(growth))
  trends.record_growth_for_each(
    edit db,
    User.of_staff(staff),
    tx.now,
    aboard,
    launch.growth,
    growth,
  )
  growth
}

// For a launch that was added by mistake.
export mutation remove(staff: Staff, edit db: State, id: Text) {
  load = access.load(db, User.of_staff(staff), id)
  if load.booked > 0 or not db.satellites_on(id).is_empty() {
    fail calls.invalid("A customer has a satellite on this launch, so it can't be removed.")
  }

  db.launches.remove(id)
  db.loads.remove(id)
}

fn check_not_past(date: time.Date, now: Moment) {
  if date < time.date(now) { fail calls.invalid("That date has passed.", field: "date") }
}

pub fn find(db: State, id: Str) -> Launch {
  db.launches.get(id) else fail calls.not_found("That launch can't be found.")
}

// Finds a launch whose bookings can still change.
pub fn find_open(db: State, id: Str, now: Moment) -> Launch {
  launch = find(db, id)
  if not launch.is_open(now) {
    fail calls.invalid("The launch date has passed, so its bookings are closed.")
  }

  launch
}
