// The launches that the broker offers.
import calls
import time
import server/backend { Now, Staff, Tx, User }
import server/private_rows { Private }
import ../share/mass { Growth, TypedMass, usual_growth }
import ./records { Launch, Load, Name }
import ./state { State }

pub data LaunchDetails { name: Name, rocket: Name, date: time.Date, capacity: TypedMass }

// A launch as any customer may see it.
pub data Offer {
  key id: Text,
  name: Text,
  rocket: Text,
  date: time.Date,
  growth: Growth,
  is_open: Bool,
}

pub fn Offer.new(id: Str, launch: Launch, now: Moment) -> Offer {
  Launch { name, rocket, date, growth } = launch
  Offer { id, name, rocket, date, growth, is_open: launch.is_open(now) }
}

// Lists the launches that haven't left yet, soonest first.
export query offers(_user: User, db: State, now: Now) -> List<Offer> {
  every_launch = db.launches.all().map(row => Offer(row.key(), row.value(), now))
  every_launch.filter(offer => offer.is_open).sorted_by(offer => offer.date)
}

export mutation add(_: Staff, edit db: State, edit tx: Tx, details: LaunchDetails) -> Text {
  LaunchDetails { name, rocket, date, capacity } = details
  if date < time.date(tx.now) { fail calls.invalid("That date has passed.", field: "date") }
  id = tx.new_id()
  db.launches.insert(id, Launch { name, rocket, date, growth: usual_growth })
  db.loads.insert(id, Private(state.brokers, Load { capacity: capacity.units }))
  id
}

pub fn find(db: State, id: Str) -> Launch {
  db.launches.get(id) else fail calls.not_found("That launch can't be found.")
}

// Finds a launch whose bookings can still change.
pub fn find_open(db: State, id: Str, now: Moment) -> Launch {
  launch = find(db, id)
  if not launch.is_open(now) {
    fail calls.invalid("The launch date has passed, so its bookings are closed.")
  }

  launch
}
