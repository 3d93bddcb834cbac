// What a broker decides about a booking, or about a satellite that has none.
import calls { Seen }
import server/backend { Staff, Tx, User }
import server/private_rows { Private }
import ../share/mass { Grams, TypedMass }
import ../share/units { kilograms }
import ./access
import ./history
import ./launches
import ./records { Launch, Load, Note, Request, Satellite }
import ./satellites { Booking }
import ./state { State }
import ./trends

// Grants all or part of a request, and closes it. Changes take effect one at a time, so the load
// that's read here is still the load when this is saved.
export mutation grant(
  staff: Staff,
  edit db: State,
  edit tx: Tx,
  seen: Seen<Booking>,
  mass: TypedMass,
  note: Note = "",
) {
  user = User.of_staff(staff)
  var satellite = satellites.as_seen(db, user, seen, :decide)
  _ = launches.find_open(db, satellite.launch_id, tx.now)
  request = open_request(satellite)
  check_grant(request, access.load(db, user, satellite.launch_id), mass.units)

  history.record(edit db, tx, seen.value.id, :granted(mass.units, request.extra), note: note)
  satellite.booked += mass.units
  satellite.request = none
  access.save_satellite(edit db, seen.value.id, satellite)
}

// The rules would all hold if every grant were refused, so this claims exactly when one is allowed.
fn check_grant(request: Request, load: Load, grams: Grams) {
  claim succeeds == (grams <= request.extra and load.booked + grams <= load.capacity)

  if grams > request.extra {
    fail calls.invalid("They only asked for {kilograms(request.extra)}.", field: "mass")
  }

  if grams > load.unbooked() {
    fail calls.invalid("Only {kilograms(load.unbooked())} is unbooked.", field: "mass")
  }
}

export mutation decline(
  staff: Staff,
  edit db: State,
  edit tx: Tx,
  seen: Seen<Booking>,
  note: Note = "",
) {
  var satellite = satellites.as_seen(db, User.of_staff(staff), seen, :decide)
  request = open_request(satellite)

  history.record(edit db, tx, seen.value.id, :declined(request.extra), note: note)
  satellite.request = none
  access.save_satellite(edit db, seen.value.id, satellite)
}

// For a customer who won't fly after all. Their parts stay, and they can ask again.
export mutation cancel_booking(
  staff: Staff,
  edit db: State,
  edit tx: Tx,
  seen: Seen<Booking>,
  note: Note = "",
) {
  var satellite = satellites.as_seen(db, User.of_staff(staff), seen, :decide)
  _ = launches.find_open(db, satellite.launch_id, tx.now)
  if satellite.booked == 0 {
    fail calls.invalid("That satellite has no booking to cancel.")
  }

  history.record(edit db, tx, seen.value.id, :canceled(satellite.booked), note: note)
  satellite.booked = 0
  satellite.request = none
  access.save_satellite(edit db, seen.value.id, satellite)
}

// For a satellite that's running late. Its whole booking goes with it, so that has to fit, but its
// open request and its likely total needn't.
export mutation move_satellite(
  staff: Staff,
  edit db: State,
  edit tx: Tx,
  seen: Seen<Booking>,
  launch_id: Text,
  note: Note = "",
) {
  (user, id) = (User.of_staff(staff), seen.value.id)
  satellite = satellites.as_seen(db, user, seen, :decide)
  if launch_id == satellite.launch_id { fail calls.invalid("It's already on that launch.") }
  (from, to) = (launches.find(db, satellite.launch_id), launches.find_open(db, launch_id, tx.now))
  check_move(satellite.booked, from, to, access.load(db, user, launch_id), tx.now)

  spec was = from.growth
  spec growth = to.growth
  history.record(edit db, tx, id, :moved(from.name, to.name, to.growth), note: note)
  access.save_move(edit db, id, launch_id)
  trends.record_growth(edit db, user, tx.now, id, from.growth, to.growth)

  // Without these steps, the proof that a move keeps the rules reaches the search's limit.
  spec moved = Satellite { ..satellite, launch_id }
  prove db.satellites.differs_only_at(old db.satellites, id)
  prove identical(db.satellites.row(id), some(Private(id, moved)))
  prove identical((old db).satellites.row(id), some(Private(id, satellite)))
  prove state.keeps_trends_true(old db, db, id, tx.now) by {
    trends.moving_keeps_the_rules(old db, db, tx.now, id, was, growth)
  }
}

fn check_move(booked: Grams, from: Launch, to: Launch, load: Load, now: Moment) {
  claim succeeds == (booked == 0 or (from.is_open(now) and load.booked + booked <= load.capacity))

  if booked > 0 and not from.is_open(now) {
    fail calls.invalid(
      "The date of {from.name} has passed, so its bookings are closed. Give it a new date first."
    )
  }

  if booked > load.unbooked() {
    fail calls.invalid(
      "It has {kilograms(booked)} booked, and only {kilograms(load.unbooked())} is unbooked on {to.name}."
    )
  }
}

// What a broker saw of a satellite when they chose to delete it. Mass may have been granted and
// given back since then, which leaves the booking as it was, and only shows in the history.
pub data Deletion { booking: Booking, history_size: Int }

export mutation delete_satellite(staff: Staff, edit db: State, seen: Seen<Deletion>) {
  id = seen.value.booking.id
  satellite = access.satellite(db, User.of_staff(staff), id, :decide)
  seen.check_unchanged(Deletion {
    booking: Booking(id, satellite),
    history_size: db.history.count_under(id),
  })

  if satellite.booked > 0 {
    fail calls.invalid("It has mass booked, so it can't be deleted.")
  }

  satellites.erase(edit db, id)
}

fn open_request(satellite: Satellite) -> Request {
  satellite.request else fail calls.invalid("There's no open request for that satellite.")
}
