// What a broker decides about a booking.
import calls { Seen }
import server/backend { Now, Staff, User }
import ../share/mass { Grams, TypedMass }
import ../share/units { kilograms }
import ./access
import ./launches
import ./records { Load, Request, Satellite }
import ./satellites { Booking }
import ./state { State }

// Grants all or part of a request, and closes it. Changes take effect one at a time, so the load
// that's read here is still the load when this is saved.
export mutation grant(
  staff: Staff,
  edit db: State,
  now: Now,
  seen: Seen<Booking>,
  mass: TypedMass,
) {
  user = User.of_staff(staff)
  var satellite = satellites.as_seen(db, user, seen, :decide)
  _ = launches.find_open(db, satellite.launch_id, now)
  check_grant(open_request(satellite), access.load(db, user, satellite.launch_id), mass.units)

  satellite.booked += mass.units
  satellite.request = none
  access.save_satellite(edit db, seen.value.id, satellite)
}

// The rules would all hold if every grant were refused, so this claims exactly when one is allowed.
fn check_grant(request: Request, load: Load, grams: Grams) {
  claim succeeds == (grams <= request.extra and load.booked + grams <= load.capacity)

  if grams > request.extra {
    fail calls.invalid("They only asked for {kilograms(request.extra)}.", field: "mass")
  }

  if grams > load.unbooked() {
    fail calls.invalid("Only {kilograms(load.unbooked())} is unbooked.", field: "mass")
  }
}

export mutation decline(staff: Staff, edit db: State, seen: Seen<Booking>) {
  var satellite = satellites.as_seen(db, User.of_staff(staff), seen, :decide)
  _ = open_request(satellite)

  satellite.request = none
  access.save_satellite(edit db, seen.value.id, satellite)
}

// For a customer who won't fly after all. Their parts stay, and they can ask again.
export mutation cancel_booking(staff: Staff, edit db: State, now: Now, seen: Seen<Booking>) {
  var satellite = satellites.as_seen(db, User.of_staff(staff), seen, :decide)
  _ = launches.find_open(db, satellite.launch_id, now)
  if satellite.booked == 0 {
    fail calls.invalid("That satellite has no booking to cancel.")
  }

  satellite.booked = 0
  satellite.request = none
  access.save_satellite(edit db, seen.value.id, satellite)
}

fn open_request(satellite: Satellite) -> Request {
  satellite.request else fail calls.invalid("There's no open request for that satellite.")
}
