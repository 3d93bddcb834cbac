// Each rocket with all that's on it, which only a broker may see.
import server/backend { Now, Staff, User }
import ./access
import ./launches { Offer }
import ./satellites { Summary }
import ./state { State }

// The satellites are in order of their bookings, largest first.
pub data Manifest { launch: Offer, capacity: Int, booked: Int, satellites: List<Summary> }

export query of_launch(staff: Staff, db: State, now: Now, id: Text) -> Manifest {
  manifest(db, User.of_staff(staff), now, id)
}

// Lists every launch, with the next to fly first and those that have flown last.
export query all(staff: Staff, db: State, now: Now) -> List<Manifest> {
  manifests = db.launches.all().keys().map(id => manifest(db, User.of_staff(staff), now, id))
  manifests.sorted_by(it => (not it.launch.is_open, it.launch.date))
}

fn manifest(db: State, user: User, now: Moment, id: Str) -> Manifest {
  load = access.load(db, user, id)
  aboard =
    db.satellites_on(id).map(satellite_id => satellites.summarize(db, user, now, satellite_id))
  Manifest {
    launch: Offer(id, launches.find(db, id), now),
    capacity: load.capacity,
    booked: load.booked,
    satellites: aboard.sorted_by(it => (-it.booking.booked, it.details.name[..])),
  }
}
