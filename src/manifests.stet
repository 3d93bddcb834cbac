// Each rocket with all that's on it, which only a broker may see.
import server/backend { Now, Staff, User }
import ../share/budget { Budget }
import ../share/mass { Growth }
import ./access
import ./launches { LaunchDetails, Offer }
import ./satellites { Summary }
import ./state { State }

// The satellites are in order of their bookings, largest first.
pub data Manifest {
  launch: Offer,
  details: LaunchDetails,
  capacity: Int,
  booked: Int,
  satellites: List<Summary>,
}

export query of_launch(staff: Staff, db: State, now: Now, id: Text) -> Manifest {
  manifest(db, User.of_staff(staff), now, id)
}

// Lists every launch, with the next to fly first and those that have flown last.
export query all(staff: Staff, db: State, now: Now) -> List<Manifest> {
  manifests = db.launches.all().keys().map(id => manifest(db, User.of_staff(staff), now, id))
  manifests.sorted_by(it => (not it.launch.is_open, it.launch.date))
}

pub data Impact { key id: Text, name: Text, budget: Budget }

// Works out each booked satellite's budget under other percentages, with the least spare first.
export query try_growth(staff: Staff, db: State, id: Text, growth: Growth) -> List<Impact> {
  user = User.of_staff(staff)
  var impacts = List<Impact>()
  for satellite_id in db.satellites_on(id) {
    satellite = access.satellite(db, user, satellite_id, :see)
    if satellite.booked == 0 { continue }
    parts = access.part_list(db, user, satellite_id, :see).parts
    budget = Budget(parts, growth, satellite.booked)
    impacts.push(Impact { id: satellite_id, name: satellite.name, budget })
  }

  impacts.sorted_by(impact => impact.budget.spare())
}

fn manifest(db: State, user: User, now: Moment, id: Str) -> Manifest {
  (launch, load) = (launches.find(db, id), access.load(db, user, id))
  aboard =
    db.satellites_on(id).map(satellite_id => satellites.summarize(db, user, now, satellite_id))
  Manifest {
    launch: Offer(id, launch, now),
    details: LaunchDetails(launch, load),
    capacity: load.capacity,
    booked: load.booked,
    satellites: aboard.sorted_by(it => (-it.booking.booked, it.details.name[..])),
  }
}
