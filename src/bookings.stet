// What a team does about its own booking. Nothing here looks at the rocket's load, so no answer or
// refusal can tell a customer what the others have booked.
import calls { Seen }
import server/backend { Now, User }
import ../share/mass { TypedMass }
import ./access
import ./launches
import ./records { Note, Request }
import ./satellites { Booking }
import ./state { State }

export mutation ask_for_more(
  user: User,
  edit db: State,
  now: Now,
  seen: Seen<Booking>,
  mass: TypedMass,
  reason: Note,
) {
  var satellite = satellites.as_seen(db, user, seen, :act_for_team)
  _ = launches.find_open(db, satellite.launch_id, now)
  if satellite.request is not none {
    fail calls.invalid("You already have a request open. Withdraw that one first.")
  }

  satellite.request = Request { extra: mass.units, reason, asked_at: now }
  access.save_satellite(edit db, seen.value.id, satellite)
}

export mutation withdraw_request(user: User, edit db: State, seen: Seen<Booking>) {
  var satellite = satellites.as_seen(db, user, seen, :act_for_team)
  if satellite.request is none { fail calls.invalid("There's no request to withdraw.") }

  satellite.request = none
  access.save_satellite(edit db, seen.value.id, satellite)
}
