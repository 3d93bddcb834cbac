// What a team does about its own booking. Nothing here looks at the rocket's load, so no answer or
// refusal can tell a customer what the others have booked.
import calls { Seen }
import server/backend { Tx, User }
import ../share/budget
import ../share/mass { Grams, TypedMass }
import ../share/units { kilograms }
import ./access
import ./history
import ./launches
import ./records { Note, Request }
import ./satellites { Booking }
import ./state { State }

export mutation ask_for_more(
  user: User,
  edit db: State,
  edit tx: Tx,
  seen: Seen<Booking>,
  mass: TypedMass,
  reason: Note,
) {
  var satellite = satellites.as_seen(db, user, seen, :act_for_team)
  _ = launches.find_open(db, satellite.launch_id, tx.now)
  if satellite.request is not none {
    fail calls.invalid("You already have a request open. Withdraw that one first.")
  }

  history.record(edit db, tx, seen.value.id, :asked(mass.units), note: reason)
  satellite.request = Request { extra: mass.units, reason, asked_at: tx.now }
  access.save_satellite(edit db, seen.value.id, satellite)
}

export mutation withdraw_request(user: User, edit db: State, edit tx: Tx, seen: Seen<Booking>) {
  var satellite = satellites.as_seen(db, user, seen, :act_for_team)
  request = satellite.request else fail calls.invalid("There's no request to withdraw.")

  history.record(edit db, tx, seen.value.id, :withdrew(request.extra))
  satellite.request = none
  access.save_satellite(edit db, seen.value.id, satellite)
}

// The likely total is worked out here, from the parts and percentages as they're saved now.
export mutation give_back(
  user: User,
  edit db: State,
  edit tx: Tx,
  seen: Seen<Booking>,
  mass: TypedMass,
) {
  id = seen.value.id
  var satellite = satellites.as_seen(db, user, seen, :act_for_team)
  launch = launches.find_open(db, satellite.launch_id, tx.now)
  parts = access.part_list(db, user, id, :act_for_team).parts
  check_give_back(satellite.booked, budget.likely_total(parts, launch.growth), mass.units)

  history.record(edit db, tx, id, :gave_back(mass.units))
  satellite.booked -= mass.units
  access.save_satellite(edit db, id, satellite)
}

// The rules would all hold if every offer were refused, so this claims exactly when one is taken.
fn check_give_back(booked: Grams, likely: Size, grams: Grams) {
  claim succeeds == (booked - grams >= likely)

  spare = booked - likely
  if grams <= spare { return }
  offer = if spare > 0 { "you can give back at most {kilograms(spare)}" } else { "none is spare" }
  fail calls.invalid("Your likely total is {kilograms(likely)}, so {offer}.", field: "mass")
}
