// These tests break each rule on purpose. The mutations never do, so nothing else would notice if a
// rule were weakened or removed.
import ../share/mass { Growth, usual_growth }
import ../share/part { Part, PartDetails }
import ./launches { day }

const dawn = Launch { name: "Dawn", rocket: "Heron", date: day("2027-09-01"), growth: usual_growth }
const request = Request { extra: 500, reason: "", asked_at: Moment.epoch() }

const kite = Satellite {
  name: "Kite",
  customer: "Ann's lab",
  launch_id: "dawn",
  booked: 2000,
  request,
}

const entry = Entry { at: Moment.epoch(), user_id: "ann", event: :asked(500), note: "" }
const seat = Seat { email: "someone@example.com" }
const no_growth = Growth { estimated: 0, calculated: 0, weighed: 0 }

// The moment at which Dawn closes.
const midnight = day("2027-09-02").start_of_day()

// Ann is Kite's team. It needs 1,202 g and has 2,000 g booked, and she has asked for 500 g more.
fn sample_state() -> State {
  var db = State {}
  db.launches.put("dawn", dawn)
  force(edit db, kite)
  db.teams.put(("ann", "kite"), seat)
  battery = Part { number: 1, details: PartDetails { name: "Battery", grams_each: 1001 } }
  db.part_lists.put("kite", Private("kite", PartList { parts: [battery], last_number: 1 }))
  db
}

// Saves Kite, with a load and a history that match, and with none of the mutations' checks.
fn force(edit db: State, satellite: Satellite) {
  db.satellites.put("kite", Private("kite", satellite))
  db.loads.put("dawn", Private(brokers, Load { capacity: 9000, booked: satellite.booked }))
  db.history.put(("kite", db.history.count_under("kite") + 1), Private("kite", entry))
}

// Returns the rule that stops this edit, or "" if none does. Only "broker" is a broker.
fn broken_rule(user_id: Str, now: Moment = Moment.epoch(), make_edit: fn(edit State)) -> Text {
  before = sample_state()
  role = if user_id == "broker" { Role.broker } else { Role.customer }
  var after = copy before, tx = saved_state.fake_tx(user_id, now, role.rank())
  make_edit(edit after)
  saved_state.run_rules(before, after, edit tx)
  if tx.broken_rule is some(rule) { "{rule.text()}" } else { "" }
}

test "only a broker can set someone else's name" {
  expect broken_rule(each("ann", "broker"), db => db.names.put("ann", "Ann")) == ""
  expect broken_rule("bo", db => db.names.put("ann", "Ann")).contains("someone else's name")
}

test "only a broker can change a launch" {
  launch = Launch { ..dawn, growth: no_growth }
  expect broken_rule("broker", db => db.launches.put("dawn", launch)) == ""
  expect broken_rule("ann", db => db.launches.put("dawn", launch)).contains("only a broker")

  larger = Private(brokers, Load { capacity: 9001, booked: 2000 })
  expect broken_rule("broker", db => db.loads.put("dawn", larger)) == ""
  expect broken_rule("ann", db => db.loads.put("dawn", larger)).contains("only a broker")
}

test "a closed launch's percentages are fixed, even by a change that opens it again" {
  launch = Launch { ..dawn, growth: no_growth, date: each(dawn.date, day("2027-10-01")) }
  expect broken_rule("broker", midnight - 1ms, db => db.launches.put("dawn", launch)) == ""
  expect broken_rule("broker", midnight, db => db.launches.put("dawn", launch)).contains("fixed")
}

test "a launch is never given a date that has passed" {
  (id, slipped) = (each("dawn", "dusk"), Launch { ..dawn, date: day("2027-09-02") })
  expect broken_rule("broker", midnight, db => db.launches.put(id, slipped)) == ""
  expect broken_rule("broker", midnight + 24h, db => db.launches.put(id, slipped))
    .contains("has passed")

  renamed = Launch { ..dawn, name: "Noon" }
  expect broken_rule("broker", midnight, db => db.launches.put("dawn", renamed)) == ""
}

test "a launch that has satellites isn't removed" {
  expect broken_rule("broker", db => db.launches.remove("dawn")).contains("has satellites")
}

test "only a broker can change a satellite's team" {
  expect broken_rule("ann", db => db.teams.remove(("ann", "kite"))).contains("team")
  expect broken_rule("broker", db => db.teams.put(("bo", "kite"), seat)) == ""
  expect broken_rule(each("ann", "bo"), db => db.teams.put(("bo", "kite"), seat)).contains("team")
}

test "nobody can change another customer's satellite" {
  renamed = Private("kite", Satellite { ..kite, name: "Hawk" })
  expect broken_rule("ann", db => db.satellites.put("kite", renamed)) == ""
  expect broken_rule("bo", db => db.satellites.put("kite", renamed)).contains("another customer's")
}

test "a broker can't start, rename or delete a satellite" {
  renamed = each(Satellite { ..kite, name: "Hawk" }, Satellite { ..kite, customer: "Bo's lab" })
  hawk = Private("hawk", Satellite { ..kite, booked: 0, request: none })
  for rule in [
    broken_rule("broker", db => db.satellites.put("kite", Private("kite", renamed))),
    broken_rule("broker", db => db.satellites.put("hawk", hawk)),
    broken_rule("broker", db => db.satellites.remove("kite")),
  ] {
    expect rule.contains("start, rename or delete")
  }
}

test "a satellite that has a booking isn't deleted" {
  expect broken_rule("ann", db => db.satellites.remove("kite")).contains("has a booking")
}

test "only its team can change a satellite's parts" {
  list = Private("kite", PartList { last_number: 9 })
  expect broken_rule("ann", db => db.part_lists.put("kite", list)) == ""
  expect broken_rule(each("bo", "broker"), db => db.part_lists.put("kite", list)).contains("parts")
}

test "a satellite never moves to another launch" {
  moved = Satellite { ..kite, launch_id: "dusk" }
  expect broken_rule("ann", db => force(edit db, moved)).contains("another launch")
}

test "only its team can ask for mass for a satellite" {
  greedy = Satellite { ..kite, request: Request { ..request, extra: 900 } }
  expect broken_rule("ann", db => force(edit db, greedy)) == ""
  expect broken_rule("broker", db => force(edit db, greedy)).contains("only its team")
}

test "a booking only grows when a broker grants a request" {
  granted = Satellite { ..kite, booked: 2500, request: none }
  expect broken_rule("broker", db => force(edit db, granted)) == ""
  expect broken_rule("ann", db => force(edit db, granted)).contains("only grows")
  for wrong in [Satellite { ..granted, booked: 2501 }, Satellite { ..granted, request }] {
    expect broken_rule("broker", db => force(edit db, wrong)).contains("only grows")
  }
}

test "nobody gives back mass that their likely total needs" {
  expect broken_rule("ann", db => force(edit db, Satellite { ..kite, booked: 1202 })) == ""
  expect broken_rule("broker", db => force(edit db, Satellite { ..kite, booked: 0 })) == ""
  (who, booked) = each(("ann", 1201), ("ann", 0), ("broker", 1500))
  expect broken_rule(who, db => force(edit db, Satellite { ..kite, booked })).contains("gives back")
}

test "no booking changes or is asked for after its launch day" {
  granted = Satellite { ..kite, booked: 2500, request: none }
  expect broken_rule("broker", midnight - 1ms, db => force(edit db, granted)) == ""
  expect broken_rule("broker", midnight, db => force(edit db, granted)).contains("launch day")

  greedy = Satellite { ..kite, request: Request { ..request, extra: 900 } }
  expect broken_rule("ann", midnight, db => force(edit db, greedy)).contains("launch day")
}

test "a rocket's load is the sum of its bookings" {
  emptied = Private(brokers, Load { capacity: 9000 })
  expect broken_rule("broker", db => db.loads.put("dawn", emptied)).contains("sum of its bookings")
}

test "each change to a booking is added to its history, which is never rewritten" {
  unrecorded = broken_rule("ann", db => {
    force(edit db, Satellite { ..kite, booked: 1500 })
    db.history.remove(("kite", 2))
  })

  expect unrecorded.contains("added to its history")
  expect broken_rule("broker", db => db.history.remove(("kite", 1))).contains("rewritten")
}
