// These tests break each rule on purpose. The mutations never do, so nothing else would notice if a
// rule were weakened or removed.
import ../share/mass { Growth, usual_growth }
import ./launches { day }

const dawn = Launch { name: "Dawn", rocket: "Heron", date: day("2027-09-01"), growth: usual_growth }
const kite = Satellite { name: "Kite", customer: "Ann's lab", launch_id: "dawn" }
const seat = Seat { since: Moment.epoch() }

// Ann is Kite's team.
fn sample_state() -> State {
  var db = State {}
  db.launches.put("dawn", dawn)
  db.satellites.put("kite", Private("kite", kite))
  db.teams.put(("ann", "kite"), seat)
  db
}

// Returns the rule that stops this edit, or "" if none does. Only "broker" is a broker.
fn broken_rule(user_id: Str, make_edit: fn(edit State)) -> Text {
  before = sample_state()
  role = if user_id == "broker" { Role.broker } else { Role.customer }
  var after = copy before, tx = saved_state.fake_tx(user_id, Moment.epoch(), role.rank())
  make_edit(edit after)
  saved_state.run_rules(before, after, edit tx)
  if tx.broken_rule is some(rule) { "{rule.text()}" } else { "" }
}

test "only a broker can set someone else's name" {
  expect broken_rule(each("ann", "broker"), db => db.names.put("ann", "Ann")) == ""
  expect broken_rule("bo", db => db.names.put("ann", "Ann")).contains("someone else's name")
}

test "only a broker can change a launch" {
  launch = Launch { ..dawn, growth: Growth { estimated: 0, calculated: 0, weighed: 0 } }
  expect broken_rule("broker", db => db.launches.put("dawn", launch)) == ""
  expect broken_rule("ann", db => db.launches.put("dawn", launch)).contains("only a broker")
}

test "only a broker can add someone to a satellite's team" {
  expect broken_rule("broker", db => db.teams.put(("bo", "kite"), seat)) == ""
  expect broken_rule(each("ann", "bo"), db => db.teams.put(("bo", "kite"), seat)).contains("team")
}

test "nobody can change another customer's satellite" {
  renamed = Private("kite", Satellite { ..kite, name: "Hawk" })
  expect broken_rule("ann", db => db.satellites.put("kite", renamed)) == ""
  expect broken_rule("bo", db => db.satellites.put("kite", renamed)).contains("another customer's")
}
