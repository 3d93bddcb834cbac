// These tests break each rule on purpose. The mutations never do, so nothing else would notice if a
// rule were weakened or removed.
import ./launches { day }

// Returns the rule that stops this edit, or "" if none does. Only "broker" is a broker.
fn broken_rule(user_id: Str, make_edit: fn(edit State)) -> Text {
  before = State {}
  role = if user_id == "broker" { Role.broker } else { Role.customer }
  var after = copy before, tx = saved_state.fake_tx(user_id, Moment.epoch(), role.rank())
  make_edit(edit after)
  saved_state.run_rules(before, after, edit tx)
  if tx.broken_rule is some(rule) { "{rule.text()}" } else { "" }
}

test "only a broker can set someone else's name" {
  expect broken_rule(each("ann", "broker"), db => db.names.put("ann", "Ann")) == ""
  expect broken_rule("bo", db => db.names.put("ann", "Ann")).contains("someone else's name")
}

test "only a broker can change a launch" {
  launch = Launch { name: "Dawn", rocket: "Heron", date: day("2027-09-01") }
  expect broken_rule("broker", db => db.launches.put("dawn", launch)) == ""
  expect broken_rule("ann", db => db.launches.put("dawn", launch)).contains("only a broker")
}
