// These tests break each rule on purpose. The mutations never do, so nothing else would notice if a
// rule were weakened or removed.
import ../share/mass { Grams, Growth, usual_growth }
import ../share/part { Part, PartDetails }
import ./clock { day }

const dawn = Launch { name: "Dawn", rocket: "Heron", date: day("2027-09-01"), growth: usual_growth }
const request = Request { extra: 500, reason: "", asked_at: Moment.epoch() }

const kite = Satellite {
  name: "Kite",
  customer: "Ann's lab",
  launch_id: "dawn",
  booked: 2000,
  request,
}

const settled = Satellite { ..kite, request: none }
const first_point = Point { day: day("1970-01-01"), listed: 1001, likely: 1202 }
const seat = Seat { email: "someone@example.com" }
const no_growth = Growth { estimated: 0, calculated: 0, weighed: 0 }

// The moment at which Dawn closes.
const midnight = day("2027-09-02").start_of_day()

// Ann is Kite's team. It needs 1,202 g and has 2,000 g booked, and unless it's `settled`, she has
// asked for 500 g more. If it has nothing booked, it never had.
fn sample_state(satellite: Satellite) -> State {
  var db = State {}
  db.launches.put("dawn", dawn)
  force(edit db, satellite)
  answer: Event = if satellite.booked > 0 {
    :granted(satellite.booked, 2000)
  } else {
    :declined(2000)
  }

  add_entry(edit db, "broker", answer)
  db.teams.put(("ann", "kite"), seat)
  battery = Part { number: 1, details: PartDetails { name: "Battery", grams_each: 1001 } }
  db.part_lists.put("kite", Private("kite", PartList { parts: [battery], last_number: 1 }))
  db.trends.put("kite", Private("kite", Trend {
    points: [first_point],
    updated_on: first_point.day,
  }))

  db
}

// Saves Kite, with a load that matches, and with none of the mutations' checks.
fn force(edit db: State, satellite: Satellite) {
  db.satellites.put("kite", Private("kite", satellite))
  db.loads.put("dawn", Private(brokers, Load { capacity: 9000, booked: satellite.booked }))
}

fn add_entry(edit db: State, user_id: Str, event: Event, at: Moment = Moment.epoch()) {
  entry = Entry { at, user_id, event, note: "" }
  db.history.put(("kite", db.history.count_under("kite") + 1), Private("kite", entry))
}

// Returns the first rule that stops this edit, or "" if none does. Only "broker" is a broker.
fn broken_rule(
  user_id: Str,
  now: Moment = Moment.epoch(),
  start: Satellite = kite,
  make_edit: fn(edit State),
) -> Text {
  broken_from(sample_state(start), user_id, now, make_edit)
}

fn broken_from(before: State, user_id: Str, now: Moment, make_edit: fn(edit State)) -> Text {
  role = if user_id == "broker" { Role.broker } else { Role.customer }
  var after = copy before, tx = saved_state.fake_tx(user_id, now, role.rank())
  make_edit(edit after)
  saved_state.run_rules(before, after, edit tx)
  if tx.broken_rule is some(rule) { "{rule.text()}" } else { "" }
}

// The same, for an edit that saves Kite and adds an entry to its history.
fn broken_by(
  user_id: Str,
  satellite: Satellite,
  event: Event,
  now: Moment = Moment.epoch(),
  start: Satellite = kite,
) -> Text {
  broken_rule(user_id, now, start, db => {
    force(edit db, satellite)
    add_entry(edit db, user_id, event, now)
  })
}

fn set_growth(edit db: State, launch: Launch, now: Moment = Moment.epoch()) {
  db.launches.put("dawn", launch)
  add_entry(edit db, "broker", :set_growth(launch.growth), now)
  plot(edit db, Point { day: time.date(now), listed: 1001, likely: 1001 }, first_point.day)
}

// Puts a point after Kite's first, or in its place if they're for the same day.
fn plot(edit db: State, point: Point, updated_on: time.Date?) {
  points: List<Point> = if point.day == first_point.day { [point] } else { [first_point, point] }
  db.trends.put("kite", Private("kite", Trend { points, updated_on }))
}

test "only a broker can set someone else's name" {
  expect broken_rule(each("ann", "broker"), db => db.names.put("ann", "Ann")) == ""
  expect broken_rule("bo", db => db.names.put("ann", "Ann")).contains("someone else's name")
}

test "only a broker can change a launch" {
  launch = Launch { ..dawn, growth: no_growth }
  expect broken_rule("broker", db => set_growth(edit db, launch)) == ""
  expect broken_rule("ann", db => db.launches.put("dawn", launch)).contains("only a broker")

  larger = Private(brokers, Load { capacity: 9001, booked: 2000 })
  expect broken_rule("broker", db => db.loads.put("dawn", larger)) == ""
  expect broken_rule("ann", db => db.loads.put("dawn", larger)).contains("only a broker")
}

test "a closed launch's percentages are fixed, even by a change that opens it again" {
  launch = Launch { ..dawn, growth: no_growth, date: each(dawn.date, day("2027-10-01")) }
  in_time = midnight - 1ms
  expect broken_rule("broker", in_time, db => set_growth(edit db, launch, in_time)) == ""
  expect broken_rule("broker", midnight, db => set_growth(edit db, launch, midnight))
    .contains("fixed")
}

test "a launch is never given a date that has passed" {
  (id, slipped) = (each("dawn", "dusk"), Launch { ..dawn, date: day("2027-09-02") })
  expect broken_rule("broker", midnight, db => db.launches.put(id, slipped)) == ""
  expect broken_rule("broker", midnight + 24h, db => db.launches.put(id, slipped))
    .contains("has passed")

  renamed = Launch { ..dawn, name: "Noon" }
  expect broken_rule("broker", midnight, db => db.launches.put("dawn", renamed)) == ""
}

test "a launch that has satellites isn't removed" {
  expect broken_rule("broker", db => db.launches.remove("dawn")).contains("has satellites")
}

test "only a broker can change a satellite's team" {
  expect broken_rule("ann", db => db.teams.remove(("ann", "kite"))).contains("team")
  expect broken_rule("broker", db => db.teams.put(("bo", "kite"), seat)) == ""
  expect broken_rule(each("ann", "bo"), db => db.teams.put(("bo", "kite"), seat)).contains("team")
  expect broken_rule("bo", db => db.teams.put(("bo", "unborn"), seat)).contains("team")
}

test "nobody can change another customer's satellite" {
  renamed = Private("kite", Satellite { ..kite, name: "Hawk" })
  expect broken_rule("ann", db => db.satellites.put("kite", renamed)) == ""
  expect broken_rule("bo", db => db.satellites.put("kite", renamed)).contains("another customer's")
}

test "a broker can't start or rename a satellite" {
  renamed = each(Satellite { ..kite, name: "Hawk" }, Satellite { ..kite, customer: "Bo's lab" })
  hawk = Private("hawk", Satellite { ..kite, booked: 0, request: none })
  for rule in [
    broken_rule("broker", db => db.satellites.put("kite", Private("kite", renamed))),
    broken_rule("broker", db => db.satellites.put("hawk", hawk)),
  ] {
    expect rule.contains("start or rename")
  }
}

// Kite has a booking, so it isn't counted.
test "nobody starts a satellite while they have too many with no booking" {
  count = each(100, 101)
  rule = broken_rule("ann", db => {
    for i in 0..count {
      id: Text = "dove {i}"
      db.satellites.put(id, Private(id, Satellite { ..settled, booked: 0 }))
      db.teams.put(("ann", id), seat)
    }
  })

  expect if count == 100 { rule == "" } else { rule.contains("too many with no booking") }
}

test "a satellite that has a booking isn't deleted" {
  expect broken_rule(each("ann", "broker"), erase_kite).contains("has a booking")
}

type Leftover = parts | trend | history | team

test "a satellite's parts, trend, history and team are deleted with it" {
  left = each(
    none,
    some(Leftover.parts),
    some(Leftover.trend),
    some(Leftover.history),
    some(Leftover.team),
  )
  rule = broken_rule(each("ann", "broker"), start: Satellite { ..kite, booked: 0 }, db => {
    db.satellites.remove("kite")
    if left != :parts { db.part_lists.remove("kite") }
    if left != :trend { db.trends.remove("kite") }
    if left != :history { db.history.remove(("kite", 1)) }
    if left != :team { db.teams.remove(("ann", "kite")) }
  })

  expect if left is none { rule == "" } else { rule.contains("deleted with it") }
}

fn erase_kite(edit db: State) {
  db.satellites.remove("kite")
  db.part_lists.remove("kite")
  db.trends.remove("kite")
  _ = db.history.remove_range(:under("kite"))
  db.teams.remove(("ann", "kite"))
}

test "no customer removes the record of a booking" {
  var before = sample_state(kite)
  force(edit before, Satellite { ..settled, booked: 0 })
  (who, ending) = each(("ann", Event.gave_back(2000)), ("broker", Event.canceled(2000)))
  add_entry(edit before, who, ending)
  expect broken_from(before, "ann", Moment.epoch(), erase_kite).contains("record of a booking")
  expect broken_from(before, "broker", Moment.epoch(), erase_kite) == ""
}

test "another customer can't delete a satellite" {
  expect broken_rule("bo", start: Satellite { ..kite, booked: 0 }, erase_kite)
    .contains("another customer's")
}

test "only its team can change a satellite's parts" {
  list = Private("kite", PartList { last_number: 9 })
  rule = broken_rule("ann", db => {
    db.part_lists.put("kite", list)
    plot(edit db, Point { ..first_point, listed: 0, likely: 0 }, first_point.day)
  })

  expect rule == ""
  expect broken_rule(each("bo", "broker"), db => db.part_lists.put("kite", list)).contains("parts")
  expect broken_rule(each("bo", "broker"), db => db.part_lists.remove("kite")).contains("parts")
}

test "only its team can ask for mass for a satellite" {
  expect broken_by("ann", kite, :asked(500), start: settled) == ""
  expect broken_by("broker", kite, :asked(500), start: settled).contains("only its team")
  greedy = Satellite { ..kite, request: Request { ..request, extra: 900 } }
  expect broken_rule("broker", db => force(edit db, greedy)).contains("only its team")
}

test "a booking only grows when a broker grants a request" {
  granted = Satellite { ..kite, booked: 2500, request: none }
  expect broken_by("broker", granted, :granted(500, 500)) == ""
  expect broken_rule("ann", db => force(edit db, granted)).contains("only grows")
  for wrong in [Satellite { ..granted, booked: 2501 }, Satellite { ..granted, request }] {
    expect broken_rule("broker", db => force(edit db, wrong)).contains("only grows")
  }
}

test "nobody gives back mass that their likely total needs" {
  expect broken_by("ann", Satellite { ..kite, booked: 1202 }, :gave_back(798)) == ""
  expect broken_by("broker", Satellite { ..settled, booked: 0 }, :canceled(2000)) == ""
  (who, booked) = each(("ann", 1201), ("ann", 0), ("broker", 1500))
  expect broken_rule(who, db => force(edit db, Satellite { ..kite, booked })).contains("gives back")
}

test "no booking changes or is asked for after its launch day" {
  granted = Satellite { ..kite, booked: 2500, request: none }
  expect broken_by("broker", granted, :granted(500, 500), midnight - 1ms) == ""
  expect broken_rule("broker", midnight, db => force(edit db, granted)).contains("launch day")

  greedy = Satellite { ..kite, request: Request { ..request, extra: 900 } }
  expect broken_rule("ann", midnight, db => force(edit db, greedy)).contains("launch day")
}

test "a rocket's load is the sum of its bookings" {
  emptied = Private(brokers, Load { capacity: 9000 })
  expect broken_rule("broker", db => db.loads.put("dawn", emptied)).contains("sum of its bookings")
}

test "each change to a booking, a request or the percentages is added to its history" {
  changed = each(Satellite { ..kite, booked: 1500 }, settled)
  expect broken_rule("ann", db => force(edit db, changed)).contains("added to its history")

  launch = Launch { ..dawn, growth: no_growth }
  expect broken_rule("broker", db => db.launches.put("dawn", launch))
    .contains("each satellite's history")
}

test "a history is never rewritten" {
  expect broken_rule("broker", db => db.history.remove(("kite", 1))).contains("rewritten")
  amended = Entry { at: Moment.epoch(), user_id: "broker", event: :granted(2000, 2000), note: "Oh" }
  expect broken_rule("broker", db => db.history.put(("kite", 1), Private("kite", amended)))
    .contains("rewritten")
}

// Who does it, Kite before and after, and the one event that's true of that.
const steps: List<(Text, Satellite, Satellite, Event)> = [
  ("ann", settled, kite, :asked(500)),
  ("ann", kite, settled, :withdrew(500)),
  ("broker", kite, settled, :declined(500)),
  ("broker", kite, Satellite { ..settled, booked: 2300 }, :granted(300, 500)),
  ("ann", kite, Satellite { ..kite, booked: 1700 }, :gave_back(300)),
  ("broker", kite, Satellite { ..settled, booked: 0 }, :canceled(2000)),
]

fn sample_events() -> List<Event> {
  var events: List<Event> = [:set_growth(no_growth), :set_growth(usual_growth)]
  events.push(:moved("Dawn", "Dawn", usual_growth))
  for grams in [Grams(0), 299, 300, 301, 500, 2000] {
    events += [
      :asked(grams),
      :withdrew(grams),
      :declined(grams),
      :gave_back(grams),
      :canceled(grams),
    ]
    events += [:granted(grams, 500), :granted(300, grams)]
  }

  events
}

test "an entry of the wrong kind or amount is refused" {
  (who, start, changed, true_event) = steps[each(0..steps.size)]
  expect broken_by(who, changed, true_event, start: start) == ""
  for event in sample_events().filter(it => it != true_event) {
    expect broken_by(who, changed, event, start: start).contains("just what happened")
  }
}

test "an entry for something that didn't happen is refused" {
  (who, start) = (each("ann", "bo", "broker"), each(kite, settled))
  for event in sample_events() {
    expect broken_by(who, start, event, start: start).contains("just what happened")
  }
}

test "an open request can't be replaced, or outlast a canceled booking" {
  greedy = Satellite { ..kite, request: Request { ..request, extra: 900 } }
  expect broken_by("ann", greedy, :asked(900)).contains("just what happened")
  expect broken_by("broker", Satellite { ..kite, booked: 0 }, :canceled(2000))
    .contains("just what happened")
}

test "an entry has the name of whoever made the change, its time, its satellite and the next number" {
  entry = Entry { at: Moment.epoch(), user_id: "ann", event: :withdrew(500), note: "" }
  (number, row) = each(
    (3, Private("kite", entry)),
    (2, Private("hawk", entry)),
    (2, Private("kite", Entry { ..entry, user_id: "broker" })),
    (2, Private("kite", Entry { ..entry, at: midnight })),
  )

  rule = broken_rule("ann", db => {
    force(edit db, settled)
    add_entry(edit db, "ann", :withdrew(500))
    db.history.put(("kite", number), row)
  })

  expect rule.contains("just what happened")
}

// No change gets past the rules above to reach this one, so it's tried by itself.
test "a booking is what its history adds up to" {
  before = sample_state(kite)
  booked = each(899, 900, 901)
  var after = copy before
  force(edit after, Satellite { ..kite, booked })
  for event in [
    Event.gave_back(300), :canceled(1700), :asked(950), :granted(900, 950), :declined(7),
  ] {
    add_entry(edit after, "ann", event)
  }

  expect histories_add_up(before, after) == (booked == 900)
}

// ## Trends

// The day after Kite's first point.
const next_day = day("1970-01-02")

// What an update on that day gives, if Kite's parts are as they were.
const second_point = Point { ..first_point, day: next_day }

fn broken_next_day(user_id: Str, make_edit: fn(edit State)) -> Text {
  broken_rule(user_id, next_day.start_of_day(), kite, make_edit)
}

test "each change to a satellite's parts is an update in its trend" {
  emptied = Point { day: next_day, listed: 0, likely: 0 }
  (point, updated_on) = each(
    (emptied, next_day),
    (emptied, first_point.day),
    (second_point, next_day),
    (first_point, first_point.day),
    (Point { ..emptied, day: first_point.day }, next_day),
  )

  rule = broken_next_day("ann", db => {
    db.part_lists.put("kite", Private("kite", PartList {}))
    plot(edit db, point, updated_on)
  })

  is_right = (point, updated_on) == (emptied, next_day)
  expect if is_right { rule == "" } else { rule.contains("an update in its trend") }
}

test "new percentages add a point to each trend that they move, and aren't an update" {
  (launch, now) = (Launch { ..dawn, growth: no_growth }, next_day.start_of_day())
  expect broken_next_day("broker", db => set_growth(edit db, launch, now)) == ""
  (point, updated_on, reason) = each(
    (first_point, first_point.day, "each trend that they move"),
    (second_point, first_point.day, "each trend that they move"),
    (Point { ..second_point, likely: 1001 }, next_day, "only changes for an update"),
  )

  rule = broken_next_day("broker", db => {
    set_growth(edit db, launch, now)
    plot(edit db, point, updated_on)
  })

  expect rule.contains(reason)
}

test "only its team can add a point that nothing has moved, and it has to be true" {
  expect broken_next_day("ann", db => plot(edit db, second_point, next_day)) == ""
  (who, point, updated_on) = each(
    ("bo", second_point, next_day),
    ("broker", second_point, next_day),
    ("broker", second_point, first_point.day),
    ("ann", second_point, first_point.day),
    ("ann", Point { ..second_point, listed: 1000 }, next_day),
    ("ann", Point { ..second_point, likely: 1201 }, next_day),
  )

  expect broken_next_day(who, db => plot(edit db, point, updated_on))
    .contains("only changes for an update")
}

test "a trend's points from earlier days are never changed, removed or made up" {
  points: List<Point> = each(
    [second_point],
    [Point { ..first_point, likely: 1201 }, second_point],
    [Point { ..first_point, day: day("1969-12-31") }, first_point, second_point],
  )

  trend = Private("kite", Trend { points, updated_on: next_day })
  expect broken_next_day("ann", db => db.trends.put("kite", trend)).contains("earlier days")
  expect broken_next_day(each("ann", "broker"), db => db.trends.remove("kite"))
    .contains("earlier days")
}

// ## Moves

const dusk = Launch { ..dawn, name: "Dusk", growth: no_growth }
const kite_on_dusk = Satellite { ..kite, launch_id: "dusk" }
const to_dusk = Event.moved("Dawn", "Dusk", no_growth)

// Moves Kite to Dusk just as it should be moved, and then makes a slip.
fn broken_move(
  user_id: Str = "broker",
  now: Moment = Moment.epoch(),
  start: Satellite = kite,
  launch: Launch = dusk,
  slip: fn(edit State),
) -> Text {
  var before = sample_state(start)
  before.launches.put("dusk", launch)
  before.loads.put("dusk", Private(brokers, Load { capacity: 9000 }))
  broken_from(before, user_id, now, db => {
    db.satellites.put("kite", Private("kite", Satellite { ..start, launch_id: "dusk" }))
    db.loads.put("dawn", Private(brokers, Load { capacity: 9000 }))
    db.loads.put("dusk", Private(brokers, Load { capacity: 9000, booked: start.booked }))
    add_entry(edit db, user_id, to_dusk, now)
    plot(edit db, Point { day: time.date(now), listed: 1001, likely: 1001 }, first_point.day)
    slip(edit db)
  })
}

fn no_slip(edit _db: State) {}

test "only a broker can move a satellite to another launch" {
  expect broken_move(no_slip) == ""
  expect broken_move("ann", no_slip).contains("only a broker can move")
  expect broken_move("bo", no_slip).contains("another customer's")
}

test "no satellite moves to a closed launch, and no booking moves off one" {
  (unbooked, later) = (Satellite { ..kite, booked: 0 }, Launch { ..dusk, date: day("2027-10-01") })
  expect broken_move(now: midnight - 1ms, no_slip) == ""
  expect broken_move(now: midnight, start: unbooked, no_slip).contains("closed launch")
  expect broken_move(now: midnight, launch: later, no_slip).contains("closed launch")
  expect broken_move(now: midnight, start: unbooked, launch: later, no_slip) == ""

  lost = Private("kite", Satellite { ..kite, launch_id: "nowhere" })
  expect broken_move(db => db.satellites.put("kite", lost)).contains("closed launch")
}

test "a move never changes a satellite's parts, team, booked mass or open request" {
  expect broken_move(db => db.part_lists.put("kite", Private("kite", PartList {})))
    .contains("parts")
  expect broken_move(db => db.teams.remove(("ann", "kite"))).contains("as they were")
  expect broken_move(db => db.teams.put(("bo", "kite"), seat)).contains("as they were")
  changed =
    each(Satellite { ..kite_on_dusk, booked: 0 }, Satellite { ..kite_on_dusk, request: none })
  expect broken_move(db => db.satellites.put("kite", Private("kite", changed)))
    .contains("as they were")
}

test "a move's mass leaves one rocket's load and joins the other's" {
  (id, booked) = each(("dawn", 2000), ("dusk", 0))
  expect broken_move(db => db.loads.put(id, Private(brokers, Load { capacity: 9000, booked })))
    .contains("sum of its bookings")
}

test "every move is in its history, with both launches' names and the new percentages" {
  expect broken_move(db => db.history.remove(("kite", 2))).contains("added to its history")
  for event in [
    Event.moved("Dusk", "Dusk", no_growth),
    :moved("Dawn", "Dawn", no_growth),
    :moved("Dawn", "Dusk", usual_growth),
    :set_growth(no_growth),
  ] {
    rule = broken_move(db => {
      db.history.remove(("kite", 2))
      add_entry(edit db, "broker", event)
    })

    expect rule.contains("just what happened")
  }
}

test "a move that changes a likely total adds a point to its trend, and isn't an update" {
  now = next_day.start_of_day()
  expect broken_move(now: now, no_slip) == ""
  (point, updated_on, reason) = each(
    (first_point, first_point.day, "adds a point to its trend"),
    (second_point, first_point.day, "adds a point to its trend"),
    (Point { ..second_point, likely: 1001 }, next_day, "only changes for an update"),
  )

  expect broken_move(now: now, db => plot(edit db, point, updated_on)).contains(reason)
}
