// Compares the server with a plain model of its rules, which shares none of its code. Masses are a
// few grams, so that random steps often land on a limit.
import calls { Edit, Seen }
import sim
import tasks
import server/scenarios { TestClient, kill, move_clock, start }
import ../share/mass { Growth, Kilograms, Stage, Tenths, TypedMass, usual_growth }
import ../share/part { PartDetails, Parts }
import ../share/parts_sheet { Sheet }
import ./account { joined, signed_in }
import ./bookings
import ./clock { set_clock }
import ./decisions
import ./history
import ./launches { LaunchDetails, add_launch }
import ./main { play }
import ./manifests { Manifest }
import ./parts { add_part }
import ./records { Event }
import ./satellites { Summary, ask_for_place }
import ./trends

with scenarios

type Team = ann | bo

// Each launch closes at the end of this day in March.
table Flight | title: Str | day: Int {
  dawn       | "Dawn"     | 2
  dusk       | "Dusk"     | 3
}

type Few = Int where 1 <= it <= 8
type Capacity = Int where 8 <= it <= 24
type Rate = Int where 0 <= it <= 100

type Step =
  | ask(Team, Few)
  | withdraw(Team)
  | give_back(Team, Few)
  | add_part(Team, Few, Stage)
  | revise(Team, Few, Stage)
  | grant(Team, Few)
  | decline(Team)
  | cancel(Team)
  | move(Team, Flight)
  | set_estimated(Flight, Rate)
  | set_capacity(Flight, Capacity)

// ## The model

// `asked` is 0 if no request is open. A day is one of March's, and has the listed mass and the
// likely total in `trend`.
data Place {
  flight: Flight = :dawn,
  booked: Int = 0,
  asked: Int,
  parts: List<(Int, Stage)> = [],
  events: List<Event>,
  trend: Map<Int, (Int, Int)> = Map(),
  updated_on: Int? = none,
}

// `capacity` and `estimated` have a figure for each flight.
data Model {
  places: List<Place>,
  capacity: List<Int>,
  estimated: List<Int> = [20, 20],
  today: Int = 1,
}

fn Model.is_open(self, flight: Flight) -> Bool { @today <= flight.day }

fn Model.booked(self, flight: Flight) -> Int {
  @places.filter(place => place.flight == flight).sum(place => place.booked)
}

fn Model.has_room(self, flight: Flight, grams: Int) -> Bool {
  @booked(flight) + grams <= @capacity[Int(flight)]
}

fn Model.likely(self, team: Int) -> Int {
  @places[team].parts.sum(((grams, stage)) => {
    percent = [@estimated[Int(@places[team].flight)], 10, 2][Int(stage)]
    grams + (grams * percent).ceil_div(100)
  })
}

fn Model.plot(edit self, team: Int) {
  masses = (@places[team].parts.sum(((grams, _)) => grams), @likely(team))
  @places[team].trend[@today] = masses
}

fn Model.save_parts(edit self, team: Int, take listed: List<(Int, Stage)>) {
  @places[team].parts = listed
  @places[team].updated_on = @today
  @plot(team)
}

// Takes a step from a screen that showed `shown`, and returns false if it's refused.
fn Model.take_step(edit self, step: Step, shown: Model) -> Bool {
  match step {
    :add_part(team, grams, stage) =>
      @save_parts(Int(team), @places[Int(team)].parts + [(grams, stage)])
    :revise(team, grams, stage) => {
      if @places[Int(team)].parts != shown.places[Int(team)].parts { return false }
      @save_parts(Int(team), [(grams, stage)])
    }
    :set_capacity(flight, capacity) => {
      at = Int(flight)
      if @capacity[at] != shown.capacity[at] or capacity < @booked(flight) { return false }
      @capacity[at] = capacity
    }
    :set_estimated(flight, rate) => {
      at = Int(flight)
      if @estimated[at] != shown.estimated[at] or not @is_open(flight) { return false }
      if rate == @estimated[at] { return true }
      earlier = [@likely(0), @likely(1)]
      @estimated[at] = rate
      for team in 0..2 {
        if @likely(team) != earlier[team] { @plot(team) }
      }

      for edit place in @places {
        if place.flight == flight { place.events.push(:set_growth(growth_with(rate))) }
      }
    }
    :move(team, flight) => return @move(Int(team), flight, shown)
    :ask(team, _) | :give_back(team, _) | :grant(team, _) => return @decide(Int(team), step, shown)
    :withdraw(team) | :decline(team) | :cancel(team) => return @decide(Int(team), step, shown)
  }

  true
}

fn Model.booking(self, team: Int) -> (Flight, Int, Int) {
  (@places[team].flight, @places[team].booked, @places[team].asked)
}

fn Model.move(edit self, team: Int, to: Flight, shown: Model) -> Bool {
  (from, booked, _) = @booking(team)
  if @booking(team) != shown.booking(team) or to == from or not @is_open(to) { return false }
  if not @has_room(to, booked) or (booked > 0 and not @is_open(from)) { return false }
  earlier = @likely(team)
  @places[team].flight = to
  @places[team].events.push(:moved(from.title, to.title, growth_with(@estimated[Int(to)])))
  if @likely(team) != earlier { @plot(team) }
  true
}

fn Model.decide(edit self, team: Int, step: Step, shown: Model) -> Bool {
  if @booking(team) != shown.booking(team) { return false }
  (flight, booked, asked) = @booking(team)
  is_open = @is_open(flight)
  (new_booked, new_asked, event): (Int, Int, Event) = match step {
    :withdraw(_) if asked > 0 => (booked, 0, :withdrew(asked))
    :decline(_) if asked > 0 => (booked, 0, :declined(asked))
    :ask(_, grams) if is_open and asked == 0 => (booked, grams, :asked(grams))
    :cancel(_) if is_open and booked > 0 => (0, 0, :canceled(booked))
    :give_back(_, grams) if is_open and booked - grams >= @likely(team) =>
      (booked - grams, asked, :gave_back(grams))
    :grant(_, grams) if is_open and grams <= asked and @has_room(flight, grams) =>
      (booked + grams, 0, :granted(grams, asked))
    else => return false
  }

  edit place = @places[team]
  place.booked = new_booked
  place.asked = new_asked
  place.events.push(event)
  true
}

fn growth_with(rate: Rate) -> Growth {
  Growth { ..usual_growth, estimated: Tenths.units(rate * 10) }
}

// ## The server

data Portal { broker: TestClient, teams: List<TestClient>, flights: List<Text>, ids: List<Text> }

fn typed(grams: Int) -> TypedMass { Kilograms.units(grams) }

fn Portal.manifests(self) -> List<Manifest> {
  @flights.map(id => @broker.send(Server.manifests.of_launch(id)))
}

data Screens { manifests: List<Manifest>, lists: List<Parts> }

fn Portal.screens(self) -> Screens {
  Screens { manifests: @manifests(), lists: @ids.map(id => @broker.send(Server.parts.list(id))) }
}

// Takes a step from these screens, and returns false if it's refused.
fn Portal.take_step(self, step: Step, screens: Screens) -> Bool {
  aboard = screens.manifests.flat_map(it => it.satellites)
  seen = @ids.map(
    id => Seen.of((aboard.first_where(it => it.id == id) else panic("it's aboard")).booking)
  )
  reply = match step {
    :ask(team, grams) =>
      @teams[Int(team)].post_call(Server.bookings.ask_for_more(seen[Int(team)], typed(grams), ""))
    :withdraw(team) =>
      @teams[Int(team)].post_call(Server.bookings.withdraw_request(seen[Int(team)]))
    :give_back(team, grams) =>
      @teams[Int(team)].post_call(Server.bookings.give_back(seen[Int(team)], typed(grams)))
    :add_part(team, grams_each, stage) => @teams[Int(team)].post_call(
      Server.parts.add(@ids[Int(team)], PartDetails { name: "Bolt", grams_each, stage })
    )
    :revise(team, grams_each, stage) => {
      sheet = Sheet {
        rows: [PartDetails { name: "Bolt", grams_each, stage }],
        has_subsystems: false,
      }

      listed = Seen.of(screens.lists[Int(team)])
      @teams[Int(team)].post_call(Server.parts.revise(@ids[Int(team)], listed, sheet))
    }
    :grant(team, grams) => @broker.post_call(Server.decisions.grant(seen[Int(team)], typed(grams)))
    :decline(team) => @broker.post_call(Server.decisions.decline(seen[Int(team)]))
    :cancel(team) => @broker.post_call(Server.decisions.cancel_booking(seen[Int(team)]))
    :move(team, flight) =>
      @broker.post_call(Server.decisions.move_satellite(seen[Int(team)], @flights[Int(flight)]))
    :set_estimated(flight, rate) => {
      shown = screens.manifests[Int(flight)].launch
      @broker.post_call(
        Server.launches.set_growth(shown.id, Edit.of(shown.growth, growth_with(rate)))
      )
    }
    :set_capacity(flight, grams) => {
      shown = screens.manifests[Int(flight)]
      details = LaunchDetails { ..shown.details, capacity: typed(grams) }
      @broker.post_call(Server.launches.update(shown.launch.id, Edit.of(shown.details, details)))
    }
  }

  expect reply.status() is 200 | 400
  reply.status() == 200
}

// ## What people see of either

data Figures {
  launch: Text,
  booked: Int,
  asked: Int,
  likely: Int,
  events: List<Event>,
  trend: List<(Int, Int, Int)>,
  updated_on: Int?,
}

data Picture { capacity: List<Int>, booked: List<Int>, satellites: List<Figures> }

fn Model.picture(self) -> Picture {
  each_team = List.filled_by(2, team => {
    Place { flight, booked, asked, events, updated_on, .. } = @places[team]
    trend = @places[team].trend.map((day, (listed, likely)) => (day, listed, likely))
    Figures {
      launch: flight.title,
      booked,
      asked,
      likely: @likely(team),
      events,
      trend,
      updated_on,
    }
  })

  Picture { capacity: @capacity, booked: Flight.all.map(it => @booked(it)), satellites: each_team }
}

fn Portal.picture(self) -> Picture {
  shown = @manifests()
  each_team = List.filled_by(2, team => {
    summary = @teams[team].send(Server.satellites.summary(@ids[team]))
    listing = shown.filter(it => it.satellites.has(Summary { ..summary, is_on_team: false }))
    expect listing.map(it => it.launch) == [summary.launch]
    latest = @teams[team].send(Server.history.of_satellite(@ids[team])).latest
    points = @teams[team].send(Server.trends.of_satellite(@ids[team]))
    Figures {
      launch: summary.launch.name,
      booked: summary.booking.booked,
      asked: summary.booking.request?.extra else 0,
      likely: summary.budget.likely,
      events: latest.reversed().map(it => it.event),
      trend: points.map(it => (Int(it.day.day), Int(it.listed), Int(it.likely))),
      updated_on: summary.updated_on.map(it => Int(it.day)),
    }
  })

  Picture {
    capacity: shown.map(it => it.capacity),
    booked: shown.map(it => it.booked),
    satellites: each_team,
  }
}

// ## The tests

// Of Dawn's 18 g, 5 g are left. Each team has asked for more than half of that, and has mass to
// spare. Dusk has room for either booking, and is a gram short of room for both.
const first_steps: List<Step> = [
  :grant(:ann, 7), :add_part(:ann, 2, :estimated), :ask(:ann, 5),
  :grant(:bo, 6), :add_part(:bo, 1, :calculated), :ask(:bo, 4),
  :set_estimated(:dusk, 60),
]

fn set_up() -> (Portal, Model) {
  (broker, teams) = (signed_in("admin"), [joined("ann"), joined("bo")])
  capacity: List<Int> = [18, 12]
  flights = Flight.all.map(it => {
    add_launch(broker, it.title, "2027-03-0{it.day}", typed(capacity[Int(it)]))
  })

  ids = teams.map(team => ask_for_place(team, flights[0], "Kite", 0.007))
  portal = Portal { broker, teams, flights, ids }
  var model = Model { places: List.filled(2, Place { asked: 7, events: [:asked(7)] }), capacity }

  for step in first_steps { take_in_both(portal, edit model, step) }
  (portal, model)
}

fn take_in_both(portal: Portal, edit model: Model, step: Step) {
  expect portal.take_step(step, portal.screens()) == model.take_step(step, copy model)
}

fn start_next_day(edit model: Model) {
  model.today += 1
  set_clock("2027-03-{model.today.zero_pad(2)}T00:00:00Z")
}

type Steps = List<Step> where it.size <= 24

test "the server agrees with the model, before and after the first launch closes" (
  early: Steps,
  late: Steps,
) {
  play(() => {
    (portal, first) = set_up()
    var model = first
    for at, step in early {
      if at == early.size / 2 { start_next_day(edit model) }
      take_in_both(portal, edit model, step)
      expect portal.picture() == model.picture()
    }

    kill()
    start([])
    while model.is_open(:dawn) { start_next_day(edit model) }
    for step in late { take_in_both(portal, edit model, step) }
    expect portal.picture() == model.picture()
  })
}

const orders = [[0, 1, 2], [0, 2, 1], [1, 0, 2], [1, 2, 0], [2, 0, 1], [2, 1, 0]]

// Sends the steps at once, and expects what taking them one at a time, in some order, would give.
fn race(steps: [Step]) {
  play(() => {
    (portal, first) = set_up()
    shown = portal.screens()
    accepted = simulate(only: [], () => tasks.map_index(3, i => portal.take_step(steps[i], shown)))
    picture = portal.picture()
    expect orders.any(order => {
      var model = copy first
      order.all(i => model.take_step(steps[i], first) == accepted[i]) and model.picture() == picture
    })
  })
}

test "any three steps at once take effect one at a time" (a: Step, b: Step, c: Step) {
  race([a, b, c])
}

// Random steps seldom compete for the very same grams.
const close_calls: List<List<Step>> = [
  [:grant(:ann, 5), :grant(:bo, 4), :set_capacity(:dawn, 17)],
  [:grant(:ann, 5), :grant(:ann, 5), :withdraw(:ann)],
  [:give_back(:ann, 4), :add_part(:ann, 1, :weighed), :set_estimated(:dawn, 100)],
  [:give_back(:ann, 4), :grant(:bo, 4), :set_capacity(:dawn, 13)],
  [:give_back(:ann, 4), :revise(:ann, 4, :weighed), :add_part(:ann, 1, :weighed)],
  [:cancel(:ann), :give_back(:ann, 1), :decline(:ann)],
  [:move(:ann, :dusk), :move(:bo, :dusk), :set_capacity(:dusk, 13)],
  [:move(:ann, :dusk), :grant(:ann, 5), :give_back(:ann, 4)],
  [:move(:ann, :dusk), :set_estimated(:dusk, 0), :set_estimated(:dawn, 100)],
]

test "steps that compete for the same grams take effect one at a time" (seed: sim.Seed) {
  race(close_calls[Int(seed) % close_calls.size])
}
