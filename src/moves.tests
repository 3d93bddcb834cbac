// A broker moves a satellite to another launch.
import calls { Edit, Seen }
import sim
import tasks
import server/scenarios { StoredRow, TestClient, kill, start, stored_rows }
import ../share/mass { Growth, TypedMass, usual_growth }
import ./bookings { ask_now, give_back_now }
import ./clock { day, set_clock }
import ./decisions { book, grant_now, moving }
import ./history
import ./launches { LaunchDetails, aboard, add_launch, launch_edit }
import ./main { play }
import ./manifests
import ./parts { add_part }
import ./people { invited }
import ./samples { Season, dusk_growth, three_launches }
import ./satellites { Booking, ask_for_place, booking, replies_about, seen }
import ./trends { points }

with scenarios

// The rows that a move might change.
pub fn saved_rows() -> List<List<StoredRow>> {
  ["loads", "satellites", "history", "trends"].map(table => stored_rows(table))
}

test "a satellite moves with its booking, request, parts and team, and takes the new percentages" {
  play(() => {
    Season { broker, ann, dawn, dusk, kite, .. } = three_launches()
    ask_now(ann, kite, 2)
    (earlier, lists, seats) = (booking(ann, kite), stored_rows("part_lists"), stored_rows("teams"))
    set_clock("2027-03-02T12:00:00Z")
    broker.send(moving(broker, kite, dusk))
    expect booking(ann, kite) == Booking { ..earlier, launch_id: dusk }
    expect stored_rows("part_lists") == lists and stored_rows("teams") == seats
    expect aboard(broker, dawn) == "0: " and aboard(broker, dusk) == "30000: Hawk, Kite"
    expect ann.send(Server.satellites.summary(kite)).budget.likely == 10_211

    grant_now(broker, kite, 2)
    expect booking(ann, kite).booked == 12_000
    expect aboard(broker, dawn) == "0: " and aboard(broker, dusk) == "32000: Hawk, Kite"
  })
}

test "a move only adds a point if it changes the likely total, and isn't an update" {
  play(() => {
    Season { broker, ann, dawn, noon, dusk, kite, .. } = three_launches()
    for (date, launch, count) in [("05", noon, 1), ("10", dusk, 2), ("12", dawn, 3)] {
      set_clock("2027-03-{date}T12:00:00Z")
      broker.send(moving(broker, kite, launch))
      expect points(ann, kite).size == count
    }

    expect points(ann, kite)
      == ["2027-03-01 8464 9643", "2027-03-10 8464 10211", "2027-03-12 8464 9643"]
    expect ann.send(Server.satellites.summary(kite)).updated_on == day("2027-03-01")
    expect ann.send(Server.history.of_satellite(kite)).latest.map(it => it.event) == [
      :moved("Dusk", "Dawn", usual_growth),
      :moved("Noon", "Dusk", dusk_growth),
      :moved("Dawn", "Noon", usual_growth),
      :granted(10_000, 10_000),
      :asked(10_000),
    ]
  })
}

test "a move's entry outlasts changes to both launches, and a restart" {
  play(() => {
    Season { broker, ann, dawn, dusk, kite, .. } = three_launches()
    broker.send(moving(broker, kite, dusk, "Telescope is late"))
    earlier = replies_about(ann, kite)[1..].list()  // The first lists the launches.
    growth = Growth { ..usual_growth, estimated: 50 }
    _ = broker.send(Server.launches.set_growth(dawn, Edit.of(usual_growth, growth)))
    expect replies_about(ann, kite)[1..] == earlier

    broker.send(Server.launches.remove(dawn))
    details = broker.send(Server.manifests.of_launch(dusk)).details
    renamed = LaunchDetails { ..details, name: "Evening" }
    _ = broker.send(Server.launches.update(dusk, Edit.of(details, renamed)))
    if each(false, true) {
      kill()
      start([])
    }

    newest = ann.send(Server.history.of_satellite(kite)).latest[0]
    expect newest.event == :moved("Dawn", "Dusk", dusk_growth)
    expect newest.who == "Admin" and newest.note == "Telescope is late"
  })
}

test "no customer can move a satellite, and another can't tell that it exists or has moved" {
  play(() => {
    Season { broker, ann, bo, dusk, kite, hawk, .. } = three_launches()
    (call, rows) = (moving(ann, kite, dusk), saved_rows())
    expect ann.send(call) fails e and e.kind is :forbidden
    nothing = Seen.of(Booking { ..booking(ann, kite), id: "none" })
    (real, made_up) =
      (bo.post_call(call), bo.post_call(Server.decisions.move_satellite(nothing, dusk)))
    expect real.status() == 403 and made_up.status() == 403 and real.body == made_up.body
    expect saved_rows() == rows

    earlier = (replies_about(bo, hawk), replies_about(bo, kite))
    broker.send(call)
    expect (replies_about(bo, hawk), replies_about(bo, kite)) == earlier
  })
}

test "a move to its own launch, a closed one or one that doesn't exist is refused" {
  play(() => {
    Season { broker, dawn, kite, .. } = three_launches()
    closed = add_launch(broker, date: "2027-03-01")
    set_clock("2027-03-02T00:00:00Z")
    rows = saved_rows()
    expect broker.send(moving(broker, kite, dawn)) fails e and e.message.contains("already on")
    expect broker.send(moving(broker, kite, closed)) fails e and e.message.contains("are closed")
    expect broker.send(moving(broker, kite, "nowhere")) fails e and e.kind is :not_found
    expect saved_rows() == rows
  })
}

test "a whole booking has to fit on the new rocket, to the gram, and its request needn't" {
  play(() => {
    Season { broker, ann, dusk, kite, .. } = three_launches()
    ask_now(ann, kite, 500)
    _ = broker.send(launch_edit(broker, dusk, "2027-11-01", 29.999))
    rows = saved_rows()
    expect broker.send(moving(broker, kite, dusk)) fails e
      and e.message == "It has 10.000\u{a0}kg booked, and only 9.999\u{a0}kg is unbooked on Dusk."
    expect saved_rows() == rows

    _ = broker.send(launch_edit(broker, dusk, "2027-11-01", 30))
    broker.send(moving(broker, kite, dusk))
    expect aboard(broker, dusk) == "30000: Hawk, Kite"
  })
}

test "only a satellite with no booking leaves a closed launch, until that has a new date" {
  play(() => {
    Season { broker, ann, dawn, noon, kite, .. } = three_launches(dawn_date: "2027-03-01")
    wren = ask_for_place(ann, dawn, "Wren", 3)
    set_clock("2027-03-02T00:00:00Z")
    expect broker.send(moving(broker, kite, noon)) fails e and e.message.contains("new date first")
    broker.send(moving(broker, wren, noon))
    expect aboard(broker, dawn) == "10000: Kite" and aboard(broker, noon) == "0: Wren"

    _ = broker.send(launch_edit(broker, dawn, "2027-03-02", 100))
    broker.send(moving(broker, kite, noon))
    expect aboard(broker, dawn) == "0: " and aboard(broker, noon) == "10000: Kite, Wren"
  })
}

type Change = gave_back | asked | moved | added_part

test "a move is refused if the launch, booking or request has changed, but not the parts" {
  (change, booked) = each(
    (Change.gave_back, "9700: Kite"),
    (Change.asked, "10000: Kite"),
    (Change.moved, "0: "),
    (Change.added_part, "0: "),
  )

  play(() => {
    Season { broker, ann, dawn, noon, dusk, kite, .. } = three_launches()
    stale = moving(broker, kite, dusk)
    match change {
      :gave_back => give_back_now(ann, kite, 0.3)
      :asked => ask_now(ann, kite, 2)
      :moved => invited("cy", :broker).0.send(moving(broker, kite, noon))
      :added_part => add_part(ann, kite, "Bolt", 10, :estimated)
    }

    if change is :added_part {
      broker.send(stale)
    } else {
      rows = saved_rows()
      expect broker.send(stale) fails e and e.code == "changed_elsewhere"
      expect saved_rows() == rows
    }

    expect aboard(broker, dawn) == booked
  })
}

test "of two moves and a grant that compete for the same room, only one goes through" (
  _seed: sim.Seed,
) {
  play(() => {
    Season { broker, ann, bo, dawn, noon, dusk, hawk, .. } = three_launches()
    (auk, tern) = (book(broker, ann, dawn, "Auk", 16), book(broker, ann, noon, "Tern", 16))
    ask_now(bo, hawk, 16)
    granting = Server.decisions.grant(seen(broker, hawk), 16)
    rivals = [moving(broker, auk, dusk), moving(broker, tern, dusk), granting]
    statuses =
      simulate(only: [], () => tasks.map_index(3, i => broker.post_call(rivals[i]).status()))
    expect statuses.sorted() == [200, 400, 400]
    expect [dawn, noon, dusk].map(it => aboard(broker, it)) == match statuses.find(200) {
      some(0) => ["10000: Kite", "16000: Tern", "36000: Hawk, Auk"]
      some(1) => ["26000: Auk, Kite", "0: ", "36000: Hawk, Tern"]
      else => ["26000: Auk, Kite", "16000: Tern", "36000: Hawk"]
    }
  })
}

test "a move is saved whole and once, even if the server crashes or its disk fails" {
  play(() => {
    Season { broker, ann, dawn, dusk, kite, .. } = three_launches()
    (same_call, call) = (broker.with_header("idempotency-key", "move"), moving(broker, kite, dusk))
    _ = simulate(() => same_call.post_call(call))
    same_call.send(call)
    expect aboard(broker, dawn) == "0: " and aboard(broker, dusk) == "30000: Hawk, Kite"
    expect points(ann, kite) == ["2027-03-01 8464 10211"]
    expect ann.send(Server.history.of_satellite(kite)).latest.size == 3
  })
}
