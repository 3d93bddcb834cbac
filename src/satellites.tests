import sim
import tasks
import server/scenarios { TestClient, kill, wait }
import ./account { joined, signed_in }
import ./bookings { ask_now, give_back_now }
import ./launches { add_launch }
import ./decisions { book, grant_now }
import ./main { play }
import ./manifests
import ./parts { add_part }
import ./samples { Project, kite_with_battery }
import ./trends
import ./teams

with scenarios

// Starts a satellite that asks for `mass`, and returns its id.
pub fn ask_for_place(customer: TestClient, launch_id: Str, name: Str, mass: TypedMass) -> Text {
  application = Application { name, customer: "{name} Lab", mass, reason: "" }
  customer.send(Server.satellites.start(launch_id, application))
}

// Returns a booking as it is now, to decide about.
pub fn seen(viewer: TestClient, id: Str) -> Seen<Booking> { Seen.of(booking(viewer, id)) }

pub fn booking(viewer: TestClient, id: Str) -> Booking {
  viewer.send(Server.satellites.summary(id)).booking
}

pub fn delete_now(team: TestClient, id: Str) { team.send(Server.satellites.delete(seen(team, id))) }

// The status and the body of each reply that a customer can get about a satellite.
pub fn replies_about(customer: TestClient, id: Str) -> List<(Int, Text)> {
  replies = [
    customer.post_call(Server.launches.offers()),
    customer.post_call(Server.satellites.mine()),
    customer.post_call(Server.satellites.summary(id)),
    customer.post_call(Server.parts.list(id)),
    customer.post_call(Server.trends.of_satellite(id)),
    customer.post_call(Server.history.of_satellite(id)),
    customer.post_call(Server.teams.of_satellite(id)),
  ]

  replies.map(reply => (reply.status(), copy reply.body))
}

test "a customer who asks for a place has a satellite with nothing booked yet" {
  play(() => {
    (launch, ann, bo) = (add_launch(signed_in("admin")), joined("ann"), joined("bo"))
    id = ask_for_place(ann, launch, "Kite", 12.5)
    [kite] = ann.send(Server.satellites.mine()) else panic("Ann has one satellite")
    expect kite.id == id and kite.booking.booked == 0 and kite.booking.request?.extra == 12_500
    expect bo.send(Server.satellites.mine()).is_empty()
  })
}

test "a broker can't ask for a place, and nobody can on a launch that doesn't exist" {
  play(() => {
    broker = signed_in("admin")
    expect ask_for_place(broker, add_launch(broker), "Kite", 1) fails e and e.kind is :forbidden
    expect ask_for_place(joined("ann"), "nowhere", "Kite", 1) fails e and e.kind is :not_found
  })
}

test "a launch takes requests to the end of its day, and is then no longer offered" {
  play(() => {
    (launch, ann) = (add_launch(signed_in("admin"), date: "2027-03-01"), joined("ann"))
    wait(14h)
    _ = ask_for_place(ann, launch, "Kite", 1)
    wait(1h)
    expect ask_for_place(ann, launch, "Hawk", 1) fails e and e.message.contains("has passed")
    expect ann.send(Server.launches.offers()).is_empty()
  })
}

test "only its team can rename a satellite, and they can't delete one that has had a booking" {
  play(() => {
    Project { broker, ann, kite, .. } = kite_with_battery()
    details = ann.send(Server.satellites.summary(kite)).details
    renaming =
      Server.satellites.rename(kite, Edit.of(details, SatelliteDetails { ..details, name: "Hawk" }))
    expect broker.send(renaming) fails e and e.kind is :forbidden
    expect delete_now(ann, kite) fails e
      and e.message.contains("has mass booked, so it's kept as a record")

    broker.send(Server.decisions.cancel_booking(seen(broker, kite)))
    expect delete_now(broker, kite) fails e and e.kind is :forbidden
    expect delete_now(ann, kite) fails e and e.message.contains("kept as a record")
  })
}

test "a team deletes a satellite that was only declined, which another customer can't even find" {
  play(() => {
    (broker, ann, cy) = (signed_in("admin"), joined("ann"), joined("cy"))
    launch = add_launch(broker)
    wren = ask_for_place(cy, launch, "Wren", 4)
    add_part(cy, wren, "Battery", 400, :estimated)
    broker.send(Server.decisions.decline(seen(broker, wren)))

    real = ann.post_call(Server.satellites.delete(seen(cy, wren)))
    made_up = ann.post_call(Server.satellites.delete(Seen.of(Booking {
      id: "none",
      launch_id: launch,
      booked: 0,
      request: none,
    })))

    expect real.status() == 404 and made_up.status() == 404
    expect real.body == made_up.body

    delete_now(cy, wren)
    expect cy.send(Server.satellites.mine()).is_empty()
    expect broker.send(Server.manifests.of_launch(launch)).satellites.is_empty()
    expect broker.send(Server.parts.list(wren)).is_empty()
    expect broker.send(Server.history.of_satellite(wren)).latest.is_empty()
  })
}

test "a grant keeps its satellite even when it's too old to be among the entries that are shown" {
  play(() => {
    (broker, ann) = (signed_in("admin"), joined("ann"))
    kite = book(broker, ann, add_launch(broker), "Kite", 18)
    give_back_now(ann, kite, 18)
    for _ in 0..100 {
      ask_now(ann, kite, 1)
      ann.send(Server.bookings.withdraw_request(seen(ann, kite)))
    }

    expect ann.send(Server.history.of_satellite(kite)).has_had_booking
    expect delete_now(ann, kite) fails e and e.message.contains("kept as a record")
  })
}

test "a team that gives all its mass back can't delete the record of it, and can ask again" {
  play(() => {
    (broker, ann) = (signed_in("admin"), joined("ann"))
    kite = book(broker, ann, add_launch(broker), "Kite", 18)
    give_back_now(ann, kite, 18)
    expect delete_now(ann, kite) fails e
      and e.message == "It has had a booking, so it's kept as a record. The broker can delete it."

    expect booking(broker, kite).booked == 0
    expect broker.send(Server.history.of_satellite(kite)).latest.map(it => it.event)
      == [:gave_back(18_000), :granted(18_000, 18_000), :asked(18_000)]
    ask_now(ann, kite, 5)
    expect booking(broker, kite).request?.extra == 5000
  })
}

test "a grant that was saved before the server started keeps its satellite, and a refusal doesn't" {
  play(() => {
    (broker, ann) = (signed_in("admin"), joined("ann"))
    launch = add_launch(broker)
    (kite, wren) = (book(broker, ann, launch, "Kite", 18), ask_for_place(ann, launch, "Wren", 4))
    give_back_now(ann, kite, 18)
    broker.send(Server.decisions.decline(seen(broker, wren)))

    kill()
    scenarios.start([])
    expect delete_now(ann, kite) fails e and e.message.contains("kept as a record")
    delete_now(ann, wren)
    expect ann.send(Server.satellites.mine()).map(it => it.id) == [kite]
  })
}

test "satellites and launches are listed with the next to fly first, and those that have flown last" {
  play(() => {
    (broker, ann) = (signed_in("admin"), joined("ann"))
    for (name, date) in [("Auk", "2027-03-01"), ("Booby", "2028-01-01"), ("Crane", "2027-06-01")] {
      _ = ask_for_place(ann, add_launch(broker, date: date), name, 1)
    }

    wait(15h)
    expected: List<Text> = ["Crane", "Booby", "Auk"]
    expect ann.send(Server.satellites.mine()).map(it => it.details.name) == expected
    expect broker.send(Server.manifests.all()).map(it => it.satellites[0].details.name) == expected
  })
}

test "a customer can have 100 satellites with no booking, and any number that have one" {
  play(() => {
    (broker, ann) = (signed_in("admin"), joined("ann"))
    (dawn, dusk) = (add_launch(broker), add_launch(broker))
    flock = List.filled_by(100, i => ask_for_place(ann, dawn, "Dove {i}", 1))
    expect ask_for_place(ann, dusk, "Kite", 1) fails e and e.message.contains("100 satellites")
    _ = ask_for_place(joined("bo"), dawn, "Hawk", 1)

    // A satellite whose request is closed is still on the broker's screens, so it still counts.
    broker.send(Server.decisions.decline(seen(broker, flock[0])))
    expect ask_for_place(ann, dusk, "Kite", 1) fails e and e.kind is :invalid

    ann.send(Server.satellites.delete(seen(ann, flock[0])))
    _ = ask_for_place(ann, dusk, "Kite", 1)
    grant_now(broker, flock[1], 1)
    _ = ask_for_place(ann, dusk, "Wren", 1)
    expect ann.send(Server.satellites.mine()).size == 101

    // One that once had a booking counts too.
    grant_now(broker, flock[2], 1)
    give_back_now(ann, flock[2], 1)
    expect ask_for_place(ann, dusk, "Tern", 1) fails e and e.message.contains("100 satellites")
  })
}

test "of three satellites that are started at once, only the one that's within the limit is saved" (
  _seed: sim.Seed,
) {
  play(() => {
    (launch, ann) = (add_launch(signed_in("admin")), joined("ann"))
    for i in 0..99 { _ = ask_for_place(ann, launch, "Dove {i}", 1) }
    application = Application { name: "Kite", customer: "Kite Lab", mass: 1, reason: "" }
    simulate(only: [], () => {
      replies = tasks.map_index(3, _ => ann.post_call(Server.satellites.start(launch, application)))
      expect replies.map(reply => reply.status()).sorted() == [200, 400, 400]
    })
  })
}
