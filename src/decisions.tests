import sim
import tasks
import server/scenarios { TestClient, wait }
import ./account { joined, signed_in }
import ./bookings
import ./launches { add_launch }
import ./main { play }
import ./satellites { ask_for_place, booking, seen }

with scenarios

// Gives a customer a satellite that has `mass` booked, and returns its id.
pub fn book(
  broker: TestClient,
  customer: TestClient,
  launch: Str,
  name: Str,
  mass: TypedMass,
) -> Text {
  id = ask_for_place(customer, launch, name, mass)
  grant_now(broker, id, mass)
  id
}

pub fn grant_now(broker: TestClient, id: Str, mass: TypedMass) {
  broker.send(Server.decisions.grant(seen(broker, id), mass))
}

pub fn ask_now(customer: TestClient, id: Str, mass: TypedMass) {
  customer.send(Server.bookings.ask_for_more(seen(customer, id), mass, "A larger battery"))
}

test "a broker grants up to what was asked and what is unbooked, to the gram" {
  play(() => {
    (broker, ann) = (signed_in("admin"), joined("ann"))
    launch = add_launch(broker)
    kite = book(broker, ann, launch, "Kite", 60)
    ask_now(ann, kite, 50)
    expect grant_now(broker, kite, 50.001) fails e and e.message == "They only asked for 50.000 kg."
    expect grant_now(broker, kite, 40.001) fails e and e.message == "Only 40.000 kg is unbooked."
    grant_now(broker, kite, 40)
    expect booking(ann, kite) == Booking { id: kite, booked: 100_000, request: none }
    expect grant_now(broker, kite, 1) fails e and e.message.contains("no open request")
  })
}

test "of four increases that are granted together, only the two that fit go through" (
  _seed: sim.Seed,
) {
  play(() => {
    (broker, ann) = (signed_in("admin"), joined("ann"))
    launch = add_launch(broker)
    ids = ["A", "B", "C", "D"].map(name => book(broker, ann, launch, name, 20))
    for id in ids { ask_now(ann, id, 8) }
    grants = ids.map(id => Server.decisions.grant(seen(broker, id), 8))
    simulate(only: [], () => {
      replies = tasks.map_index(grants.size, i => broker.post_call(grants[i]))
      expect replies.count(reply => reply.status() == 200) == 2
      expect replies.count(reply => reply.contains("Only 4.000 kg is unbooked.")) == 2
      expect ids.sum(id => booking(ann, id).booked) == 96_000
    })
  })
}

test "a request that has been replaced or withdrawn can't be decided from a stale screen" {
  play(() => {
    (broker, ann) = (signed_in("admin"), joined("ann"))
    kite = ask_for_place(ann, add_launch(broker), "Kite", 5)
    stale = seen(broker, kite)
    expect ask_now(ann, kite, 50) fails e and e.message.contains("already have a request")
    ann.send(Server.bookings.withdraw_request(seen(ann, kite)))
    expect broker.send(Server.decisions.grant(stale, 5)) fails e and e.code == "changed_elsewhere"
    ask_now(ann, kite, 50)
    expect broker.send(Server.decisions.decline(stale)) fails e and e.code == "changed_elsewhere"
    broker.send(Server.decisions.decline(seen(broker, kite)))
    expect booking(ann, kite) == Booking { id: kite, booked: 0, request: none }
  })
}

test "a customer can't grant, a broker can't ask, and another customer can't find the satellite" {
  play(() => {
    (broker, ann, bo) = (signed_in("admin"), joined("ann"), joined("bo"))
    kite = ask_for_place(ann, add_launch(broker), "Kite", 5)
    expect grant_now(ann, kite, 5) fails e and e.kind is :forbidden
    withdrawal = Server.bookings.withdraw_request(seen(ann, kite))
    expect broker.send(withdrawal) fails e and e.kind is :forbidden
    expect bo.send(withdrawal) fails e and e.kind is :not_found
    expect ask_now(broker, kite, 5) fails e and e.kind is :forbidden
  })
}

test "a canceled booking's mass can be granted to someone else" {
  play(() => {
    (broker, ann, bo) = (signed_in("admin"), joined("ann"), joined("bo"))
    launch = add_launch(broker)
    (kite, hawk) = (book(broker, ann, launch, "Kite", 70), ask_for_place(bo, launch, "Hawk", 100))
    canceling = Server.decisions.cancel_booking(seen(broker, kite))
    expect ann.send(canceling) fails e and e.kind is :forbidden
    broker.send(canceling)
    grant_now(broker, hawk, 100)
    expect booking(ann, kite).booked == 0
  })
}

test "after the launch day a request can be declined, but not granted or made" {
  play(() => {
    (broker, ann) = (signed_in("admin"), joined("ann"))
    kite = ask_for_place(ann, add_launch(broker, date: "2027-03-01"), "Kite", 5)
    wait(15h)
    expect grant_now(broker, kite, 5) fails e and e.message.contains("bookings are closed")
    broker.send(Server.decisions.decline(seen(broker, kite)))
    expect ask_now(ann, kite, 5) fails e and e.message.contains("bookings are closed")
  })
}

test "a grant is saved once, even if the server crashes or its disk fails" {
  play(() => {
    (broker, ann) = (signed_in("admin"), joined("ann"))
    kite = ask_for_place(ann, add_launch(broker), "Kite", 30)
    (same_call, granting) =
      (broker.with_header("idempotency-key", "grant"), Server.decisions.grant(seen(ann, kite), 10))
    _ = simulate(() => same_call.post_call(granting))
    same_call.send(granting)
    expect booking(ann, kite).booked == 10_000
  })
}
