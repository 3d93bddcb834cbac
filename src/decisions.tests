import sim
import tasks
import server/scenarios { TestClient, wait }
import ./account { joined, signed_in }
import ./bookings { ask_now, give_back_now }
import ./launches { add_launch }
import ./main { play }
import ./manifests
import ./parts { add_part }
import ./people { invited }
import ./satellites { ask_for_place, booking, delete_now, replies_about, seen }

with scenarios

// Gives a customer a satellite that has `mass` booked, and returns its id.
pub fn book(
  broker: TestClient,
  customer: TestClient,
  launch: Str,
  name: Str,
  mass: TypedMass,
) -> Text {
  id = ask_for_place(customer, launch, name, mass)
  grant_now(broker, id, mass)
  id
}

pub fn grant_now(broker: TestClient, id: Str, mass: TypedMass) {
  broker.send(Server.decisions.grant(seen(broker, id), mass))
}

// Returns the call that moves a satellite as it is now.
pub fn moving(viewer: TestClient, id: Str, launch: Str, note: Note = "") -> calls.ExportCall<()> {
  Server.decisions.move_satellite(seen(viewer, id), launch, note)
}

// Returns the call that deletes a satellite as it is now.
pub fn deleting(viewer: TestClient, id: Str) -> calls.ExportCall<()> {
  past = viewer.send(Server.history.of_satellite(id))
  Server.decisions.delete_satellite(Seen.of(Deletion {
    booking: booking(viewer, id),
    history_size: past.latest.size + past.earlier,
  }))
}

test "a broker grants up to what was asked and what is unbooked, to the gram" {
  play(() => {
    (broker, ann) = (signed_in("admin"), joined("ann"))
    launch = add_launch(broker)
    kite = book(broker, ann, launch, "Kite", 60)
    ask_now(ann, kite, 50)
    expect grant_now(broker, kite, 50.001) fails e
      and e.message == "They only asked for 50.000\u{a0}kg."
    expect grant_now(broker, kite, 40.001) fails e
      and e.message == "Only 40.000\u{a0}kg is unbooked."
    grant_now(broker, kite, 40)
    expect booking(ann, kite)
      == Booking { id: kite, launch_id: launch, booked: 100_000, request: none }
    expect grant_now(broker, kite, 1) fails e and e.message.contains("no open request")
  })
}

test "of four increases that are granted together, only the two that fit go through" (
  _seed: sim.Seed,
) {
  play(() => {
    (broker, ann) = (signed_in("admin"), joined("ann"))
    launch = add_launch(broker)
    ids = ["A", "B", "C", "D"].map(name => book(broker, ann, launch, name, 20))
    for id in ids { ask_now(ann, id, 8) }
    grants = ids.map(id => Server.decisions.grant(seen(broker, id), 8))
    simulate(only: [], () => {
      replies = tasks.map_index(grants.size, i => broker.post_call(grants[i]))
      expect replies.count(reply => reply.status() == 200) == 2
      expect replies.count(reply => reply.contains("Only 4.000\u{a0}kg is unbooked.")) == 2
      expect ids.sum(id => booking(ann, id).booked) == 96_000
    })
  })
}

test "a request that has been replaced or withdrawn can't be decided from a stale screen" {
  play(() => {
    (broker, ann) = (signed_in("admin"), joined("ann"))
    launch = add_launch(broker)
    kite = ask_for_place(ann, launch, "Kite", 5)
    stale = seen(broker, kite)
    expect ask_now(ann, kite, 50) fails e and e.message.contains("already have a request")
    ann.send(Server.bookings.withdraw_request(seen(ann, kite)))
    expect broker.send(Server.decisions.grant(stale, 5)) fails e and e.code == "changed_elsewhere"
    ask_now(ann, kite, 50)
    expect broker.send(Server.decisions.decline(stale)) fails e and e.code == "changed_elsewhere"
    broker.send(Server.decisions.decline(seen(broker, kite)))
    expect booking(ann, kite) == Booking { id: kite, launch_id: launch, booked: 0, request: none }
  })
}

test "a request can't be granted from a screen that shows it on another launch" {
  play(() => {
    broker = signed_in("admin")
    kite = ask_for_place(joined("ann"), add_launch(broker), "Kite", 5)
    elsewhere = Seen.of(Booking { ..booking(broker, kite), launch_id: add_launch(broker) })
    expect broker.send(Server.decisions.grant(elsewhere, 5)) fails e
      and e.code == "changed_elsewhere"
  })
}

test "a customer can't grant, a broker can't ask, and another customer can't find the satellite" {
  play(() => {
    (broker, ann, bo) = (signed_in("admin"), joined("ann"), joined("bo"))
    kite = ask_for_place(ann, add_launch(broker), "Kite", 5)
    expect grant_now(ann, kite, 5) fails e and e.kind is :forbidden
    withdrawal = Server.bookings.withdraw_request(seen(ann, kite))
    expect broker.send(withdrawal) fails e and e.kind is :forbidden
    expect bo.send(withdrawal) fails e and e.kind is :not_found
    expect ask_now(broker, kite, 5) fails e and e.kind is :forbidden
  })
}

test "a canceled booking's mass can be granted to someone else" {
  play(() => {
    (broker, ann, bo) = (signed_in("admin"), joined("ann"), joined("bo"))
    launch = add_launch(broker)
    (kite, hawk) = (book(broker, ann, launch, "Kite", 70), ask_for_place(bo, launch, "Hawk", 100))
    canceling = Server.decisions.cancel_booking(seen(broker, kite))
    expect ann.send(canceling) fails e and e.kind is :forbidden
    broker.send(canceling)
    grant_now(broker, hawk, 100)
    expect booking(ann, kite).booked == 0
  })
}

test "after the launch day a request can be declined, but not granted or made" {
  play(() => {
    (broker, ann) = (signed_in("admin"), joined("ann"))
    kite = ask_for_place(ann, add_launch(broker, date: "2027-03-01"), "Kite", 5)
    wait(15h)
    expect grant_now(broker, kite, 5) fails e and e.message.contains("bookings are closed")
    broker.send(Server.decisions.decline(seen(broker, kite)))
    expect ask_now(ann, kite, 5) fails e and e.message.contains("bookings are closed")
  })
}

test "a grant is saved once, even if the server crashes or its disk fails" {
  play(() => {
    (broker, ann) = (signed_in("admin"), joined("ann"))
    kite = ask_for_place(ann, add_launch(broker), "Kite", 30)
    (same_call, granting) =
      (broker.with_header("idempotency-key", "grant"), Server.decisions.grant(seen(ann, kite), 10))
    _ = simulate(() => same_call.post_call(granting))
    same_call.send(granting)
    expect booking(ann, kite).booked == 10_000
  })
}

test "only a broker deletes a satellite whose booking was canceled, and a neighbor can't tell" {
  play(() => {
    (broker, ann, bo) = (signed_in("admin"), joined("ann"), joined("bo"))
    launch = add_launch(broker)
    (kite, hawk) = (book(broker, ann, launch, "Kite", 18), book(broker, bo, launch, "Hawk", 10))
    add_part(ann, kite, "Battery", 400, :estimated)
    add_part(bo, hawk, "Camera", 900, :estimated)
    broker.send(Server.decisions.cancel_booking(seen(broker, hawk)))
    expect delete_now(bo, hawk) fails e and e.message.contains("kept as a record")
    expect bo.send(deleting(bo, hawk)) fails e and e.kind is :forbidden

    earlier = (replies_about(ann, kite), replies_about(ann, hawk))
    broker.send(deleting(broker, hawk))
    expect bo.send(Server.satellites.mine()).is_empty()
    expect replies_about(bo, hawk) == replies_about(bo, "nothing")
    expect (replies_about(ann, kite), replies_about(ann, hawk)) == earlier
  })
}

test "a broker can't delete a satellite that has even a gram booked" {
  play(() => {
    broker = signed_in("admin")
    kite = book(broker, joined("ann"), add_launch(broker), "Kite", 0.001)
    expect broker.send(deleting(broker, kite)) fails e
      and e.message == "It has mass booked, so it can't be deleted."
  })
}

type Change = asked | withdrawn | granted | given_back

test "a delete is refused if the request or the booking has changed, even if it has changed back" {
  change = each(Change.all)
  play(() => {
    (broker, ann) = (signed_in("admin"), joined("ann"))
    kite = ask_for_place(ann, add_launch(broker), "Kite", 5)
    broker.send(Server.decisions.decline(seen(broker, kite)))
    stale = deleting(broker, kite)
    ask_now(ann, kite, 18)
    if change is :withdrawn { ann.send(Server.bookings.withdraw_request(seen(ann, kite))) }
    if change is :granted | :given_back { grant_now(broker, kite, 18) }
    if change is :given_back { give_back_now(ann, kite, 18) }
    expect broker.send(stale) fails e and e.code == "changed_elsewhere"
  })
}

test "if one broker deletes a satellite just as another grants it mass, only one of them succeeds" (
  _seed: sim.Seed,
) {
  play(() => {
    (first, (second, _)) = (signed_in("admin"), invited("cy", :broker))
    launch = add_launch(first)
    kite = ask_for_place(joined("ann"), launch, "Kite", 10)
    (granting, deletion) = (Server.decisions.grant(seen(first, kite), 10), deleting(second, kite))
    statuses = simulate(only: [], () => tasks.map_index(2, i => {
      if i == 0 { first.post_call(granting).status() } else { second.post_call(deletion).status() }
    }))

    manifest = first.send(Server.manifests.of_launch(launch))
    aboard = manifest.satellites.map(it => it.booking.booked)
    if statuses[0] == 200 {
      expect statuses[1] == 400 and aboard == [10_000] and manifest.booked == 10_000
    } else {
      expect statuses == [404, 200] and aboard.is_empty() and manifest.booked == 0
    }
  })
}
