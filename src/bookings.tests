import sim
import tasks
import server/scenarios { TestClient, wait }
import ./account { joined, signed_in }
import ./decisions { book, grant_now }
import ./launches { add_launch }
import ./main { play }
import ./parts { add_part }
import ./samples { Project, kite_with_battery }
import ./satellites { ask_for_place, booking, seen }

with scenarios

pub fn ask_now(customer: TestClient, id: Str, mass: TypedMass) {
  customer.send(Server.bookings.ask_for_more(seen(customer, id), mass, "A larger battery"))
}

pub fn give_back_now(team: TestClient, id: Str, mass: TypedMass) {
  team.send(Server.bookings.give_back(seen(team, id), mass))
}

test "a team can give back its spare mass, and not a gram more" {
  play(() => {
    Project { broker, ann, kite, .. } = kite_with_battery()
    expect give_back_now(ann, kite, 0.799) fails e
      and e.message
        == "Your likely total is 1.202\u{a0}kg, so you can give back at most 0.798\u{a0}kg."
    expect give_back_now(broker, kite, 0.1) fails e and e.kind is :forbidden
    give_back_now(ann, kite, 0.798)
    expect booking(ann, kite).booked == 1202
    expect give_back_now(ann, kite, 0.001) fails e and e.message.ends_with("none is spare.")
  })
}

test "mass that's given back can be granted to someone else" {
  play(() => {
    (broker, ann, bo) = (signed_in("admin"), joined("ann"), joined("bo"))
    launch = add_launch(broker)
    (kite, hawk) = (book(broker, ann, launch, "Kite", 100), ask_for_place(bo, launch, "Hawk", 30))
    give_back_now(ann, kite, 25)
    expect grant_now(broker, hawk, 30) fails e and e.message == "Only 25.000\u{a0}kg is unbooked."
    grant_now(broker, hawk, 25)
  })
}

test "mass that was spare when the screen was drawn is kept if a new part needs it" {
  play(() => {
    Project { ann, kite, .. } = kite_with_battery()
    stale = seen(ann, kite)
    add_part(ann, kite, "Antenna", 500, :calculated)
    expect ann.send(Server.bookings.give_back(stale, 0.798)) fails e
      and e.message.contains("at most 0.248\u{a0}kg")
  })
}

test "two people who give back the same mass at once only give it once" (_seed: sim.Seed) {
  play(() => {
    Project { ann, kite, .. } = kite_with_battery()
    giving = Server.bookings.give_back(seen(ann, kite), 0.3)
    simulate(only: [], () => {
      replies = tasks.map_index(2, _ => ann.post_call(giving))
      expect replies.count(reply => reply.status() == 200) == 1
      expect booking(ann, kite).booked == 1700
    })
  })
}

test "after the launch day, a booking can't be given back or canceled" {
  play(() => {
    (broker, ann) = (signed_in("admin"), joined("ann"))
    kite = book(broker, ann, add_launch(broker, date: "2027-03-01"), "Kite", 5)
    wait(15h)
    expect give_back_now(ann, kite, 1) fails e and e.message.contains("bookings are closed")
    expect broker.send(Server.decisions.cancel_booking(seen(broker, kite))) fails e
      and e.message.contains("bookings are closed")
  })
}
