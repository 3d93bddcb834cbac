import sim
import tasks
import server/scenarios { TestClient, anonymous, wait }
import ./account { joined, signed_in }
import ./decisions { book }
import ./main { play }
import ./manifests
import ./satellites

with scenarios

pub fn day(text: Str) -> time.Date { time.Date.parse(text) else panic("that isn't a date") }

fn details(name: Name, date: Str) -> LaunchDetails {
  LaunchDetails { name, rocket: "Heron 2", date: day(date), capacity: 100 }
}

// Adds a launch that has room for 100 kg, and returns its id.
pub fn add_launch(broker: TestClient, date: Str = "2027-09-01") -> Text {
  broker.send(Server.launches.add(details("Dawn", date)))
}

test "a customer sees the broker's launches, soonest first" {
  play(() => {
    (broker, ann) = (signed_in("admin"), joined("ann"))
    _ = broker.send(Server.launches.add(details("Dusk", "2028-01-15")))
    _ = broker.send(Server.launches.add(details("Dawn", "2027-03-01")))
    expect ann.send(Server.launches.offers()).map(offer => offer.name) == ["Dawn", "Dusk"]
    expect anonymous().send(Server.launches.offers()) fails e and e.kind is :signed_out
  })
}

test "only a broker can add a launch, and not in the past" {
  play(() => {
    expect joined("ann").send(Server.launches.add(details("Dawn", "2027-09-01"))) fails e
      and e.kind is :forbidden
    expect signed_in("admin").send(Server.launches.add(details("Dawn", "2027-02-28"))) fails e
      and e.message == "That date has passed."
  })
}

pub fn launch_edit(
  broker: TestClient,
  id: Str,
  date: Str,
  capacity: TypedMass,
) -> calls.ExportCall<LaunchDetails> {
  saved = broker.send(Server.manifests.of_launch(id)).details
  Server.launches.update(id, Edit.of(saved, LaunchDetails { ..saved, date: day(date), capacity }))
}

test "the capacity can be lowered to what is booked, and no further" {
  play(() => {
    (broker, ann) = (signed_in("admin"), joined("ann"))
    launch = add_launch(broker)
    _ = book(broker, ann, launch, "Kite", 60)
    expect broker.send(launch_edit(broker, launch, "2027-09-01", 59.999)) fails e
      and e.message == "60.000\u{a0}kg is already booked."
    expect ann.send(launch_edit(broker, launch, "2027-09-01", 900)) fails e and e.kind is :forbidden
    expect broker.send(launch_edit(broker, launch, "2027-09-01", 60)).capacity == 60
  })
}

test "if the capacity is lowered just as a request is granted, only one of them happens" (
  _seed: sim.Seed,
) {
  play(() => {
    (broker, ann) = (signed_in("admin"), joined("ann"))
    launch = add_launch(broker)
    kite = satellites.ask_for_place(ann, launch, "Kite", 80)
    lowering = launch_edit(broker, launch, "2027-09-01", 50)
    granting = Server.decisions.grant(satellites.seen(broker, kite), 80)
    simulate(only: [], () => {
      replies = tasks.map_index(2, i => if i == 0 {
        broker.post_call(lowering)
      } else {
        broker.post_call(granting)
      })

      expect replies.map(reply => reply.status()).sorted() == [200, 400]
    })
  })
}

test "a launch that has slipped opens again once it's given a new date" {
  play(() => {
    (broker, ann) = (signed_in("admin"), joined("ann"))
    launch = add_launch(broker, date: "2027-03-01")
    wait(40h)
    expect broker.send(launch_edit(broker, launch, "2027-03-02", 100)) fails e
      and e.message.contains("passed")
    no_growth = Edit.of(usual_growth, Growth { estimated: 0, calculated: 0, weighed: 0 })
    expect broker.send(Server.launches.set_growth(launch, no_growth)) fails e
      and e.message.contains("closed")
    _ = broker.send(launch_edit(broker, launch, "2027-04-01", 100))
    _ = book(broker, ann, launch, "Kite", 5)
  })
}

test "a launch can only be removed while it has no satellites" {
  play(() => {
    (broker, ann) = (signed_in("admin"), joined("ann"))
    (wanted, mistake) = (add_launch(broker), add_launch(broker))
    _ = satellites.ask_for_place(ann, wanted, "Kite", 5)
    expect broker.send(Server.launches.remove(wanted)) fails e
      and e.message.contains("can't be removed")
    broker.send(Server.launches.remove(mistake))
    expect ann.send(Server.launches.offers()).map(offer => offer.id) == [wanted]
  })
}
