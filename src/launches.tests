import sim
import tasks
import server/scenarios { TestClient, anonymous, wait }
import ./account { joined, signed_in }
import ./clock { day }
import ./decisions { book }
import ./main { play }
import ./manifests
import ./satellites

with scenarios

// Returns the new launch's id.
pub fn add_launch(
  broker: TestClient,
  name: Name = "Dawn",
  date: Str = "2027-09-01",
  capacity: TypedMass = 100,
) -> Text {
  details = LaunchDetails { name, rocket: "Heron 2", date: day(date), capacity }
  broker.send(Server.launches.add(details))
}

pub fn launch_edit(
  broker: TestClient,
  id: Str,
  date: Str,
  capacity: TypedMass,
) -> calls.ExportCall<LaunchDetails> {
  saved = broker.send(Server.manifests.of_launch(id)).details
  Server.launches.update(id, Edit.of(saved, LaunchDetails { ..saved, date: day(date), capacity }))
}

pub fn set_calculated(broker: TestClient, launch: Str, percent: Int) {
  was = broker.send(Server.manifests.of_launch(launch)).launch.growth
  growth = Growth { ..was, calculated: mass.Tenths.units(percent * 10) }
  _ = broker.send(Server.launches.set_growth(launch, Edit.of(was, growth)))
}

// The grams that are booked on a launch, and the names of its satellites.
pub fn aboard(broker: TestClient, launch: Str) -> Text {
  manifest = broker.send(Server.manifests.of_launch(launch))
  "{manifest.booked}: {manifest.satellites.map(it => it.details.name).join(", ")}"
}

test "a customer sees the broker's launches, soonest first" {
  play(() => {
    (broker, ann) = (signed_in("admin"), joined("ann"))
    _ = add_launch(broker, name: "Dusk", date: "2028-01-15")
    _ = add_launch(broker, date: "2027-03-01")
    expect ann.send(Server.launches.offers()).map(offer => offer.name) == ["Dawn", "Dusk"]
    expect anonymous().send(Server.launches.offers()) fails e and e.kind is :signed_out
  })
}

test "only a broker can add a launch, and not in the past" {
  play(() => {
    expect add_launch(joined("ann")) fails e and e.kind is :forbidden
    expect add_launch(signed_in("admin"), date: "2027-02-28") fails e
      and e.message == "That date has passed."
  })
}

test "the capacity can be lowered to what is booked, and no further" {
  play(() => {
    (broker, ann) = (signed_in("admin"), joined("ann"))
    launch = add_launch(broker)
    _ = book(broker, ann, launch, "Kite", 60)
    expect broker.send(launch_edit(broker, launch, "2027-09-01", 59.999)) fails e
      and e.message == "60.000\u{a0}kg is already booked."
    expect ann.send(launch_edit(broker, launch, "2027-09-01", 900)) fails e and e.kind is :forbidden
    expect broker.send(launch_edit(broker, launch, "2027-09-01", 60)).capacity == 60
  })
}

test "if the capacity is lowered just as a request is granted, only one of them happens" (
  _seed: sim.Seed,
) {
  play(() => {
    (broker, ann) = (signed_in("admin"), joined("ann"))
    launch = add_launch(broker)
    kite = satellites.ask_for_place(ann, launch, "Kite", 80)
    lowering = launch_edit(broker, launch, "2027-09-01", 50)
    granting = Server.decisions.grant(satellites.seen(broker, kite), 80)
    simulate(only: [], () => {
      replies = tasks.map_index(2, i => if i == 0 {
        broker.post_call(lowering)
      } else {
        broker.post_call(granting)
      })

      expect replies.map(reply => reply.status()).sorted() == [200, 400]
    })
  })
}

test "a launch that has slipped opens again once it's given a new date" {
  play(() => {
    (broker, ann) = (signed_in("admin"), joined("ann"))
    launch = add_launch(broker, date: "2027-03-01")
    wait(40h)
    expect broker.send(launch_edit(broker, launch, "2027-03-02", 100)) fails e
      and e.message.contains("passed")
    no_growth = Edit.of(usual_growth, Growth { estimated: 0, calculated: 0, weighed: 0 })
    expect broker.send(Server.launches.set_growth(launch, no_growth)) fails e
      and e.message.contains("closed")
    _ = broker.send(launch_edit(broker, launch, "2027-04-01", 100))
    _ = book(broker, ann, launch, "Kite", 5)
  })
}

test "a launch can only be removed while it has no satellites" {
  play(() => {
    (broker, ann) = (signed_in("admin"), joined("ann"))
    (wanted, mistake) = (add_launch(broker), add_launch(broker))
    _ = satellites.ask_for_place(ann, wanted, "Kite", 5)
    expect broker.send(Server.launches.remove(wanted)) fails e
      and e.message.contains("can't be removed")
    broker.send(Server.launches.remove(mistake))
    expect ann.send(Server.launches.offers()).map(offer => offer.id) == [wanted]
  })
}
