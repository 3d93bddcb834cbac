import server/scenarios { TestClient, anonymous }
import ./account { joined, signed_in }
import ./main { play }

with scenarios

pub fn day(text: Str) -> time.Date { time.Date.parse(text) else panic("that isn't a date") }

fn details(name: Name, date: Str) -> LaunchDetails {
  LaunchDetails { name, rocket: "Heron 2", date: day(date), capacity: 100 }
}

// Adds a launch that has room for 100 kg, and returns its id.
pub fn add_launch(broker: TestClient, date: Str = "2027-09-01") -> Text {
  broker.send(Server.launches.add(details("Dawn", date)))
}

test "a customer sees the broker's launches, soonest first" {
  play(() => {
    (broker, ann) = (signed_in("admin"), joined("ann"))
    _ = broker.send(Server.launches.add(details("Dusk", "2028-01-15")))
    _ = broker.send(Server.launches.add(details("Dawn", "2027-03-01")))
    expect ann.send(Server.launches.offers()).map(offer => offer.name) == ["Dawn", "Dusk"]
    expect anonymous().send(Server.launches.offers()) fails e and e.kind is :signed_out
  })
}

test "only a broker can add a launch, and not in the past" {
  play(() => {
    expect joined("ann").send(Server.launches.add(details("Dawn", "2027-09-01"))) fails e
      and e.kind is :forbidden
    expect signed_in("admin").send(Server.launches.add(details("Dawn", "2027-02-28"))) fails e
      and e.message == "That date has passed."
  })
}
