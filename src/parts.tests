import sim
import tasks
import server/scenarios { TestClient, kill, start }
import ../share/budget { Budget }
import ../share/mass { Stage }
import ./account { joined, signed_in }
import ./decisions { book }
import ./launches { add_launch }
import ./main { play }
import ./satellites

with scenarios

pub fn add_part(team: TestClient, id: Str, name: Str, grams_each: PieceMass, stage: Stage) {
  team.send(Server.parts.add(id, PartDetails { name, grams_each, stage }))
}

pub fn first_part(team: TestClient, id: Str) -> Part { team.send(Server.parts.list(id))[0] }

// Returns the broker, Ann, and the id of her satellite Kite, which has 2 kg booked on a rocket that
// takes 100 kg. Its one part is an estimated 1,001 g, so its likely total is 1,202 g.
pub fn kite_with_battery() -> (TestClient, TestClient, Text) {
  (broker, ann) = (signed_in("admin"), joined("ann"))
  kite = book(broker, ann, add_launch(broker), "Kite", 2)
  add_part(ann, kite, "Battery", 1001, :estimated)
  (broker, ann, kite)
}

fn likely(team: TestClient, id: Str) -> Int {
  team.send(Server.satellites.summary(id)).budget.likely
}

test "the likely total follows a part as it's added, edited, weighed and removed" {
  play(() => {
    (_, ann, kite) = kite_with_battery()
    expect likely(ann, kite) == 1202

    Part { number, details } = first_part(ann, kite)
    two = PartDetails { ..details, quantity: 2, stage: :calculated }
    _ = ann.send(Server.parts.update(kite, number, Edit.of(details, two)))
    expect likely(ann, kite) == 2002 + 201

    ann.send(Server.parts.weigh(kite, Seen.of(first_part(ann, kite)), 950))
    kill()
    start([])
    expect ann.send(Server.satellites.summary(kite)).budget
      == Budget { weighed: 1900, calculated: 0, estimated: 0, likely: 1938, booked: 2000 }

    ann.send(Server.parts.remove(kite, Seen.of(first_part(ann, kite))))
    expect likely(ann, kite) == 0
  })
}

test "a stale screen can't change a part that has been edited, or one that has taken its place" {
  play(() => {
    (_, ann, kite) = kite_with_battery()
    stale = first_part(ann, kite)
    ann.send(Server.parts.weigh(kite, Seen.of(stale), 990))
    renaming = Edit.of(stale.details, PartDetails { ..stale.details, name: "Cells" })
    expect ann.send(Server.parts.update(kite, stale.number, renaming)) fails _
    expect ann.send(Server.parts.weigh(kite, Seen.of(stale), 5)) fails e
      and e.code == "changed_elsewhere"
    expect ann.send(Server.parts.remove(kite, Seen.of(stale))) fails e
      and e.code == "changed_elsewhere"

    ann.send(Server.parts.remove(kite, Seen.of(first_part(ann, kite))))
    add_part(ann, kite, "Battery", 1001, :estimated)
    expect ann.send(Server.parts.remove(kite, Seen.of(stale))) fails e
      and e.message == "Someone has removed that part."
  })
}

test "parts that are added at the same time are all kept" (_seed: sim.Seed) {
  play(() => {
    (_, ann, kite) = kite_with_battery()
    bolt = PartDetails { name: "Bolt", grams_each: 5 }
    simulate(only: [], () => {
      _ = tasks.map_index(4, _ => ann.post_call(Server.parts.add(kite, bolt)))
      expect ann.send(Server.parts.list(kite)).map(it => it.number) == [1, 2, 3, 4, 5]
    })
  })
}

test "the broker can read a parts list but not change it, and another customer can do neither" {
  play(() => {
    ((broker, _, kite), bo) = (kite_with_battery(), joined("bo"))
    battery = first_part(broker, kite)
    expect bo.send(Server.parts.list(kite)) fails e and e.kind is :not_found
    for (other, kind) in [
      (broker, calls.CallErrorKind.forbidden),
      (bo, calls.CallErrorKind.not_found),
    ] {
      unchanged = Edit.of(battery.details, battery.details)
      expect add_part(other, kite, "Lead", 9000, :weighed) fails e and e.kind == kind
      expect other.send(Server.parts.update(kite, 1, unchanged)) fails e and e.kind == kind
      expect other.send(Server.parts.weigh(kite, Seen.of(battery), 1)) fails e and e.kind == kind
      expect other.send(Server.parts.remove(kite, Seen.of(battery))) fails e and e.kind == kind
    }
  })
}

test "an import that would pass the limit on parts adds nothing, and the largest list still adds up" {
  play(() => {
    (broker, ann, kite) = kite_with_battery()
    heaviest = PartDetails { name: "é".repeat(80), quantity: 10_000, grams_each: 10_000_000 }
    expect broker.send(Server.parts.add_all(kite, [heaviest])) fails e and e.kind is :forbidden
    expect ann.send(Server.parts.add_all(kite, List.filled(500, heaviest))) fails e
      and e.message.contains("up to 500 parts")
    expect likely(ann, kite) == 1202
    ann.send(Server.parts.add_all(kite, List.filled(499, heaviest)))
    expect likely(ann, kite) == 1202 + 499 * 120_000_000_000
  })
}
