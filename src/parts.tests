import sim
import tasks
import server/scenarios { TestClient, kill, start, wait }
import ../share/budget { Budget }
import ../share/mass { Stage }
import ../share/part { Subsystem }
import ./account { joined, signed_in }
import ./bookings { ask_now }
import ./history
import ./launches { add_launch }
import ./main { play }
import ./samples {
  Project, first_sheet, kite_with_battery, kite_with_telescope, many_parts, march_sheet, sheet_from,
}
import ./satellites { ask_for_place, booking }

with scenarios

pub fn add_part(team: TestClient, id: Str, name: Str, grams_each: PieceMass, stage: Stage) {
  team.send(Server.parts.add(id, PartDetails { name, grams_each, stage }))
}

pub fn first_part(team: TestClient, id: Str) -> Part { team.send(Server.parts.list(id))[0] }

// Returns the call that revises a list as it is now.
pub fn revising(viewer: TestClient, id: Str, text: Str) -> calls.ExportCall<()> {
  Server.parts.revise(id, Seen.of(viewer.send(Server.parts.list(id))), sheet_from(text))
}

pub fn revise_now(team: TestClient, id: Str, text: Str) { team.send(revising(team, id, text)) }

fn likely(team: TestClient, id: Str) -> Int {
  team.send(Server.satellites.summary(id)).budget.likely
}

test "the likely total follows a part as it's added, edited, weighed and removed" {
  play(() => {
    Project { ann, kite, .. } = kite_with_battery()
    expect likely(ann, kite) == 1202

    Part { number, details } = first_part(ann, kite)
    two = PartDetails { ..details, quantity: 2, stage: :calculated }
    _ = ann.send(Server.parts.update(kite, number, Edit.of(details, two)))
    expect likely(ann, kite) == 2002 + 201

    ann.send(Server.parts.weigh(kite, Seen.of(first_part(ann, kite)), 950))
    kill()
    start([])
    expect ann.send(Server.satellites.summary(kite)).budget
      == Budget { weighed: 1900, calculated: 0, estimated: 0, likely: 1938, booked: 2000 }

    ann.send(Server.parts.remove(kite, Seen.of(first_part(ann, kite))))
    expect likely(ann, kite) == 0
  })
}

test "a stale screen can't change a part that has been edited, or one that has taken its place" {
  play(() => {
    Project { ann, kite, .. } = kite_with_battery()
    stale = first_part(ann, kite)
    ann.send(Server.parts.weigh(kite, Seen.of(stale), 990))
    renaming = Edit.of(stale.details, PartDetails { ..stale.details, name: "Cells" })
    expect ann.send(Server.parts.update(kite, stale.number, renaming)) fails _
    expect ann.send(Server.parts.weigh(kite, Seen.of(stale), 5)) fails e
      and e.code == "changed_elsewhere"
    expect ann.send(Server.parts.remove(kite, Seen.of(stale))) fails e
      and e.code == "changed_elsewhere"

    ann.send(Server.parts.remove(kite, Seen.of(first_part(ann, kite))))
    add_part(ann, kite, "Battery", 1001, :estimated)
    expect ann.send(Server.parts.remove(kite, Seen.of(stale))) fails e
      and e.message == "Someone has removed that part."
  })
}

test "parts that are added at the same time are all kept" (_seed: sim.Seed) {
  play(() => {
    Project { ann, kite, .. } = kite_with_battery()
    bolt = PartDetails { name: "Bolt", grams_each: 5 }
    simulate(only: [], () => {
      _ = tasks.map_index(4, _ => ann.post_call(Server.parts.add(kite, bolt)))
      expect ann.send(Server.parts.list(kite)).map(it => it.number) == [1, 2, 3, 4, 5]
    })
  })
}

test "the broker can read a parts list but not change it, and another customer can do neither" {
  play(() => {
    (Project { broker, kite, .. }, bo) = (kite_with_battery(), joined("bo"))
    battery = first_part(broker, kite)
    expect bo.send(Server.parts.list(kite)) fails e and e.kind is :not_found
    for (other, kind) in [
      (broker, calls.CallErrorKind.forbidden),
      (bo, calls.CallErrorKind.not_found),
    ] {
      unchanged = Edit.of(battery.details, battery.details)
      expect add_part(other, kite, "Lead", 9000, :weighed) fails e and e.kind == kind
      expect other.send(Server.parts.update(kite, 1, unchanged)) fails e and e.kind == kind
      expect other.send(Server.parts.weigh(kite, Seen.of(battery), 1)) fails e and e.kind == kind
      expect other.send(Server.parts.remove(kite, Seen.of(battery))) fails e and e.kind == kind
    }
  })
}

test "an import that would pass the limit on parts adds nothing, and the largest list still adds up" {
  play(() => {
    Project { broker, ann, kite, .. } = kite_with_battery()
    heaviest = PartDetails { name: "é".repeat(80), quantity: 10_000, grams_each: 10_000_000 }
    expect broker.send(Server.parts.add_all(kite, [heaviest])) fails e and e.kind is :forbidden
    expect ann.send(Server.parts.add_all(kite, List.filled(500, heaviest))) fails e
      and e.message.contains("up to 500 parts")
    expect likely(ann, kite) == 1202
    ann.send(Server.parts.add_all(kite, List.filled(499, heaviest)))
    expect likely(ann, kite) == 1202 + 499 * 120_000_000_000
  })
}

// ## Revising

test "a revision may go over the booking, even after the launch, and leaves the booking alone" {
  play(() => {
    Project { ann, kite, .. } = kite_with_telescope(launch_date: "2027-03-01")
    ask_now(ann, kite, 1)
    wait(each(0s, 15h))
    earlier = (booking(ann, kite), ann.send(Server.history.of_satellite(kite)))
    revise_now(ann, kite, march_sheet)
    expect ann.send(Server.parts.list(kite)).map(it => (it.details.name, it.details.subsystem)) == [
      ("Telescope", Subsystem.payload),
      ("Frame", :structure),
      ("Wheel", :attitude),
      ("Radio", :other),
    ]
    expect likely(ann, kite) == 10_076
    expect (booking(ann, kite), ann.send(Server.history.of_satellite(kite))) == earlier
  })
}

test "a revision doesn't give a removed part's number to another" {
  play(() => {
    Project { ann, kite, .. } = kite_with_telescope()
    bracket = ann.send(Server.parts.list(kite))[3]
    for sheet in [march_sheet, first_sheet, march_sheet] { revise_now(ann, kite, sheet) }
    add_part(ann, kite, "Bolt", 5, :weighed)
    expect Set.of(ann.send(Server.parts.list(kite)).map(it => it.number)).size == 5
    expect ann.send(Server.parts.remove(kite, Seen.of(bracket))) fails e
      and e.message == "Someone has removed that part."
  })
}

test "a revision is refused if its sheet is empty or too long, or it isn't from the team" {
  play(() => {
    Project { broker, ann, kite, .. } = kite_with_telescope()
    (bo, listed) = (joined("bo"), ann.send(Server.parts.list(kite)))
    expect revise_now(ann, kite, many_parts("Bolt", 0)) fails e and e.message.contains("no parts")
    expect revise_now(ann, kite, many_parts("Bolt", 501)) fails e
      and e.message.contains("up to 500")
    expect revise_now(broker, kite, march_sheet) fails e and e.kind is :forbidden

    (seen, sheet) = (Seen<Parts>.of(each(copy listed, [])), sheet_from(march_sheet))
    real = bo.post_call(Server.parts.revise(kite, seen, sheet))
    made_up = bo.post_call(Server.parts.revise("none", seen, sheet))
    expect real.status() == 404 and made_up.status() == 404 and real.body == made_up.body
    expect ann.send(Server.parts.list(kite)) == listed
  })
}

test "of a revision and a weighing at the same time, only one is saved" (_seed: sim.Seed) {
  play(() => {
    Project { ann, kite, .. } = kite_with_telescope()
    sent = [
      revising(ann, kite, march_sheet),
      revising(ann, kite, many_parts("Bolt", 2)),
      Server.parts.weigh(kite, Seen.of(first_part(ann, kite)), 4000),
    ]

    simulate(only: [], () => {
      statuses = tasks.map_index(3, i => ann.post_call(sent[i]).status())
      expect statuses.sorted() == [200, 400, 400]
      expect likely(ann, kite) == [10_076, 24, 7723][statuses.find(200) else panic("one was saved")]
    })
  })
}

test "the largest list can be revised with the largest sheet" {
  play(() => {
    ann = joined("ann")
    kite = ask_for_place(ann, add_launch(signed_in("admin")), "Kite", 5)
    for letter in ["🛰", "\u{1}", "\u{2}"] {
      name = letter.repeat(80)
      heaviest = PartDetails {
        name,
        subsystem: :propulsion,
        quantity: 10_000,
        grams_each: 10_000_000,
      }

      sheet = Sheet { rows: List.filled(500, heaviest), has_subsystems: true }
      ann.send(Server.parts.revise(kite, Seen.of(ann.send(Server.parts.list(kite))), sheet))
      expect ann.send(Server.parts.list(kite)).map(it => it.details) == sheet.rows
    }
  })
}
