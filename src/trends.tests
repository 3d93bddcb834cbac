import calls { Edit, Seen }
import sim
import tasks
import server/saved_state
import server/scenarios { TestClient, checkpoint, kill, move_clock, start, stored_rows }
import ../share/mass { usual_growth }
import ../share/part { Part }
import ./account { joined }
import ./clock { day, set_clock }
import ./decisions { book, deleting }
import ./launches { add_launch, set_calculated }
import ./main { play }
import ./parts { add_part, first_part, revise_now, revising }
import ./records { Launch, PartList, Satellite, Seat }
import ./samples { Project, first_sheet, kite_with_telescope, many_parts, march_sheet, sheet_from }
import ./satellites { ask_for_place, delete_now, seen }

with scenarios

pub fn points(viewer: TestClient, id: Str) -> List<Text> {
  viewer.send(Server.trends.of_satellite(id)).map(it => "{it.day} {it.listed} {it.likely}")
}

test "a day in UTC has one point, from its last update or new percentages, even after a restart" {
  play(() => {
    Project { broker, ann, launch, kite } = kite_with_telescope()
    set_clock("2027-03-20T23:59:00Z")
    revise_now(ann, kite, march_sheet)
    move_clock(2m)
    set_calculated(broker, launch, 15)
    kill()
    start([])
    expect points(ann, kite)
      == ["2027-03-01 8464 9643", "2027-03-20 9271 10076", "2027-03-21 9271 10412"]

    set_clock("2027-03-21T12:00:00Z")
    set_calculated(broker, launch, 10)
    expect points(broker, kite)
      == ["2027-03-01 8464 9643", "2027-03-20 9271 10076", "2027-03-21 9271 10076"]
  })
}

type Save = add | import_rows | edit_nothing | weigh | remove | remove_all

test "each way of saving parts adds a point, even if it changes nothing" {
  (save, expected) = each(
    (Save.add, "8474 9655"),
    (Save.import_rows, "8484 9667"),
    (Save.edit_nothing, "8464 9643"),
    (Save.weigh, "7464 7723"),
    (Save.remove, "3464 3643"),
    (Save.remove_all, "0 0"),
  )

  play(() => {
    Project { ann, kite, .. } = kite_with_telescope()
    telescope = first_part(ann, kite)
    move_clock(24h)
    match save {
      :add => add_part(ann, kite, "Bolt", 10, :estimated)
      :import_rows => ann.send(Server.parts.add_all(kite, sheet_from(many_parts("Bolt", 2)).rows))
      :edit_nothing => {
        _ = ann.send(Server.parts.update(kite, 1, Edit.of(telescope.details, telescope.details)))
      }
      :weigh => ann.send(Server.parts.weigh(kite, Seen.of(telescope), 4000))
      :remove => ann.send(Server.parts.remove(kite, Seen.of(telescope)))
      :remove_all => for _ in 0..4 {
        ann.send(Server.parts.remove(kite, Seen.of(first_part(ann, kite))))
      }
    }

    expect points(ann, kite) == ["2027-03-01 8464 9643", "2027-03-02 {expected}"]
  })
}

test "new percentages only add a point where they change the likely total" {
  play(() => {
    (Project { broker, ann, launch, kite }, bo) = (kite_with_telescope(), joined("bo"))
    (hawk, wren) = (book(broker, bo, launch, "Hawk", 70), ask_for_place(bo, launch, "Wren", 1))
    (auk, tern) =
      (book(broker, bo, launch, "Auk", 1), book(broker, bo, add_launch(broker), "Tern", 1))
    for id in [copy wren, copy tern] { add_part(bo, id, "Bus", 100, :calculated) }
    add_part(bo, auk, "Pin", 1, :calculated)  // Its allowance is a gram at either percentage.
    move_clock(24h)
    set_calculated(broker, launch, 15)
    expect points(ann, kite) == ["2027-03-01 8464 9643", "2027-03-02 8464 9711"]
    expect points(bo, wren) == ["2027-03-01 100 110", "2027-03-02 100 115"]
    expect points(bo, hawk).is_empty() and points(bo, auk) == ["2027-03-01 1 2"]
    expect points(bo, tern) == ["2027-03-01 100 110"]
  })
}

test "a revision that's refused leaves the trend as it was" {
  play(() => {
    Project { broker, ann, kite, .. } = kite_with_telescope()
    stale = revising(ann, kite, march_sheet)
    add_part(ann, kite, "Bolt", 10, :estimated)
    earlier = stored_rows("trends")
    move_clock(24h)
    expect revise_now(ann, kite, many_parts("Bolt", each(0, 501))) fails _
    expect revise_now(broker, kite, march_sheet) fails _
    expect ann.send(stale) fails e and e.code == "changed_elsewhere"
    expect earlier.size == 1 and stored_rows("trends") == earlier
  })
}

test "if the clock is set back, the newest point takes the new figures, and no other changes" {
  play(() => {
    Project { ann, kite, .. } = kite_with_telescope()
    set_clock("2027-03-20T12:00:00Z")
    revise_now(ann, kite, march_sheet)
    set_clock(each("2027-03-19T12:00:00Z", "2027-03-01T12:00:00Z"))
    add_part(ann, kite, "Bolt", 10, :estimated)
    expect points(ann, kite) == ["2027-03-01 8464 9643", "2027-03-20 9281 10088"]
  })
}

test "a revision and new percentages at the same time leave a point that has both" (
  _seed: sim.Seed,
) {
  play(() => {
    Project { broker, ann, launch, kite } = kite_with_telescope()
    simulate(only: [], () => {
      _ = tasks.map_index(2, i => if i == 0 {
        revise_now(ann, kite, march_sheet)
      } else {
        set_calculated(broker, launch, 15)
      })

      expect points(ann, kite) == ["2027-03-01 9271 10412"]
    })
  })
}

test "a revision and its point are saved together, even if the server crashes or its disk fails" {
  play(() => {
    Project { ann, kite, .. } = kite_with_telescope()
    call = revising(ann, kite, march_sheet)
    _ = simulate(() => ann.post_call(call))
    saved = (ann.send(Server.satellites.summary(kite)).budget.likely, points(ann, kite))
    expect saved == (9643, ["2027-03-01 8464 9643"]) or saved == (10_076, ["2027-03-01 9271 10076"])
  })
}

test "another customer gets the same answer for a trend as for a satellite that doesn't exist" {
  play(() => {
    (kite, bo) = (kite_with_telescope().kite, joined("bo"))
    real = bo.post_call(Server.trends.of_satellite(kite))
    made_up = bo.post_call(Server.trends.of_satellite("none"))
    expect real.status() == 404 and made_up.status() == 404 and real.body == made_up.body
  })
}

test "a trend is deleted with its satellite, by a broker or by its team" {
  play(() => {
    Project { broker, ann, launch, kite } = kite_with_telescope()
    wren = ask_for_place(ann, launch, "Wren", 1)
    add_part(ann, wren, "Bus", 100, :weighed)
    broker.send(Server.decisions.cancel_booking(seen(broker, kite)))
    broker.send(deleting(broker, kite))
    expect stored_rows("trends").size == 1 and points(ann, wren).size == 1
    delete_now(ann, wren)
    expect stored_rows("trends").is_empty()
  })
}

// ## Rows from before there were trends

fn kite_with_no_trend() -> State {
  var db = State {}
  launch = Launch { name: "Dawn", rocket: "Heron", date: day("2027-09-01"), growth: usual_growth }
  kite = Satellite { name: "Kite", customer: "Kite Lab", launch_id: "dawn", booked: 10_000 }
  rows = sheet_from(first_sheet).rows
  listed = List.filled_by(rows.size, i => Part { number: i + 1, details: rows[i] })
  db.launches.put("dawn", launch)
  db.satellites.put("kite", Private("kite", kite))
  db.part_lists.put("kite", Private("kite", PartList { parts: listed, last_number: 4 }))
  db.teams.put(("ann", "kite"), Seat { email: "ann@example.com" })
  db
}

const in_june = day("2027-06-01")

test "a list from before there were trends has no points and isn't stale, until it's saved" {
  (ann, now) = (backend.fake_user("ann"), in_june.start_of_day())
  var db = kite_with_no_trend(), tx = saved_state.fake_tx("ann", now)
  summary = satellites.summarize(db, ann, now, "kite")
  expect of_satellite(ann, db, "kite").is_empty()
  expect summary.updated_on is none and not summary.is_stale

  parts.remove(ann, edit db, edit tx, "kite", Seen.of(parts.list(ann, db, "kite")[3]))
  expect of_satellite(ann, db, "kite") == [Point { day: in_june, listed: 8420, likely: 9594 }]
  satellites.erase(edit db, "kite")
  expect db.trends.size() == 0
}

test "new percentages give such a list a point, and still no day of last update" {
  (ann, now) = (backend.fake_user("ann"), in_june.start_of_day())
  var db = kite_with_no_trend()
  record_growth(edit db, ann, now, "kite", usual_growth, Growth { ..usual_growth, calculated: 15 })

  expect of_satellite(ann, db, "kite") == [Point { day: in_june, listed: 8464, likely: 9711 }]
  expect satellites.summarize(db, ann, now, "kite").updated_on is none
}
