// The sheets that tests read, and the satellites and launches that they start from.
import calls { Edit }
import server/scenarios { TestClient, move_clock }
import ../share/mass { Growth, TypedMass, usual_growth }
import ../share/parts_sheet { Sheet }
import ./account { joined, signed_in }
import ./clock { set_clock }
import ./decisions { book }
import ./launches { add_launch, set_calculated }
import ./parts { add_part, revise_now }
import ./satellites { ask_for_place }

// ## Sheets

// These list at 8,464 g, and their likely total is 9,643 g.
pub const first_sheet = """
  Name,Subsystem,Stage,Quantity,Grams each
  Telescope,Payload,estimated,1,5000
  Frame,Structure,weighed,1,2100
  Wheel,Attitude control,calculated,4,330
  Bracket,Structure,calculated,4,11
  """

// These list at 9,271 g, and their likely total is 10,076 g.
pub const march_sheet = """
  Name,Stage,Quantity,Grams each
  Radio,estimated,1,451
  Wheel,calculated,4,330
  Telescope,calculated,1,5400
  Frame,weighed,1,2100
  """

// A sheet of estimated parts of 10 g, each with a name of its own.
pub fn many_parts(name: Str, count: Size) -> Text {
  rows = List.filled_by(count, i => "{name} {i + 1},estimated,1,10")
  "Name,Stage,Quantity,Grams each\n{rows.join("\n")}"
}

pub fn sheet_from(text: Str) -> Sheet {
  parts_sheet.read(text) catch _ { panic("it's readable") }
}

// ## One launch

// Ann's satellite Kite is on the launch Dawn, which holds 100 kg. `launch` and `kite` are ids.
pub data Project { broker: TestClient, ann: TestClient, launch: Text, kite: Text }

pub fn kite_with_no_parts(booked: TypedMass = 10, launch_date: Str = "2027-09-01") -> Project {
  (broker, ann) = (signed_in("admin"), joined("ann"))
  launch = add_launch(broker, date: launch_date)
  kite = book(broker, ann, launch, "Kite", booked)
  Project { broker, ann, launch, kite }
}

// Kite has 2 kg booked. Its one part is an estimated 1,001 g, so its likely total is 1,202 g.
pub fn kite_with_battery() -> Project {
  project = kite_with_no_parts(booked: 2)
  add_part(project.ann, project.kite, "Battery", 1001, :estimated)
  project
}

// Kite has 10 kg booked, and Ann has entered the first sheet's parts one at a time.
pub fn kite_with_telescope(launch_date: Str = "2027-09-01") -> Project {
  project = kite_with_no_parts(launch_date: launch_date)
  for details in sheet_from(first_sheet).rows {
    project.ann.send(Server.parts.add(project.kite, details))
  }

  project
}

// Kite is revised just before midnight on 20 March, and the percentages are raised just after.
pub fn kite_in_march(launch_date: Str = "2027-09-01") -> Project {
  project = kite_with_telescope(launch_date)
  set_clock("2027-03-20T23:59:00Z")
  revise_now(project.ann, project.kite, march_sheet)
  move_clock(2m)
  set_calculated(project.broker, project.launch, 15)
  project
}

// Kite has 30 kg booked and needs 24, and Bo's Hawk has 50 and needs 52.8. His Wren needs 5.1 kg,
// and has only asked for a place, for 25. His Tern is on another rocket.
pub fn rideshare() -> Project {
  (project, bo) = (kite_with_no_parts(booked: 30), joined("bo"))
  Project { broker, ann, launch, kite } = project
  add_part(ann, kite, "Bus", 20_000, :estimated)
  add_part(bo, book(broker, bo, launch, "Hawk", 50), "Bus", 48_000, :calculated)
  add_part(bo, ask_for_place(bo, launch, "Wren", 25), "Bus", 5000, :weighed)
  _ = book(broker, bo, add_launch(broker, date: "2028-01-01"), "Tern", 7)
  project
}

// ## Three launches

pub const dusk_growth = Growth { estimated: 30, calculated: 15, weighed: 2 }

pub data Season {
  broker: TestClient,
  ann: TestClient,
  bo: TestClient,
  dawn: Text,
  noon: Text,
  dusk: Text,
  kite: Text,
  hawk: Text,
}

// Dawn and Noon each hold 100 kg, and Dawn has Ann's Kite, with 10 kg booked. Dusk holds 50 kg, has
// higher percentages, and has Bo's Hawk, with 20 kg booked.
pub fn three_launches(dawn_date: Str = "2027-09-01") -> Season {
  (Project { broker, ann, launch: dawn, kite }, bo) = (kite_with_telescope(dawn_date), joined("bo"))
  noon = add_launch(broker, name: "Noon", date: "2027-10-01")
  dusk = add_launch(broker, name: "Dusk", date: "2027-11-01", capacity: 50)
  _ = broker.send(Server.launches.set_growth(dusk, Edit.of(usual_growth, dusk_growth)))
  Season { broker, ann, bo, dawn, noon, dusk, kite, hawk: book(broker, bo, dusk, "Hawk", 20) }
}
