import ./mass { Stage, usual_growth }
import ./part { Subsystem }

fn numbered(listed: [PartDetails]) -> Parts {
  List.filled_by(listed.size, i => Part { number: i + 1, details: listed[i] })
}

fn piece(name: Str, grams_each: Int) -> PartDetails { PartDetails { name, grams_each } }

test "a name that repeats pairs off in order, and a matched part keeps its place" {
  parts = numbered([piece("Panel", 100), piece("Boom", 500), piece("Panel", 500)])
  sheet = Sheet { rows: [piece("Boom", 500), piece("Panel", 500)], has_subsystems: false }
  revision = Revision(parts, sheet)
  expect revision.parts() == numbered([piece("Panel", 500), piece("Boom", 500)])
  expect revision.rows.map(row => (row.position, row.change())) == [(1, :changed), (0, :unchanged)]
  expect revision.removed == [parts[2]]
}

test "a part only keeps its subsystem if the sheet has no column for that" {
  parts = numbered([PartDetails { ..piece("Lens", 5), subsystem: :payload }])
  (heading, cell, expected) = each(
    ("Notes", "Power", Subsystem.payload),
    (" subsystem ", "Power", Subsystem.power),
    ("Subsystem", "", Subsystem.other),
  )

  sheet = parts_sheet.read("Name,Stage,Quantity,Grams each,{heading}\nLens,estimated,1,5,{cell}")
  expect Revision(parts, sheet).parts().map(it => it.details.subsystem) == [expected]
}

test "a downloaded list revises nothing, however its names were typed" (details: PartDetails) {
  name = each("Bolt", " Bolt ", "Bolt\u{a0}", "=SUM(A1)", " =A1", "\t-Z panel", "'=A1", "Dish, 3\"")
  parts = numbered([PartDetails { ..details, name }, piece("Bolt", 7)])
  revision = Revision(parts, parts_sheet.read(parts_sheet.write(parts, usual_growth)))
  expect revision.parts() == parts and revision.removed.is_empty()
  expect revision.rows.all(row => row.change() is :unchanged)
}

test "a sheet with no parts, or over 500, is refused" {
  count = each(0, 1, 500, 501)
  sheet = Sheet { rows: List.filled(count, piece("Bolt", 1)), has_subsystems: true }
  if count is 0 | 501 {
    expect Revision([], sheet) fails _
  } else {
    expect Revision([], sheet).rows.size == count
  }
}

// There are few of each, so that names often repeat and values often agree.
table Name    | typed: Str | meant: Str {
  bolt        | "Bolt"     | "Bolt"
  spaced_bolt | " Bolt  "  | "Bolt"
  small_bolt  | "bolt"     | "bolt"
  nut         | "Nut"      | "Nut"
}

data Item { name: Name, stage: Stage, is_power: Bool, is_pair: Bool, is_heavy: Bool }
type Items = List<Item> where 1 <= it.size <= 8

fn Item.details(self) -> PartDetails {
  PartDetails {
    name: @name.typed,
    subsystem: if @is_power { :power } else { :other },
    quantity: if @is_pair { 2 } else { 1 },
    grams_each: if @is_heavy { 90 } else { 5 },
    stage: @stage,
  }
}

// The second Bolt on one side pairs with the second Bolt on the other.
fn partner(at: Size, own: [Item], others: [Item]) -> Size? {
  name = own[at].name.meant
  namesakes = List.filled_by(others.size, i => Size(i)).filter(i => others[i].name.meant == name)
  namesakes.get(own[..at].count(item => item.name.meant == name))
}

test "a revision agrees with a plain model" (listed: Items, rows: Items, has_subsystems: Bool) {
  parts = numbered(listed.map(item => item.details()))
  var kept = List<Part>(), removed = List<Part>(), unweighed = List<Part>()
  for at, was in parts {
    row = partner(at, listed, rows) else {
      removed.push(was)
      continue
    }

    is_power = if has_subsystems { rows[row].is_power } else { listed[at].is_power }
    details = Item { ..rows[row], name: listed[at].name, is_power }.details()
    kept.push(Part { number: was.number, details })
    if listed[at].stage is :weighed and rows[row].stage is not :weighed { unweighed.push(was) }
  }

  var added = List<PartDetails>()
  for at, row in rows {
    if partner(at, rows, listed) is none { added.push(row.details()) }
  }

  revision = Revision(parts, Sheet { rows: rows.map(item => item.details()), has_subsystems })
  revised = revision.parts(last_number: 20)
  expect revised[..kept.size] == kept and revised[kept.size..].map(it => it.details) == added
  expect revised[kept.size..].all(it => 20 < it.number <= 20 + rows.size)
  expect Set.of(revised.map(it => it.number)).size == revised.size
  expect revision.removed == removed and revision.unweighed() == unweighed
}
