import ./mass { usual_growth }

fn problem(rows: Str) -> Text {
  _ = read("Name,Stage,Quantity,Grams each\n{rows}") catch e { return e.reason }
  ""
}

test "pasted cells are read by their columns' names" {
  pasted = "grams each\tNAME\tQuantity\tStage\tSubsystem\n12\t Bolt, M3 \t40\tweighed\tGadgets\n\t\t\t\t\n900\t3\" dish\t1\tEstimated\tradio\n"
  expect read(pasted).rows == [
    PartDetails {
      name: "Bolt, M3",
      subsystem: :other,
      quantity: 40,
      grams_each: 12,
      stage: :weighed,
    },
    PartDetails {
      name: "3\" dish",
      subsystem: :radio,
      quantity: 1,
      grams_each: 900,
      stage: :estimated,
    },
  ]
  expect read("").rows.is_empty()
}

test "a mistake is reported with its row, and is never guessed at" {
  expect read("Name,Stage,Qty,Grams each\nBolt,weighed,4,2") fails e
    and e.reason == "The first row has no column called “Quantity”."
  expect problem("Bolt,weighed,4,2\nNut,guessed,4,1").starts_with("Row 3: the stage")
  expect problem("Bolt,weighed,4,{each("1.5", "0", "", "2 kg", "\"1,200\"")}")
    .starts_with("Row 2: the mass")
  expect problem("Bolt,weighed,4,1,200").contains("more cells")
  expect problem("Bolt,weighed,,2").starts_with("Row 2: the quantity")
  expect problem(" ,weighed,4,2").starts_with("Row 2: the name")
}

test "a downloaded sheet reads back as the same parts" (details: PartDetails) {
  name = each("Bolt", "=SUM(A1)", "-Z panel", "Dish, 3\"", "a;b;c", "Düse")
  named = PartDetails { ..details, name }
  expect read(write([Part { number: 1, details: named }], usual_growth)).rows == [named]
}

test "two ditto marks don't hide the cells between them" {
  header = "Name\tSubsystem\tStage\tQuantity\tGrams each\nFrame\tStructure\tweighed\t1\t100"
  expect read("{header}\nPanel\t\"\tweighed\t4\t900\nBolt\t\"\tweighed\t1\t5") fails e
    and e.reason == runs_on(3)
  expect problem("Bolt,\",weighed,\",4").starts_with("Row 2: a quote mark")

  // Here one pair of marks joins two rows, and another takes away the cell that's left over.
  twice = "Bolt,weighed,\",\",1,1,7,\"\nNut,weighed,\",\"spare,1,1,7,\""
  expect read("Name,Stage,Supplier,Finish,Quantity,Grams each,Total,Notes\n{twice}") fails _
}

test "a comma in a number doesn't cut it short, even if the last column is blank" {
  expect read("Name,Stage,Quantity,Grams each,Notes\nBattery,weighed,1,1,200,") fails e
    and e.reason.contains("more cells")
}

test "of two columns with the same name, neither is guessed to be the one that's meant" {
  expect read("Name,Stage,Quantity,Grams each,quantity\nBolt,weighed,1,10,40") fails e
    and e.reason == "The first row has two columns called “Quantity”."
}

// What someone might type in a column that we don't read.
table Remark | typed: Str {
  blank      | ""
  words      | "as drawn"
  ditto      | "\""
  inches     | "3\""
  unclosed   | "\"flight spare"
}

// Each sheet has one kind of slip. Two kinds in one row can add up to a table with no sign of
// either.
type Slip = nothing | quote_marks | commas_in_numbers | repeated_heading

data TypedRow { quantity: Quantity, grams_each: PieceMass, stage: Stage, remarks: [Remark; 3] }

test "a sheet that a person has typed gives just the parts that they meant, or is refused" (
  rows: [TypedRow; 3],
  turn: u8,
) {
  (slip, separator) = (each(Slip.all), each(",", ";", "\t"))
  spare = if slip is :repeated_heading { "Quantity" } else { "Total" }
  var lines: List<List<Text>> = [
    ["Name", "Stage", "Supplier", "Finish", "Quantity", "Grams each", spare, "Notes"],
  ]
  var meant = List<PartDetails>()
  for i, row in rows {
    TypedRow { quantity, grams_each, stage, remarks } = row
    part = PartDetails { name: "Part {i}", quantity, grams_each, stage }
    typed = remarks.map(it => if slip is :quote_marks or it is :words { it.typed } else { "" })
    grams = if slip is :commas_in_numbers { grams_each.with_commas() } else { "{grams_each}" }
    lines.push([part.name, stage.label, typed[0], typed[1], "{quantity}", grams, "7", typed[2]])
    meant.push(part)
  }

  first = Int(turn) % 8  // The columns may start anywhere.
  sheet = lines.map(cells => (cells[first..] + cells[..first]).join(separator)).join("\n")
  found = read(sheet) catch _ {
    expect slip is not :nothing
    return
  }

  expect found.rows == meant
}

test "a row may leave off its last cells, and a note may have commas" {
  note = each("", ",\"Bought in May, from stock. Check the thread, too.\"")
  expect read("Name,Stage,Quantity,Grams each,Notes\nBolt,weighed,4,2{note}").rows
    == [PartDetails { name: "Bolt", quantity: 4, grams_each: 2, stage: :weighed }]
}

test "a mistake's row is the one that a spreadsheet shows, which counts blank lines" {
  expect problem("Bolt,weighed,4,2\n\n\nNut,guessed,4,1").starts_with("Row 5: the stage")
}

fn runs_on(row: Int) -> Text {
  "Row {row}: a quoted cell runs past the end of its line. Remove the stray quote mark (\") or the line break."
}

test "a quoted cell that runs past its line is refused at the row where it starts" {
  (separator, ending) = (each(",", ";", "\t"), each("\n", "\r\n", "\r"))
  (row, sheet) = each(
    (3, dittos),
    (
      2,
      """
        Name,Stage,Quantity,Grams each,Notes,Supplier,Finish
        A,weighed,1,5,,Acme,"
        B,weighed,1,900,"
        """,
    ),
    (
      2,
      """
        Name,Stage,Quantity,Grams each,Notes
        A,weighed,1,5,"two
        lines"
        """,
    ),
  )
  expect read(sheet.replace(",", separator).replace("\n", ending)) fails e
    and e.reason == runs_on(row)
}

pub const dittos = """
  Name,Subsystem,Stage,Quantity,Grams each,Notes
  Frame,Structure,weighed,1,2100
  Panel,",weighed,4,900
  Bolt,",weighed,1,5,spare
  """

test "quote marks that stay within a line are read as they were meant" {
  sheet = """
    Name,Stage,Quantity,Grams each,Notes
    "Bolt, M3",weighed,1,5,"from stock, May"
    Tube 3",weighed,1,900,
    """
  expect read(sheet.replace("\n", each("\n", "\r\n", "\r"))).rows
      .map(it => (it.name, it.grams_each))
    == [("Bolt, M3", 5), ("Tube 3\"", 900)]
}

// A plain reading of one line, to tell whether a cell's opening quote is still open at its end.
fn ends_in_quotes(line: Str, separator: Str) -> Bool {
  var is_open = false
  for piece in line.split_text(separator) {
    quotes = piece.bytes.count(byte => byte == '"')
    if is_open or piece.starts_with("\"") {
      is_open = is_open != (quotes % 2 == 1)
      if not is_open and not piece.ends_with("\"") { return false }  // It's refused as no table.
    }
  }

  is_open
}

data LooseRow { remarks: [Remark; 3], kept: u8, follows_a_gap: Bool }

test "each line of a sheet is one part, or the sheet is refused where a quote is left open" (
  rows: [LooseRow; 4],
  last_heading: Remark,
) {
  (separator, ending) = (each(",", ";", "\t", "|"), each("\n", "\r\n", "\r"))
  headings: List<Text> = [
    "Name",
    "Stage",
    "Quantity",
    "Grams each",
    "Notes",
    "Supplier",
    last_heading.typed,
  ]
  var lines: List<Text> = [headings.join(separator)]
  for i, row in rows {
    if row.follows_a_gap { lines.push("") }
    needed: List<Text> = ["Part {i}", "weighed", "1", "{i + 1}"]
    remarks = row.remarks[..3 - Int(row.kept) % 4].map(it => Text(it.typed))
    lines.push((needed + remarks).join(separator))
  }

  sheet = lines.join(ending) + each("", ending)
  if lines.find_where(line => ends_in_quotes(line, separator)) is some(at) {
    expect read(sheet) fails e and e.reason == runs_on(at + 1)
    return
  }

  found = read(sheet) catch problem {
    // A pair of marks within one line may have joined its cells.
    expect lines.any(line => line.bytes.count(byte => byte == '"') > 1)
    expect not problem.reason.contains("runs past")
    return
  }

  expect found.rows.map(it => "{it.name}: {it.grams_each}")
    == ["Part 0: 1", "Part 1: 2", "Part 2: 3", "Part 3: 4"]
}

test "a byte order mark doesn't hide an open quote, and a lone CR is still refused" {
  expect read("\u{feff}\"Name,Stage\nBolt\",weighed") fails e and e.reason == runs_on(1)
  expect problem("\u{feff}\",a,\"\nBolt\",weighed") == runs_on(2)
  expect problem("\"Bolt\rM3\",weighed,1,5") == runs_on(2)
  expect problem("Bolt,weighed,1,5\rNut,weighed,1,5").starts_with("That isn't a table")
}

test "a stray quote among the headings doesn't hide the sheet's separator" {
  expect read("Name;Stage;Quantity;Grams each;\"Notes\nBolt;weighed;1;5") fails e
    and e.reason == runs_on(1)
}

test "a blank line before the headings counts as a row, whether lines end in LF or CR CR LF" {
  lines: [Str] = [
    "",
    `"Name";"Stage";"Quantity";"Grams each"`,
    "Bolt, M3;weighed;4;2",
    "Nut;weighed;4;1",
  ]
  sheet = lines.join(each("\n", "\r\r\n"))
  expect read(sheet).rows.map(it => (it.name, it.quantity, it.grams_each))
    == [("Bolt, M3", 4, 2), ("Nut", 4, 1)]

  guessed = sheet.replace("M3;weighed", "M3;guessed")
  expect read(guessed) fails e and e.reason.starts_with("Row 3: the stage")
  expect read(guessed.replace("Nut", "\"Nut")) fails e and e.reason == runs_on(4)
}

test "of several faults, an open quote is reported first, and otherwise the earliest" {
  expect problem("\"Bolt\"s,weighed,4,2\n\"Nut,weighed,4,1") == runs_on(3)
  expect problem("Bolt,guessed,4,2\n\"Nut\"s,weighed,4,1\n \"Pin\",weighed,4,1")
    .contains("on line 3")
  expect problem("\"Bolt\"s,weighed,4,2\nNut,weighed,4,1\rPin").contains("on line 2")
  expect problem("Bolt,weighed,4,2\r\"Nut\"s,weighed,4,1").contains("a CR isn't followed by an LF")
}

test "a misspelled heading is named, whatever separates the cells" {
  expect read(
    "Name,Stage,Qty,Grams each\nBolt,weighed,4,2".replace(",", each(";", "\t", "|"))
  ) fails e and e.reason == "The first row has no column called “Quantity”."
}
