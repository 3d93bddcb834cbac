// A parts list as a spreadsheet has it.
import csv
import unicode
import ./mass { Growth, Stage }
import ./part { Part, PartDetails, PartName, PieceMass, Quantity, Subsystem }

// Why a sheet can't be read, in words for the person who pasted it.
pub data Unreadable { reason: Text }

// With no Subsystem column, each row's subsystem is Other.
pub data Sheet { rows: List<PartDetails>, has_subsystems: Bool }

// A missing column isn't given a default, since a misspelled "Quantity" would then hide some mass.
const needed_columns: List<Text> = ["Name", "Stage", "Quantity", "Grams each"]

pub fn write(parts: [Part], growth: Growth) -> Text {
  var sheet = csv.Writer.for_people(',', [:words])
  sheet.write_row([
    "Name", "Subsystem", "Stage", "Quantity", "Grams each", "Allowance (g)", "Likely (g)",
  ])
  for line in parts {
    PartDetails { name, subsystem, quantity, grams_each, stage } = line.details
    sheet.write_row([
      name,
      subsystem.label,
      stage.label,
      "{quantity}",
      "{grams_each}",
      "{line.allowance(growth)}",
      "{line.likely(growth)}",
    ])
  }

  "\u{feff}{sheet.take_text()}"  // Without this mark, Excel garbles any letter that isn't ASCII.
}

// Reads a CSV file or pasted cells. The first row names the columns, which may be in any order.
pub fn read(text: Str) -> Sheet fails Unreadable {
  lines = text.replace("\r\r\n", "\n").replace("\r\n", "\n").replace("\r", "\n").lines()
  separator = separator_of_headings(lines) else csv.guess_separator(text)
  check_each_line_is_a_row(lines, separator)
  rows = numbered_rows(text, separator) catch problem {
    fail Unreadable { reason: "That isn't a table: {problem}." }
  }

  (_, header) = rows.first() else return Sheet { rows: [], has_subsystems: false }
  check_header(header)

  var parts = List<PartDetails>()
  for index, (number, cells) in rows {
    if cells.all(it => it.is_blank()) { continue }
    _ = {
      check_cells_line_up(cells, header.size, separator)
      if index > 0 { parts.push(read_row(header, cells)) }
    } catch problem {
      fail Unreadable { reason: "Row {number}: {problem.reason}" }
    }
  }

  Sheet { rows: parts, has_subsystems: header.any(name => is_same(name, "Subsystem")) }
}

// A guess from the whole sheet can be misled by a stray quote, which would then go unreported.
fn separator_of_headings(lines: [Str]) -> csv.Separator? {
  headings = (try lines.first_where(line => not line.is_empty())).replace("\"", "")
  separators: [csv.Separator] = [',', ';', '\t', '|']
  separators.first_where(separator => {
    names = headings.split(separator).list()
    needed_columns.all(column => names.any(name => is_same(name, column)))
  })
}

// A stray quote, such as a ditto mark, can't be told from one that opens a cell of several lines.
// So each line is read alone, and has to close the quotes that it opens.
fn check_each_line_is_a_row(lines: [Str], separator: csv.Separator) {
  for index, line in lines {
    // The blank line stops a byte order mark from being skipped, as it isn't within a sheet.
    _ = numbered_rows("\n{line}", separator) catch problem {
      if problem.kind is not :unclosed_quote { continue }
      fail Unreadable {
        reason: "Row {index + 1}: a quoted cell runs past the end of its line. Remove the stray quote mark (\") or the line break.",
      }
    }
  }
}

// Each row comes with the number that a spreadsheet shows beside it.
fn numbered_rows(text: Str, separator: csv.Separator) -> List<(Size, List<Text>)> {
  repaired = csv.repair(text, separator, leniency: csv.Leniency { quotes: :allow_bare })
  var reader = csv.reader(repaired, separator), rows = List<(Size, List<Text>)>()
  while reader.next() { rows.push((reader.row_number, reader.row)) }
  rows
}

fn check_header(header: [Text]) {
  for column in needed_columns {
    count = header.count(name => is_same(name, column))
    if count == 0 {
      fail Unreadable { reason: "The first row has no column called “{column}”." }
    }

    if count > 1 {
      fail Unreadable { reason: "The first row has two columns called “{column}”." }
    }
  }
}

// Refuses a row whose cells may be under the wrong headings.
fn check_cells_line_up(cells: [Text], width: Size, separator: csv.Separator) {
  // A stray quote, such as a ditto mark, makes one cell of everything up to the next.
  if cells.size < width and cells.any(it => it.has(separator)) {
    fail Unreadable { reason: "a quote mark (\") seems to have joined several cells into one." }
  }

  // An unquoted comma, as in 1,200, cuts a number short. The extra cell may well be blank.
  if cells.size > width {
    fail Unreadable { reason: "it has more cells than the first row." }
  }
}

fn read_row(header: [Text], cells: [Text]) -> PartDetails {
  name = PartName.of(csv.unescape_formula(cell(header, cells, "Name")))
    else fail Unreadable { reason: "the name has to be 1 to 80 characters." }
  stage = Stage.all.first_where(it => is_same(it.label, cell(header, cells, "Stage")))
    else fail Unreadable { reason: "the stage has to be estimated, calculated or weighed." }
  quantity = Quantity.of(cell(header, cells, "Quantity").to_int() else 0)
    else fail Unreadable { reason: "the quantity has to be a whole number from 1 to 10000." }
  grams_each = PieceMass.of(cell(header, cells, "Grams each").to_int() else 0)
    else fail Unreadable { reason: "the mass has to be whole grams, from 1 to 10000000." }
  subsystem = Subsystem.all.first_where(it => is_same(it.label, cell(header, cells, "Subsystem")))

  PartDetails { name, subsystem: subsystem else :other, quantity, grams_each, stage }
}

fn cell(header: [Text], cells: [Text], column: Str) -> Text {
  at = header.find_where(name => is_same(name, column)) else return ""
  unicode.trim(cells.get(at) else "")
}

fn is_same(typed: Str, word: Str) -> Bool { typed.trim().equals_no_case_ascii(word) }
