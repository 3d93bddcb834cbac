// A parts list as a spreadsheet has it.
import csv
import unicode
import ./mass { Growth, Stage }
import ./part { Part, PartDetails, PartName, PieceMass, Quantity, Subsystem }

// Why a sheet can't be read, in words for the person who pasted it.
pub data Unreadable { reason: Text }

// With no Subsystem column, each row's subsystem is Other.
pub data Sheet { rows: List<PartDetails>, has_subsystems: Bool }

// A missing column isn't given a default, since a misspelled "Quantity" would then hide some mass.
const needed_columns: List<Text> = ["Name", "Stage", "Quantity", "Grams each"]

pub fn write(parts: [Part], growth: Growth) -> Text {
  var sheet = csv.Writer.for_people(',', [:words])
  sheet.write_row([
    "Name", "Subsystem", "Stage", "Quantity", "Grams each", "Allowance (g)", "Likely (g)",
  ])
  for line in parts {
    PartDetails { name, subsystem, quantity, grams_each, stage } = line.details
    sheet.write_row([
      name,
      subsystem.label,
      stage.label,
      "{quantity}",
      "{grams_each}",
      "{line.allowance(growth)}",
      "{line.likely(growth)}",
    ])
  }

  "\u{feff}{sheet.take_text()}"  // Without this mark, Excel garbles any letter that isn't ASCII.
}

// One line of a sheet, with the number that a spreadsheet shows beside it.
data Row { number: Int, cells: List<Text> }

// Reads a CSV file or pasted cells. Each line is one row. The first row names the columns, which
// may be in any order, and each of the others is a part.
pub fn read(text: Str) -> Sheet fails Unreadable {
  lines = with_lf_endings(text).lines()
  separator = find_separator(text, lines)
  rows = read_rows(text, lines, separator)
  header = rows.first()?.cells else return Sheet { rows: [], has_subsystems: false }
  check_header(header)

  var parts = List<PartDetails>()
  for row in rows[1..] {
    if row.cells.all(it => it.is_blank()) { continue }
    part = read_part(header, row.cells, separator) catch problem {
      fail Unreadable { reason: "Row {row.number}: {problem.reason}" }
    }

    parts.push(part)
  }

  Sheet { rows: parts, has_subsystems: header.any(name => is_same(name, "Subsystem")) }
}

// A line ends in LF, in CR LF, or in a lone CR, as on an old Mac. CR CR LF is one ending too. It's
// what Windows makes of a CR LF that a program writes as text, and isn't a blank row.
fn with_lf_endings(text: Str) -> Text {
  text.replace("\r\r\n", "\n").replace("\r\n", "\n").replace("\r", "\n")
}

// The separator is the one that sets the needed headings apart. If none does, the sheet will be
// refused, and a guess only serves to name the right fault. It can't do more, since a stray quote
// can mislead it.
fn find_separator(text: Str, lines: [Str]) -> csv.Separator {
  headings = (lines.first_where(line => not line.is_empty()) else "").replace("\"", "")
  separators: [csv.Separator] = [',', ';', '\t', '|']
  for separator in separators {
    names = headings.split(separator).list()
    if needed_columns.all(column => names.any(name => is_same(name, column))) { return separator }
  }

  csv.guess_separator(text)
}

// A stray quote, such as a ditto mark, can't be told from one that opens a cell of several lines.
// So each line is read alone, and a quote that's left open is reported ahead of any other fault.
fn read_rows(text: Str, lines: [Str], separator: csv.Separator) -> List<Row> {
  var rows = List<Row>(), faults = List<csv.ParseError>()
  for index, line in lines {
    number = index + 1

    // The blank line stops a byte order mark from being skipped, as it isn't within a sheet.
    parsed = parse("\n{line}", separator) catch problem {
      if problem.kind is :unclosed_quote {
        fail Unreadable {
          reason: "Row {number}: a quoted cell runs past the end of its line. Remove the stray quote mark (\") or the line break.",
        }
      }

      faults.push(csv.ParseError { line: number, kind: problem.kind })
      continue
    }

    for cells in take parsed { rows.push(Row { number, cells }) }
  }

  check_endings(text, separator)
  if faults.first() is some(problem) { fail not_a_table(problem) }
  rows
}

// Among LFs, a lone CR may be part of a cell. No one line can show that, so csv judges the whole
// text, and names its first fault.
fn check_endings(text: Str, separator: csv.Separator) {
  has_lone_cr = text.replace("\r\r\n", " ").replace("\r\n", " ").has('\r')
  if has_lone_cr {
    _ = parse(text, separator) catch problem { fail not_a_table(problem) }
  }
}

// A quote mark within a cell, as in 3" dish, is ordinary text.
fn parse(text: Str, separator: csv.Separator) -> List<List<Text>> {
  csv.rows(csv.repair(text, separator, leniency: csv.Leniency { quotes: :allow_bare }), separator)
}

fn not_a_table(problem: csv.ParseError) -> Unreadable {
  Unreadable { reason: "That isn't a table: {problem}." }
}

fn check_header(header: [Text]) {
  for column in needed_columns {
    count = header.count(name => is_same(name, column))
    if count == 0 {
      fail Unreadable { reason: "The first row has no column called “{column}”." }
    }

    if count > 1 {
      fail Unreadable { reason: "The first row has two columns called “{column}”." }
    }
  }
}

// Refuses a row whose cells may be under the wrong headings.
fn check_cells_line_up(cells: [Text], width: Size, separator: csv.Separator) {
  // A stray quote, such as a ditto mark, makes one cell of everything up to the next.
  if cells.size < width and cells.any(it => it.has(separator)) {
    fail Unreadable { reason: "a quote mark (\") seems to have joined several cells into one." }
  }

  // An unquoted comma, as in 1,200, cuts a number short. The extra cell may well be blank.
  if cells.size > width {
    fail Unreadable { reason: "it has more cells than the first row." }
  }
}

fn read_part(header: [Text], cells: [Text], separator: csv.Separator) -> PartDetails {
  check_cells_line_up(cells, header.size, separator)
  name = PartName.of(csv.unescape_formula(cell(header, cells, "Name")))
    else fail Unreadable { reason: "the name has to be 1 to 80 characters." }
  stage = Stage.all.first_where(it => is_same(it.label, cell(header, cells, "Stage")))
    else fail Unreadable { reason: "the stage has to be estimated, calculated or weighed." }
  quantity = Quantity.of(cell(header, cells, "Quantity").to_int() else 0)
    else fail Unreadable { reason: "the quantity has to be a whole number from 1 to 10000." }
  grams_each = PieceMass.of(cell(header, cells, "Grams each").to_int() else 0)
    else fail Unreadable { reason: "the mass has to be whole grams, from 1 to 10000000." }
  subsystem = Subsystem.all.first_where(it => is_same(it.label, cell(header, cells, "Subsystem")))

  PartDetails { name, subsystem: subsystem else :other, quantity, grams_each, stage }
}

fn cell(header: [Text], cells: [Text], column: Str) -> Text {
  at = header.find_where(name => is_same(name, column)) else return ""
  unicode.trim(cells.get(at) else "")
}

fn is_same(typed: Str, word: Str) -> Bool { typed.trim().equals_no_case_ascii(word) }
