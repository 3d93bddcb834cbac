// What revising a parts list from a sheet does to it. The page previews this, and the server saves
// it, so they can't disagree.
import unicode
import ./part { Part, PartDetails, Parts, max_parts }
import ./parts_sheet { Sheet, Unreadable }

// One of a sheet's rows, as it will be saved. `row` is its place among them, and `was` is the part
// that it matches.
pub data Line { row: Size, was: Part?, details: PartDetails }

pub table Change | label: Str {
  new            | "New"
  changed        | "Changed"
  unchanged      | "Unchanged"
}

pub fn Line.change(self) -> Change {
  was = @was else return :new
  if was.details == @details { :unchanged } else { :changed }
}

pub type Lines = List<Line> where it.size <= max_parts

// The lines are in the order of the revised list.
pub data Revision { lines: Lines, removed: List<Part> }

pub fn Revision.new(parts: Parts, sheet: Sheet) -> Revision fails Unreadable {
  claim succeeds == (1 <= sheet.rows.size <= 500)
  claim if succeeds { result.lines.size == sheet.rows.size }
  claim if succeeds {
    every line in result.lines { follows(line, sheet) }
  }

  // No row is dropped or used twice, and no part goes without being listed as removed.
  claim if succeeds {
    every row in 0..sheet.rows.size { result.lines.count(line => line.row == row) == 1 }
  }

  claim if succeeds {
    every listed: Part {
      result.lines.count(line => line.was == listed) + result.removed.count_of(listed)
        == parts.count_of(listed)
    }
  }

  if sheet.rows.is_empty() {
    fail Unreadable { reason: "The sheet has no parts, so it can't revise the list." }
  }

  if sheet.rows.size > max_parts {
    fail Unreadable {
      reason: "The sheet has {sheet.rows.size} parts, and a satellite can list up to {max_parts}.",
    }
  }

  names = sheet.rows.map(details => Text(unicode.trim(details.name)))
  var unmatched =
    List.filled_by(sheet.rows.size, row => Line { row, was: none, details: sheet.rows[row] })
  var matched = List<Line>(), removed = List<Part>()
  for done, listed in parts {
    invariant matched.size + unmatched.size == sheet.rows.size
    invariant every line in unmatched { line.was is none and follows(line, sheet) }
    invariant every row in 0..sheet.rows.size {
      matched.count(line => line.row == row) + unmatched.count(line => line.row == row) == 1
    }

    invariant every other: Part {
      matched.count(line => line.was == other) + removed.count_of(other)
        == parts[..done].count_of(other)
    }

    name = unicode.trim(listed.details.name)
    if unmatched.find_where(line => names[line.row] == name) is some(at) {
      matched.push(unmatched.remove(at).matched_with(listed, sheet.has_subsystems))
    } else {
      removed.push(listed)
    }
  }

  Revision { lines: matched + unmatched, removed }
}

// Whether a line has its row's values, and only matches a part of the same name.
spec fn follows(line: Line, sheet: Sheet) -> Bool {
  row = sheet.rows.get(line.row) else return false
  was = line.was else return line.details == row
  unicode.trim(was.details.name) == unicode.trim(row.name)
    and line.details.name == was.details.name
    and line.details.subsystem
      == (if sheet.has_subsystems { row.subsystem } else { was.details.subsystem })
    and (line.details.stage, line.details.quantity, line.details.grams_each)
      == (row.stage, row.quantity, row.grams_each)
}

// The two names differ at most in spaces that nobody can see, so that isn't made a change.
fn Line.matched_with(self, listed: Part, has_subsystems: Bool) -> Line {
  subsystem = if has_subsystems { @details.subsystem } else { listed.details.subsystem }
  details = PartDetails { ..@details, name: listed.details.name, subsystem }
  Line { row: @row, was: listed, details }
}

// The revised list. Each row has a number after `last_number` set aside, in case its part is new.
pub fn Revision.parts(self, last_number: Int = 0) -> Parts {
  claim result.map(it => it.details) == @lines.map(it => it.details)

  @lines.map(line => Part {
    number: line.was?.number else (last_number + 1 + line.row),
    details: line.details,
  })
}

// The weighed parts that would stay on the list, but stop being weighed.
pub fn Revision.unweighed(self) -> List<Part> {
  @lines
    .filter(line => line.details.stage is not :weighed)
    .filter_map(line => line.was)
    .filter(was => was.details.stage is :weighed)
}
