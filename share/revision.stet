// What revising a parts list from a sheet does to it. The page previews this, and the server saves
// it, so they can't disagree.
import unicode
import ./part { Part, PartDetails, Parts, max_parts }
import ./parts_sheet { Sheet, Unreadable }

// One of a sheet's rows, as it will be saved. `row` is its place among them, and `was` is the part
// that it matches.
pub data Line { row: Size, was: Part?, details: PartDetails }

pub table Change | label: Str {
  new            | "New"
  changed        | "Changed"
  unchanged      | "Unchanged"
}

pub fn Line.change(self) -> Change {
  was = @was else return :new
  if was.details == @details { :unchanged } else { :changed }
}

pub type Lines = List<Line> where it.size <= max_parts

// The lines are in the order of the revised list.
pub data Revision { lines: Lines, removed: List<Part> }

pub fn Revision.new(parts: Parts, sheet: Sheet) -> Revision fails Unreadable {
  if sheet.rows.is_empty() {
    fail Unreadable { reason: "The sheet has no parts, so it can't revise the list." }
  }

  if sheet.rows.size > max_parts {
    fail Unreadable {
      reason: "The sheet has {sheet.rows.size} parts, and a satellite can list up to {max_parts}.",
    }
  }

  names = sheet.rows.map(details => Text(unicode.trim(details.name)))
  var unmatched =
    List.filled_by(sheet.rows.size, row => Line { row, was: none, details: sheet.rows[row] })
  var matched = List<Line>(), removed = List<Part>()
  for listed in parts {
    name = unicode.trim(listed.details.name)
    if unmatched.find_where(line => names[line.row] == name) is some(at) {
      matched.push(unmatched.remove(at).matched_with(listed, sheet.has_subsystems))
    } else {
      removed.push(listed)
    }
  }

  Revision { lines: matched + unmatched, removed }
}

// The two names differ at most in spaces that nobody can see, so that isn't made a change.
fn Line.matched_with(self, listed: Part, has_subsystems: Bool) -> Line {
  subsystem = if has_subsystems { @details.subsystem } else { listed.details.subsystem }
  details = PartDetails { ..@details, name: listed.details.name, subsystem }
  Line { row: @row, was: listed, details }
}

// The revised list. Each row has a number after `last_number` set aside, in case its part is new.
pub fn Revision.parts(self, last_number: Int = 0) -> Parts {
  @lines.map(line => Part {
    number: line.was?.number else (last_number + 1 + line.row),
    details: line.details,
  })
}

// The weighed parts that would stay on the list, but stop being weighed.
pub fn Revision.unweighed(self) -> List<Part> {
  @lines
    .filter(line => line.details.stage is not :weighed)
    .filter_map(line => line.was)
    .filter(was => was.details.stage is :weighed)
}
