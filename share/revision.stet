// What revising a parts list from a sheet does to it. The page previews this, and the server saves
// it, so they can't disagree.
import unicode
import ./part { Part, PartDetails, Parts, max_parts }
import ./parts_sheet { Sheet, Unreadable }

// One of a sheet's rows, as it will be saved. `position` is its place among them, and `was` is the
// part that it matches.
pub data RevisedRow { position: Size, was: Part?, details: PartDetails }

pub table Change | label: Str {
  new            | "New"
  changed        | "Changed"
  unchanged      | "Unchanged"
}

pub fn RevisedRow.change(self) -> Change {
  was = @was else return :new
  if was.details == @details { :unchanged } else { :changed }
}

pub type RevisedRows = List<RevisedRow> where it.size <= max_parts

// The rows are in the order of the revised list.
pub data Revision { rows: RevisedRows, removed: List<Part> }

pub fn Revision.new(parts: Parts, sheet: Sheet) -> Revision fails Unreadable {
  claim succeeds == (1 <= sheet.rows.size <= 500)
  claim if succeeds { result.rows.size == sheet.rows.size }
  claim if succeeds {
    every row in result.rows { follows(row, sheet) }
  }

  // No row is dropped or used twice, and no part goes without being listed as removed.
  claim if succeeds {
    every at in 0..sheet.rows.size { result.rows.count(row => row.position == at) == 1 }
  }

  claim if succeeds {
    every listed: Part {
      result.rows.count(row => row.was == listed) + result.removed.count_of(listed)
        == parts.count_of(listed)
    }
  }

  if sheet.rows.is_empty() {
    fail Unreadable { reason: "The sheet has no parts, so it can't revise the list." }
  }

  if sheet.rows.size > max_parts {
    fail Unreadable {
      reason: "The sheet has {sheet.rows.size} parts, and a satellite can list up to {max_parts}.",
    }
  }

  names = sheet.rows.map(details => Text(unicode.trim(details.name)))
  var unmatched = List.filled_by(sheet.rows.size, at => RevisedRow {
    position: at,
    was: none,
    details: sheet.rows[at],
  })

  var matched = List<RevisedRow>(), removed = List<Part>()
  for done, listed in parts {
    invariant matched.size + unmatched.size == sheet.rows.size
    invariant every row in unmatched { row.was is none and follows(row, sheet) }
    invariant every at in 0..sheet.rows.size {
      matched.count(row => row.position == at) + unmatched.count(row => row.position == at) == 1
    }

    invariant every other: Part {
      matched.count(row => row.was == other) + removed.count_of(other)
        == parts[..done].count_of(other)
    }

    name = unicode.trim(listed.details.name)
    if unmatched.find_where(row => names[row.position] == name) is some(at) {
      matched.push(unmatched.remove(at).matched_with(listed, sheet.has_subsystems))
    } else {
      removed.push(listed)
    }
  }

  Revision { rows: matched + unmatched, removed }
}

// Whether a row has the values that the sheet gave, and only matches a part of the same name.
spec fn follows(row: RevisedRow, sheet: Sheet) -> Bool {
  given = sheet.rows.get(row.position) else return false
  was = row.was else return row.details == given
  unicode.trim(was.details.name) == unicode.trim(given.name)
    and row.details.name == was.details.name
    and row.details.subsystem
      == (if sheet.has_subsystems { given.subsystem } else { was.details.subsystem })
    and (row.details.stage, row.details.quantity, row.details.grams_each)
      == (given.stage, given.quantity, given.grams_each)
}

// The two names differ at most in spaces that nobody can see, so that isn't made a change.
fn RevisedRow.matched_with(self, listed: Part, has_subsystems: Bool) -> RevisedRow {
  subsystem = if has_subsystems { @details.subsystem } else { listed.details.subsystem }
  details = PartDetails { ..@details, name: listed.details.name, subsystem }
  RevisedRow { position: @position, was: listed, details }
}

// The revised list. Each row has a number after `last_number` set aside, in case its part is new.
pub fn Revision.parts(self, last_number: Int = 0) -> Parts {
  claim result.map(it => it.details) == @rows.map(it => it.details)

  @rows.map(row => Part {
    number: row.was?.number else (last_number + 1 + row.position),
    details: row.details,
  })
}

// The weighed parts that would stay on the list, but stop being weighed.
pub fn Revision.unweighed(self) -> List<Part> {
  @rows
    .filter(row => row.details.stage is not :weighed)
    .filter_map(row => row.was)
    .filter(was => was.details.stage is :weighed)
}
