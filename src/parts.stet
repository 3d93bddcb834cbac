// A satellite's parts list. A part is saved even if it takes the satellite over its booking, since
// the list has to tell the truth.
import calls { Edit, Seen }
import server/backend { Tx, User }
import server/private_rows { Private }
import ../share/part { Part, PartDetails, Parts, PieceMass, max_parts }
import ../share/parts_sheet { Sheet }
import ../share/revision { Revision }
import ./access
import ./records { PartList }
import ./state { State }
import ./trends

export query list(user: User, db: State, id: Text) -> Parts {
  access.part_list(db, user, id, :see).parts
}

export mutation add(user: User, edit db: State, edit tx: Tx, id: Text, details: PartDetails) {
  var saved = access.part_list(db, user, id, :act_for_team)
  append(edit saved, details)
  save(edit db, user, tx.now, id, saved)
}

// Adds all of them, or none.
export mutation add_all(
  user: User,
  edit db: State,
  edit tx: Tx,
  id: Text,
  imported: List<PartDetails>,
) {
  var saved = access.part_list(db, user, id, :act_for_team)
  append_all(edit saved, imported)
  save(edit db, user, tx.now, id, saved)
}

// `seen` is the list that the preview was worked out from.
export mutation revise(
  user: User,
  edit db: State,
  edit tx: Tx,
  id: Text,
  seen: Seen<Parts>,
  sheet: Sheet,
) {
  // The list that's saved is the one that the page showed.
  claim if succeeds {
    db.part_lists.row(id)?.read(private_rows.read_as(id)) is some(revised)
      and revised.parts.map(it => it.details)
        == Revision(seen.value, sheet).rows.map(it => it.details)
  }

  saved = access.part_list(db, user, id, :act_for_team)
  seen.check_unchanged(saved.parts)
  planned = Revision(seen.value, sheet) catch problem { fail calls.invalid(problem.reason) }
  save(edit db, user, tx.now, id, PartList {
    parts: planned.parts(saved.last_number),
    last_number: saved.last_number + sheet.rows.size,
  })
}

export mutation update(
  user: User,
  edit db: State,
  edit tx: Tx,
  id: Text,
  number: Int,
  change: Edit<PartDetails>,
) -> PartDetails {
  var saved = access.part_list(db, user, id, :act_for_team)
  at = position(saved, number)
  details = change.over(saved.parts[at].details)
  saved.parts[at].details = details
  save(edit db, user, tx.now, id, saved)
  details
}

export mutation weigh(
  user: User,
  edit db: State,
  edit tx: Tx,
  id: Text,
  seen: Seen<Part>,
  grams_each: PieceMass,
) {
  var saved = access.part_list(db, user, id, :act_for_team)
  at = position(saved, seen.value.number)
  seen.check_unchanged(saved.parts[at])
  saved.parts[at].details = PartDetails { ..seen.value.details, grams_each, stage: :weighed }
  save(edit db, user, tx.now, id, saved)
}

export mutation remove(user: User, edit db: State, edit tx: Tx, id: Text, seen: Seen<Part>) {
  var saved = access.part_list(db, user, id, :act_for_team)
  at = position(saved, seen.value.number)
  seen.check_unchanged(saved.parts[at])
  _ = saved.parts.remove(at)
  save(edit db, user, tx.now, id, saved)
}

fn save(edit db: State, user: User, now: Moment, id: Str, take changed: PartList) {
  trends.record_update(edit db, user, now, id, changed.parts)
  db.part_lists.put(id, Private(id, changed))
}

// This is kept apart from the State, so that privacy.stet's proof needn't look inside the loop.
fn append_all(edit saved: PartList, imported: [PartDetails]) {
  for details in imported { append(edit saved, details) }
}

fn append(edit saved: PartList, details: PartDetails) {
  if saved.parts.size >= max_parts {
    fail calls.invalid("A satellite can list up to {max_parts} parts. Try combining small ones.")
  }

  saved.last_number += 1
  saved.parts.push(Part { number: saved.last_number, details })
}

fn position(saved: PartList, number: Int) -> Size {
  saved.parts.find_where(line => line.number == number)
    else fail calls.invalid("Someone has removed that part.")
}
