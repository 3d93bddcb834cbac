// What has happened to a satellite's booking, for its team and the broker to look back on.
import server/backend { Tx, User }
import server/private_rows { Private }
import ./access
import ./account
import ./records { Entry, Event, Note }
import ./state { State }

pub data Happening { key number: Int, at: Moment, who: Text, event: Event, note: Text }

// `earlier` is how many older ones have been left out.
pub data History { latest: List<Happening>, earlier: Int, has_had_booking: Bool }

const most_shown = 200

export query of_satellite(user: User, db: State, id: Text) -> History {
  latest = access.latest_entries(db, user, id, most_shown).map(((number, entry)) => Happening {
    number,
    at: entry.at,
    who: account.name_of(db, entry.user_id),
    event: entry.event,
    note: entry.note,
  })

  History {
    latest,
    earlier: db.history.count_under(id) - latest.size,
    has_had_booking: access.has_had_booking(db, user, id),
  }
}

pub fn record(edit db: State, tx: Tx, id: Str, event: Event, note: Note = "") {
  entry = Entry { at: tx.now, user_id: tx.user_id, event, note }
  db.history.insert((id, db.history.count_under(id) + 1), Private(id, entry))
}

// Adds the same entry to several satellites' histories. The rules' proof can't follow the loop, so
// the claims say that each history gets that entry as its next, and that nothing else changes.
pub fn record_for_each(edit db: State, tx: Tx, ids: [Text], event: Event) {
  spec was = old db
  claim every id in ids {
    is_added(was, db, (id, was.history.count_in(:under(id)) + 1))
  }

  claim every key: (Text, Int) {
    identical(db.history.row(key), was.history.row(key))
      or (ids.has(key.0)
        and key.1 == was.history.count_in(:under(key.0)) + 1
        and is_added(was, db, key)
        and db.history.row(key)
          == some(Private(key.0, Entry { at: tx.now, user_id: tx.user_id, event, note: "" })))
  }

  entry = Entry { at: tx.now, user_id: tx.user_id, event, note: "" }
  keys = ids.map(id => (copy id, db.history.count_under(id) + 1))
  for done, key in keys {
    invariant every i in 0..done { is_added(was, db, keys[i]) }
    invariant every other: (Text, Int) {
      identical(db.history.row(other), was.history.row(other))
        or (keys.has(other)
          and is_added(was, db, other)
          and db.history.row(other) == some(Private(other.0, entry)))
    }

    db.history.insert(key, Private(key.0, entry))
  }
}

// This removes an entry at a time, since privacy.stet's proof can't count what `remove_range`
// leaves.
pub fn erase(edit db: State, id: Str) {
  spec was = old db
  claim db.history.count_in(:under(id)) == 0
  claim every number: Int { db.history.row((id, number)) is none }
  claim only_loses_entries(was, db, id)

  keys = db.history.keys_in(:under(id))
  for done, key in keys {
    invariant every i in 0..done { db.history.row(keys[i]) is none }
    invariant only_loses_entries(was, db, id)

    db.history.remove(key)
  }
}

spec fn only_loses_entries(before: State, after: State, id: Str) -> Bool {
  (every key: (Text, Int) {
    identical(after.history.row(key), before.history.row(key))
      or (key.0 == id and after.history.row(key) is none)
  })
    and every other: Text {
      other == id or after.history.count_in(:under(other)) == before.history.count_in(:under(other))
    }
}

spec fn is_added(before: State, after: State, key: (Text, Int)) -> Bool {
  before.history.row(key) is none and after.history.row(key) is not none
}
