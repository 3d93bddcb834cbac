// What has happened to a satellite's booking, for its team and the broker to look back on.
import server/backend { Tx, User }
import server/private_rows { Private }
import ./access
import ./account
import ./records { Entry, Event, Note }
import ./state { State }

pub data Happening { key number: Int, at: Moment, who: Text, event: Event, note: Text }

// `earlier` is how many older ones have been left out.
pub data History { latest: List<Happening>, earlier: Int }

const most_shown = 200

export query of_satellite(user: User, db: State, id: Text) -> History {
  latest = access.latest_entries(db, user, id, most_shown).map(((number, entry)) => Happening {
    number,
    at: entry.at,
    who: account.name_of(db, entry.user_id),
    event: entry.event,
    note: entry.note,
  })

  History { latest, earlier: db.history.count_under(id) - latest.size }
}

pub fn record(edit db: State, tx: Tx, id: Str, event: Event, note: Note = "") {
  entry = Entry { at: tx.now, user_id: tx.user_id, event, note }
  db.history.insert((id, db.history.count_under(id) + 1), Private(id, entry))
}
