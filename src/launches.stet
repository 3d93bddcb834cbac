// The launches that the broker offers.
import calls
import time
import server/backend { Staff, Tx, User }
import ./records { Launch, Name }
import ./state { State }

pub data LaunchDetails { name: Name, rocket: Name, date: time.Date }

// A launch as any customer may see it.
pub data Offer { key id: Text, name: Text, rocket: Text, date: time.Date }

// Lists the launches, soonest first.
export query offers(_user: User, db: State) -> List<Offer> {
  var found = List<Offer>()
  for row in db.launches.all() {
    Launch { name, rocket, date } = row.value()
    found.push(Offer { id: row.key(), name, rocket, date })
  }

  found.sorted_by(offer => offer.date)
}

export mutation add(_: Staff, edit db: State, edit tx: Tx, details: LaunchDetails) -> Text {
  LaunchDetails { name, rocket, date } = details
  if date < time.date(tx.now) { fail calls.invalid("That date has passed.", field: "date") }
  id = tx.new_id()
  db.launches.insert(id, Launch { name, rocket, date })
  id
}
