// Who works on each satellite. Only a broker adds people, since a team that could look for
// colleagues could also find out who else has an account.
import calls
import server/backend { Staff, Tx, User }
import ./access
import ./account
import ./records { Seat }
import ./roles
import ./state { State }

pub data Teammate { key id: Text, name: Text, email: Text }

export query of_satellite(user: User, db: State, id: Text) -> List<Teammate> {
  _ = access.satellite(db, user, id, :see)
  teammates = db.team_of(id).map(user_id => Teammate {
    id: user_id,
    name: account.name_of(db, user_id),
    email: db.teams.get((user_id, id))?.email else panic("team_of has just found it"),
  })

  teammates.sorted_by(teammate => teammate.email[..])
}

export mutation add(staff: Staff, edit db: State, edit tx: Tx, id: Text, user_id: Text) {
  _ = access.satellite(db, User.of_staff(staff), id, :decide)
  person = tx.members.get(user_id) else fail calls.invalid("That account can't be found.")
  if roles.is_broker(person.role) {
    fail calls.invalid("A broker can't be on a customer's team.")
  }

  db.teams.put((user_id, id), Seat { email: person.name })
}

export mutation remove(staff: Staff, edit db: State, id: Text, user_id: Text) {
  _ = access.satellite(db, User.of_staff(staff), id, :decide)
  db.teams.remove((user_id, id))
}
