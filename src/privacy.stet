// Proves that what a customer reads doesn't depend on anyone else's parts or booking. Nothing calls
// this code.
import server/backend { Now, User }
import server/private_rows { Private }
import ./parts
import ./records { Load, PartList, Satellite }
import ./satellites
import ./state { State }

// All that's saved about another customer's mass, with the load of any rocket.
pub data Secret {
  satellite_id: Text,
  satellite: Private<Satellite>,
  parts: Private<PartList>,
  launch_id: Text,
  load: Private<Load>,
}

type Outcome<T, E> = replied(T) | refused(E)

fn outcome<T, E>(query: fn() -> T fails E) -> Outcome<T, E> {
  :replied(query() catch refusal { return :refused(refusal) })
}

// This doesn't ask access.stet, or a mistake there would change the rule along with the code.
fn is_outsider(db: State, user: User, secret: Secret) -> Bool {
  user.role == 0 and not db.teams.has((user.id, secret.satellite_id))
}

fn plant(edit db: State, secret: Secret) {
  db.satellites.put(secret.satellite_id, secret.satellite)
  db.part_lists.put(secret.satellite_id, secret.parts)
  db.loads.put(secret.launch_id, secret.load)
}

pub fn summary_hides(
  edit db: State,
  user: User,
  now: Now,
  id: Text,
  secret: Secret,
) -> ProofOnly<Bool> fails nothing {
  claim result

  if not is_outsider(db, user, secret) { return proof_only(true) }
  before = outcome(() => satellites.summary(user, db, now, id))
  plant(edit db, secret)
  after = outcome(() => satellites.summary(user, db, now, id))
  proof_only(identical(before, after))
}

pub fn parts_list_hides(edit db: State, user: User, id: Text, secret: Secret) -> ProofOnly<Bool>
    fails nothing {
  claim result

  if not is_outsider(db, user, secret) { return proof_only(true) }
  before = outcome(() => parts.list(user, db, id))
  plant(edit db, secret)
  after = outcome(() => parts.list(user, db, id))
  proof_only(identical(before, after))
}
