// Proves that nothing a customer is sent depends on anyone else's satellites. Each function makes
// the same call in two worlds that only agree on what the customer may know, and compares the
// replies, refusals included. Nothing calls this code. Add a function for each new export that
// takes a `User` and the State.
import calls { Edit, Seen }
import server/backend { Now, Staff, Tx, User }
import server/private_rows { Private }
import ../share/mass { TypedMass }
import ../share/part { Part, PartDetails, Parts, PieceMass }
import ../share/parts_sheet { Sheet }
import ./access
import ./bookings
import ./decisions { Deletion }
import ./history
import ./launches
import ./parts
import ./records { Entry, Load, Note, PartList, Satellite, Seat, Trend }
import ./satellites { Booking, NewSatellite, SatelliteDetails, Summary }
import ./state { State }
import ./teams
import ./trends

// The worlds have the same launches and names, and the same rows for each of this customer's
// satellites. All else may differ: every rocket's load, how many other satellites there are, and
// their parts, trends, bookings, histories and teams.
//
// This doesn't ask access.stet, or a mistake there would change the rule along with the code.
spec fn look_alike(one: State, other: State, user: User) -> Bool {
  user.role == 0
    and identical(one.launches, other.launches)
    and identical(one.names, other.names)
    and every id: Text {
      identical(one.teams.row((user.id, id)), other.teams.row((user.id, id)))
        and if one.teams.row((user.id, id)) is not none { agree_on(one, other, id) }
    }
}

spec fn agree_on(one: State, other: State, id: Text) -> Bool {
  identical(one.satellites.row(id), other.satellites.row(id))
    and identical(one.part_lists.row(id), other.part_lists.row(id))
    and identical(one.trends.row(id), other.trends.row(id))
    and one.history.count_in(:under(id)) == other.history.count_in(:under(id))
    and (every number: Int {
      identical(one.history.row((id, number)), other.history.row((id, number)))
    })
    and (every member: Text {
      identical(one.teams.row((member, id)), other.teams.row((member, id)))
    })
}

// One row about another customer's satellite, or any rocket's load.
pub type Secret =
  | satellite(Private<Satellite>)
  | parts(Private<PartList>)
  | trend(Private<Trend>)
  | entry(number: Int, row: Private<Entry>)
  | seat(member: Text, row: Seat)
  | load(launch_id: Text, row: Private<Load>)

// If `look_alike` asked too much, the proofs below would hold and hide nothing. This shows that any
// secret can be added to a world or replaced in it, again and again.
pub fn secrets_may_differ(
  one: State,
  edit other: State,
  user: User,
  id: Text,
  secret: Secret,
) -> ProofOnly<Bool> fails nothing {
  proved require user.role == 0 and (identical(one, other) or look_alike(one, other, user))
  proved require other.teams.row((user.id, id)) is none
  claim result

  match secret {
    :satellite(row) => other.satellites.put(id, row)
    :parts(row) => other.part_lists.put(id, row)
    :trend(row) => other.trends.put(id, row)
    :entry(number, row) => other.history.put((id, number), row)
    :seat(member, row) => if member != user.id { other.teams.put((member, id), row) }
    :load(launch_id, row) => other.loads.put(launch_id, row)
  }

  proof_only(look_alike(one, other, user))
}

type Outcome<T, E> = replied(T) | refused(E)

fn outcome<T, E>(call: fn() -> T fails E) -> Outcome<T, E> {
  :replied(call() catch refusal { return :refused(refusal) })
}

// ## Queries

fn same_reply<T, E>(one: State, other: State, query: fn(State) -> T fails E) -> ProofOnly<Bool> {
  (first, second) = (outcome(() => query(one)), outcome(() => query(other)))
  proof_only(identical(first, second))
}

pub fn offers_hide(one: State, other: State, user: User, now: Now) -> ProofOnly<Bool>
    fails nothing {
  proved require look_alike(one, other, user)
  claim result

  same_reply(one, other, db => launches.offers(user, db, now))
}

pub fn summary_hides(one: State, other: State, user: User, now: Now, id: Text) -> ProofOnly<Bool>
    fails nothing {
  proved require look_alike(one, other, user)
  claim result

  same_reply(one, other, db => satellites.summary(user, db, now, id))
}

pub fn parts_list_hides(one: State, other: State, user: User, id: Text) -> ProofOnly<Bool>
    fails nothing {
  proved require look_alike(one, other, user)
  claim result

  same_reply(one, other, db => parts.list(user, db, id))
}

pub fn trend_hides(one: State, other: State, user: User, id: Text) -> ProofOnly<Bool>
    fails nothing {
  proved require look_alike(one, other, user)
  claim result

  same_reply(one, other, db => trends.of_satellite(user, db, id))
}

pub fn history_hides(one: State, other: State, user: User, id: Text) -> ProofOnly<Bool>
    fails nothing {
  proved require look_alike(one, other, user)
  claim result

  same_reply(one, other, db => history.of_satellite(user, db, id))
}

pub fn team_hides(one: State, other: State, user: User, id: Text) -> ProofOnly<Bool> fails nothing {
  proved require look_alike(one, other, user)
  claim result

  if one.teams.has((user.id, id)) {
    (ids, other_ids) = (one.team_of(id), other.team_of(id))
    proof same_members_sorted(ids, other_ids, (a, b) => a < b)
  }

  same_reply(one, other, db => teams.of_satellite(user, db, id))
}

pub fn own_satellites_hide(one: State, other: State, user: User, now: Now) -> ProofOnly<Bool>
    fails nothing {
  proved require look_alike(one, other, user)
  claim result

  (ids, other_ids) = (access.own_satellite_ids(one, user), access.own_satellite_ids(other, user))
  proof same_members_sorted(ids, other_ids, (a, b) => a < b)

  // The worlds agree on each of the customer's satellites, and so on its summary.
  prove every id in ids {
    one.teams.row((user.id, id)) is not none and agree_on(one, other, id)
  }

  prove every id in ids {
    identical(summary_in(one, user, now, id), summary_in(other, user, now, id))
  }

  same_reply(one, other, db => satellites.mine(user, db, now))
}

fn summary_in(db: State, user: User, now: Moment, id: Str) -> Outcome<Summary, calls.CallError> {
  outcome(() => satellites.summarize(db, user, now, id))
}

// ## Mutations

// The worlds also have to look alike afterward, so that no later call can tell them apart.
fn same_effect<T, E>(
  edit one: State,
  edit other: State,
  user: User,
  mutate: fn(edit State) -> T fails E,
) -> ProofOnly<Bool> {
  first = outcome(() => mutate(edit one))
  second = outcome(() => mutate(edit other))
  proof_only(identical(first, second) and look_alike(one, other, user))
}

pub fn asking_hides(
  edit one: State,
  edit other: State,
  user: User,
  edit tx: Tx,
  seen: Seen<Booking>,
  mass: TypedMass,
  reason: Note,
) -> ProofOnly<Bool> fails nothing {
  proved require look_alike(one, other, user)
  claim result

  same_effect(
    edit one,
    edit other,
    user,
    (edit db) => bookings.ask_for_more(user, edit db, edit tx, seen, mass, reason),
  )
}

pub fn withdrawing_hides(
  edit one: State,
  edit other: State,
  user: User,
  edit tx: Tx,
  seen: Seen<Booking>,
) -> ProofOnly<Bool> fails nothing {
  proved require look_alike(one, other, user)
  claim result

  same_effect(
    edit one,
    edit other,
    user,
    (edit db) => bookings.withdraw_request(user, edit db, edit tx, seen),
  )
}

pub fn giving_back_hides(
  edit one: State,
  edit other: State,
  user: User,
  edit tx: Tx,
  seen: Seen<Booking>,
  mass: TypedMass,
) -> ProofOnly<Bool> fails nothing {
  proved require look_alike(one, other, user)
  claim result

  same_effect(
    edit one,
    edit other,
    user,
    (edit db) => bookings.give_back(user, edit db, edit tx, seen, mass),
  )
}

pub fn starting_hides(
  edit one: State,
  edit other: State,
  user: User,
  edit tx: Tx,
  new: NewSatellite,
) -> ProofOnly<Bool> fails nothing {
  proved require look_alike(one, other, user)
  proved require agree_on(one, other, new.id)  // It's random, so neither world has any rows for it.
  claim result

  // The limit on satellites with no booking counts only the customer's own.
  (ids, other_ids) = (access.own_satellite_ids(one, user), access.own_satellite_ids(other, user))
  proof same_members_sorted(ids, other_ids, (a, b) => a < b)
  prove every id in ids {
    one.teams.row((user.id, id)) is not none and agree_on(one, other, id)
  }

  same_effect(edit one, edit other, user, (edit db) => new.save(user, edit db, edit tx))
}

pub fn renaming_hides(
  edit one: State,
  edit other: State,
  user: User,
  id: Text,
  change: Edit<SatelliteDetails>,
) -> ProofOnly<Bool> fails nothing {
  proved require look_alike(one, other, user)
  claim result

  same_effect(edit one, edit other, user, (edit db) => satellites.rename(user, edit db, id, change))
}

// This only compares the replies. What a delete leaves behind is at the end of this file.
pub fn deleting_hides(
  edit one: State,
  edit other: State,
  user: User,
  seen: Seen<Booking>,
) -> ProofOnly<Bool> fails nothing {
  proved require look_alike(one, other, user)
  claim result

  first = outcome(() => satellites.delete(user, edit one, seen))
  second = outcome(() => satellites.delete(user, edit other, seen))
  proof_only(identical(first, second))
}

pub fn adding_a_part_hides(
  edit one: State,
  edit other: State,
  user: User,
  edit tx: Tx,
  id: Text,
  details: PartDetails,
) -> ProofOnly<Bool> fails nothing {
  proved require look_alike(one, other, user)
  claim result

  same_effect(
    edit one,
    edit other,
    user,
    (edit db) => parts.add(user, edit db, edit tx, id, details),
  )
}

pub fn importing_hides(
  edit one: State,
  edit other: State,
  user: User,
  edit tx: Tx,
  id: Text,
  imported: List<PartDetails>,
) -> ProofOnly<Bool> fails nothing {
  proved require look_alike(one, other, user)
  claim result

  same_effect(
    edit one,
    edit other,
    user,
    (edit db) => parts.add_all(user, edit db, edit tx, id, imported),
  )
}

pub fn revising_hides(
  edit one: State,
  edit other: State,
  user: User,
  edit tx: Tx,
  id: Text,
  seen: Seen<Parts>,
  sheet: Sheet,
) -> ProofOnly<Bool> fails nothing {
  proved require look_alike(one, other, user)
  claim result

  same_effect(
    edit one,
    edit other,
    user,
    (edit db) => parts.revise(user, edit db, edit tx, id, seen, sheet),
  )
}

pub fn editing_a_part_hides(
  edit one: State,
  edit other: State,
  user: User,
  edit tx: Tx,
  id: Text,
  number: Int,
  change: Edit<PartDetails>,
) -> ProofOnly<Bool> fails nothing {
  proved require look_alike(one, other, user)
  claim result

  same_effect(
    edit one,
    edit other,
    user,
    (edit db) => parts.update(user, edit db, edit tx, id, number, change),
  )
}

pub fn weighing_hides(
  edit one: State,
  edit other: State,
  user: User,
  edit tx: Tx,
  id: Text,
  seen: Seen<Part>,
  grams: PieceMass,
) -> ProofOnly<Bool> fails nothing {
  proved require look_alike(one, other, user)
  claim result

  same_effect(
    edit one,
    edit other,
    user,
    (edit db) => parts.weigh(user, edit db, edit tx, id, seen, grams),
  )
}

pub fn removing_a_part_hides(
  edit one: State,
  edit other: State,
  user: User,
  edit tx: Tx,
  id: Text,
  seen: Seen<Part>,
) -> ProofOnly<Bool> fails nothing {
  proved require look_alike(one, other, user)
  claim result

  same_effect(
    edit one,
    edit other,
    user,
    (edit db) => parts.remove(user, edit db, edit tx, id, seen),
  )
}

// ## What other people do

// For a customer outside a satellite's team, the world looks alike before and after it's deleted
// or moved. So by the proofs above, none of their replies changes.
pub fn team_delete_is_unseen(
  edit db: State,
  outsider: User,
  user: User,
  seen: Seen<Booking>,
) -> ProofOnly<Bool> fails nothing {
  proved require outsider.role == 0 and db.teams.row((outsider.id, seen.value.id)) is none
  claim result

  _ = satellites.delete(user, edit db, seen) catch _ {}
  proof_only(look_alike(old db, db, outsider))
}

pub fn broker_delete_is_unseen(
  edit db: State,
  outsider: User,
  staff: Staff,
  seen: Seen<Deletion>,
) -> ProofOnly<Bool> fails nothing {
  proved require outsider.role == 0 and db.teams.row((outsider.id, seen.value.booking.id)) is none
  claim result

  _ = decisions.delete_satellite(staff, edit db, seen) catch _ {}
  proof_only(look_alike(old db, db, outsider))
}

pub fn move_is_unseen(
  edit db: State,
  outsider: User,
  staff: Staff,
  edit tx: Tx,
  seen: Seen<Booking>,
  launch_id: Text,
  note: Note,
) -> ProofOnly<Bool> fails nothing {
  proved require outsider.role == 0 and db.teams.row((outsider.id, seen.value.id)) is none
  claim result

  _ = decisions.move_satellite(staff, edit db, edit tx, seen, launch_id, note) catch _ {}
  proof_only(look_alike(old db, db, outsider))
}
