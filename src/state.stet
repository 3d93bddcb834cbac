// What the server saves, and the rules that every change has to follow. Rows are held in memory,
// and each change is synced to a log on disk before the reply is sent.
part rules

import server/members
import server/private_rows { Private }
import server/saved_state
import server/store
import ../share/budget
import ./records { Entry, Launch, Load, PartList, Request, Satellite, Seat, UserName }
import ./roles { Role }

pub type State {
  // By user id. Show these to others, and not email addresses.
  pub names: store.Table<Text, UserName> = store.Table(),
  pub launches: store.Table<Text, Launch> = store.Table(),  // by id

  // Only access.stet can look inside a private row. These are by launch id, and are the brokers'.
  pub loads: store.Table<Text, Private<Load>> = store.Table(),

  // Each of these is owned by its satellite's id, which is also its key.
  pub satellites: store.Table<Text, Private<Satellite>, store.InMemory, ByLaunch> = store.Table(),
  pub part_lists: store.Table<Text, Private<PartList>> = store.Table(),

  // The key is a satellite's id, which owns the row, and then a number that counts from 1.
  pub history: store.Table<(Text, Int), Private<Entry>> = store.Table(),

  // The key is a user's id, and then a satellite's.
  pub teams: store.Table<(Text, Text), Seat, store.InMemory, BySatellite> = store.Table(),
}

// The owner of the rows that only brokers may read. No satellite has this id.
pub const brokers = "brokers"

pub data ByLaunch { launch: store.Index<Text> }

pub ByLaunch is store.Indexes<Text, Private<Satellite>> {
  fn add_keys(edit self, _id: Text, row: Private<Satellite>) {
    @launch.add(row.read_for_index(@launch).launch_id)
  }
}

pub data BySatellite { satellite: store.Index<Text> }

pub BySatellite is store.Indexes<(Text, Text), Seat> {
  fn add_keys(edit self, key: (Text, Text), _seat: Seat) { @satellite.add(key.1) }
}

pub State is store.Tables

pub fn State.satellites_on(self, launch_id: Str) -> List<Text> {
  @satellites.all_with_key(it => it.launch, launch_id).keys()
}

pub fn State.team_of(self, satellite_id: Str) -> List<Text> {
  @teams.all_with_key(it => it.satellite, satellite_id).keys().map(key => key.0)
}

pub const database = saved_state.Database<State>.new()

// Users sign in with an email address that they've shown is theirs. Their session is in a cookie.
pub const store_options: saved_state.Options = saved_state.Options {
  members: members.Options {
    token_transport: :cookie,
    names: :confirmed_emails,
    top_role: Role.admin.rank(),  // so that an admin who leaves can be removed by another
  },
}

pub State is saved_state.Stored {
  keeps_members = true
  keeps_jobs = true
  staff_role = Role.broker.rank()  // The lowest rank for an export that takes `Staff`.

  // This runs after every change, whichever mutation, job or sign-up made it. If a rule is broken,
  // nothing is saved. Each `proved require` has `stet prove` show that no mutation can break one.
  fn rules(before: State, after: State, edit tx: saved_state.Tx) {
    State { names, launches, loads, satellites, part_lists, history, teams } = after
    caller = Caller { id: tx.user_id, is_broker: roles.is_broker(tx.role) }

    only_own_name = names.all_changes(before.names, (user_id, _, _) => user_id == caller.id)
    tx.guard_rule("only a broker can set someone else's name", only_own_name or caller.is_broker)

    by_broker = launches.all_changes(before.launches, (_, _, _) => caller.is_broker)
      and loads.all_changes(before.loads, (_, old_row, new_row) => {
        caller.is_broker or capacity_in(old_row) == capacity_in(new_row)
      })

    kept_by_broker = tx.keeps_rule("only a broker can change a launch", by_broker)
    proved require kept_by_broker

    seats_are_given = teams.all_changes(before.teams, ((user_id, id), _, seat) => {
      is_founder = user_id == caller.id and not before.satellites.has(id)
      goes_with_satellite = seat is none and not satellites.has(id)
      caller.is_broker or is_founder or goes_with_satellite
    })

    kept_seats = tx.keeps_rule("only a broker can change a satellite's team", seats_are_given)
    proved require kept_seats

    by_team = satellites.all_changes(before.satellites, (id, old_row, _) => {
      old_row is none or caller.is_broker or caller.acts_for(before, id)
    })

    kept_by_team = tx.keeps_rule("nobody can change another customer's satellite", by_team)
    proved require kept_by_team

    own_parts = part_lists.all_changes(before.part_lists, (id, _, _) => caller.acts_for(before, id))
    kept_own_parts = tx.keeps_rule("only its team can change a satellite's parts", own_parts)
    proved require kept_own_parts

    stay_on_launch = satellites.all_changes(before.satellites, (_, old_row, new_row) => {
      old_row is none or new_row is none or launch_in(new_row) == launch_in(old_row)
    })

    kept_on_launch = tx.keeps_rule("a satellite never moves to another launch", stay_on_launch)
    proved require kept_on_launch

    teams_ask = satellites.all_changes(before.satellites, (id, old_row, new_row) => {
      request_in(new_row) is none
        or request_in(new_row) == request_in(old_row)
        or caller.acts_for(after, id)
    })

    kept_teams_ask = tx.keeps_rule("only its team can ask for mass for a satellite", teams_ask)
    proved require kept_teams_ask

    are_granted = satellites.all_changes(before.satellites, (_, old_row, new_row) => {
      booked_in(new_row) <= booked_in(old_row) or (caller.is_broker and is_grant(old_row, new_row))
    })

    kept_granted = tx.keeps_rule("a booking only grows when a broker grants a request", are_granted)
    proved require kept_granted

    // A broker can cancel a whole booking, but can't trim one.
    keep_enough = satellites.all_changes(before.satellites, (id, old_row, new_row) => {
      booked = booked_in(new_row)
      booked >= booked_in(old_row)
        or if caller.is_broker { booked == 0 } else { covers_parts(after, id, new_row) }
    })

    kept_enough = tx.keeps_rule("nobody gives back mass that their likely total needs", keep_enough)
    proved require kept_enough

    are_in_time = satellites.all_changes(before.satellites, (_, old_row, new_row) => {
      booked_in(new_row) == booked_in(old_row) or is_launch_open(before, old_row, tx.now)
    })

    kept_in_time = tx.keeps_rule("no booking changes after its launch day", are_in_time)
    proved require kept_in_time

    are_recorded = satellites.all_changes(before.satellites, (id, old_row, new_row) => {
      booked_in(new_row) == booked_in(old_row)
        or history.count_under(id) > before.history.count_under(id)
    })

    tx.guard_rule("each change to a booking is added to its history", are_recorded)

    is_fixed = history.all_changes(
      before.history,
      ((id, _), old_row, _) => old_row is none or not satellites.has(id),
    )
    tx.guard_rule("a history is never rewritten, and only goes with its satellite", is_fixed)
  }

  // A Load can't have more booked than its capacity. So this is what keeps the bookings themselves
  // within it. A release also tests it on the rows that it starts with.
  fn invariants(before: State, after: State, edit checks: saved_state.Checks) {
    // The proof can't follow `inside` in these closures, so they read each row themselves.
    loads_add_up = after.satellites.totals_match(
      before.satellites,
      key: row => row.read(private_rows.read_as(row.owner))?.launch_id else "",
      amount: row => row.read(private_rows.read_as(row.owner))?.booked else 0,
      totals: after.loads,
      totals_before: before.loads,
      total: row => row.read(private_rows.read_as(row.owner))?.booked else 0,
    )
    kept_loads = checks.keeps_rule("a rocket's load is the sum of its bookings", loads_add_up)
    proved require kept_loads
  }
}
