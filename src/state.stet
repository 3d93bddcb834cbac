// What the server saves, and the rules that every change has to follow, which rules.stet,
// history_rules.stet and trend_rules.stet spell out. Rows are held in memory, and each change is
// synced to a log on disk before the reply is sent.
part rules
part history_rules
part trend_rules

import time
import server/members
import server/private_rows { Private }
import server/saved_state
import server/store
import ../share/budget
import ./records {
  Entry, Event, Launch, Load, PartList, Point, Request, Satellite, Seat, Trend, UserName,
}
import ./roles { Role }

pub type State {
  // By user id. Show these to others, and not email addresses.
  pub names: store.Table<Text, UserName> = store.Table(),
  pub launches: store.Table<Text, Launch> = store.Table(),  // by id

  // Only access.stet can look inside a private row. These are by launch id, and are the brokers'.
  pub loads: store.Table<Text, Private<Load>> = store.Table(),

  // Each of these is owned by its satellite's id, which is also its key.
  pub satellites: store.Table<Text, Private<Satellite>, store.InMemory, ByLaunch> = store.Table(),
  pub part_lists: store.Table<Text, Private<PartList>> = store.Table(),
  pub trends: store.Table<Text, Private<Trend>> = store.Table(),

  // The key is a satellite's id, which owns the row, and then a number that counts from 1.
  pub history: store.Table<(Text, Int), Private<Entry>, store.InMemory, ByGrant> = store.Table(),

  // The key is a user's id, and then a satellite's.
  pub teams: store.Table<(Text, Text), Seat, store.InMemory, BySatellite> = store.Table(),
}

// The owner of the rows that only brokers may read. No satellite has this id.
pub const brokers = "brokers"

pub data ByLaunch { launch: store.Index<Text> }

pub ByLaunch is store.Indexes<Text, Private<Satellite>> {
  fn add_keys(edit self, _id: Text, row: Private<Satellite>) {
    @launch.add(row.read_for_index(@launch).launch_id)
  }
}

// A history has no limit, so its grants are found by their satellite's id, and not by reading it.
pub data ByGrant { granted_to: store.Index<Text> }

pub ByGrant is store.Indexes<(Text, Int), Private<Entry>> {
  fn add_keys(edit self, key: (Text, Int), row: Private<Entry>) {
    if row.read_for_index(@granted_to).event is :granted(_, _) { @granted_to.add(key.0) }
  }
}

pub data BySatellite { satellite: store.Index<Text> }

pub BySatellite is store.Indexes<(Text, Text), Seat> {
  fn add_keys(edit self, key: (Text, Text), _seat: Seat) { @satellite.add(key.1) }
}

pub State is store.Tables

pub fn State.satellites_on(self, launch_id: Str) -> List<Text> {
  // A rule calls this too, so only this claim would notice a mistake in it or in the index.
  claim every id: Text {
    result.has(id) == (@satellites.row(id) is some(row) and launch_in(row) == launch_id)
  }

  claim result.strictly_sorted((a, b) => a < b)

  @satellites.all_with_key(it => it.launch, launch_id).keys()
}

pub fn State.has_grant(self, satellite_id: Str) -> Bool {
  claim result == any number: Int {
    @history.row((satellite_id, number)) is some(row) and tells_of_grant(row)
  }

  @history.count_by(it => it.granted_to, satellite_id) > 0
}

pub fn State.team_of(self, satellite_id: Str) -> List<Text> {
  claim every user_id: Text {
    result.has(user_id) == (@teams.row((user_id, satellite_id)) is not none)
  }

  claim result.strictly_sorted((a, b) => a < b)

  @teams.all_with_key(it => it.satellite, satellite_id).keys().map(key => key.0)
}

pub const database = saved_state.Database<State>.new()

// Users sign in with an email address that they've shown is theirs. Their session is in a cookie.
pub const store_options: saved_state.Options = saved_state.Options {
  members: members.Options {
    token_transport: :cookie,
    names: :confirmed_emails,
    top_role: Role.admin.rank(),  // so that an admin who leaves can be removed by another
  },
}

pub State is saved_state.Stored {
  keeps_members = true
  keeps_jobs = true
  staff_role = Role.broker.rank()  // The lowest rank for an export that takes `Staff`.

  // This runs after every change, whichever mutation, job or sign-up made it. If a rule is broken,
  // nothing is saved. A new rule goes in the `check_` function for its subject, where a
  // `proved require` has `stet prove` show that no mutation can break it.
  fn rules(before: State, after: State, edit tx: saved_state.Tx) {
    // A new table won't compile until it's listed here. Give it a rule in rules.stet too.
    State {
      names: _,
      launches: _,
      loads: _,
      satellites: _,
      part_lists: _,
      trends: _,
      history: _,
      teams: _,
    } = after

    caller = Caller { id: tx.user_id, is_broker: roles.is_broker(tx.role) }
    check_who_changes_what(before, after, caller, edit tx)
    check_launches(before, after, edit tx)
    check_deletes(before, after, edit tx)
    check_bookings(before, after, caller, edit tx)
    check_moves(before, after, caller, edit tx)
    check_histories(before, after, caller, edit tx)
    check_trends(before, after, caller, edit tx)

    // This has to stay here. A function only passes its helpers' `proved require` lines on to the
    // mutations if it has one of its own.
    if not tx.skips_proof {
      proved require if trends_are_current(before) { trends_are_current(after) }
    }
  }

  // A Load can't have more booked than its capacity. So this is what keeps the bookings themselves
  // within it. A release also tests it on the rows that it starts with.
  fn invariants(before: State, after: State, edit checks: saved_state.Checks) {
    // The proof can't follow `inside` in these closures, so they read each row themselves.
    loads_add_up = after.satellites.totals_match(
      before.satellites,
      key: row => row.read(private_rows.read_as(row.owner))?.launch_id else "",
      amount: row => row.read(private_rows.read_as(row.owner))?.booked else 0,
      totals: after.loads,
      totals_before: before.loads,
      total: row => row.read(private_rows.read_as(row.owner))?.booked else 0,
    )
    kept_loads = checks.keeps_rule("a rocket's load is the sum of its bookings", loads_add_up)
    proved require kept_loads

    // The rules prove this a step at a time, since each entry has to match its change. This checks
    // the sum itself, which also covers the rows that an earlier release saved.
    checks.guard_rule("a booking is what its history adds up to", histories_add_up(before, after))
  }
}
