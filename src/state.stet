// What the server saves, and the rules that every change has to follow. Rows are held in memory,
// and each change is synced to a log on disk before the reply is sent.
import server/members
import server/private_rows { Private }
import server/saved_state
import server/store
import ./records { Launch, Satellite, Seat, UserName }
import ./roles { Role }

pub type State {
  // By user id. Show these to others, and not email addresses.
  pub names: store.Table<Text, UserName> = store.Table(),
  pub launches: store.Table<Text, Launch> = store.Table(),  // by id

  // Only access.stet can look inside these rows. Each is owned by its satellite's id.
  pub satellites: store.Table<Text, Private<Satellite>, store.InMemory, ByLaunch> = store.Table(),

  // The key is a user's id, and then a satellite's.
  pub teams: store.Table<(Text, Text), Seat, store.InMemory, BySatellite> = store.Table(),
}

pub data ByLaunch { launch: store.Index<Text> }

pub ByLaunch is store.Indexes<Text, Private<Satellite>> {
  fn add_keys(edit self, _id: Text, row: Private<Satellite>) {
    @launch.add(row.read_for_index(@launch).launch_id)
  }
}

pub data BySatellite { satellite: store.Index<Text> }

pub BySatellite is store.Indexes<(Text, Text), Seat> {
  fn add_keys(edit self, key: (Text, Text), _seat: Seat) { @satellite.add(key.1) }
}

pub State is store.Tables

pub const database = saved_state.Database<State>.new()

// Users sign in with an email address that they've shown is theirs. Their session is in a cookie.
pub const store_options: saved_state.Options = saved_state.Options {
  members: members.Options {
    token_transport: :cookie,
    names: :confirmed_emails,
    top_role: Role.admin.rank(),  // so that an admin who leaves can be removed by another
  },
}

pub State is saved_state.Stored {
  keeps_members = true
  keeps_jobs = true
  staff_role = Role.broker.rank()  // The lowest rank for an export that takes `Staff`.

  // This runs after every change, whichever mutation, job or sign-up made it. If a rule is broken,
  // nothing is saved. Each `proved require` has `stet prove` show that no mutation can break one.
  fn rules(before: State, after: State, edit tx: saved_state.Tx) {
    State { names, launches, satellites, teams } = after
    is_broker = roles.is_broker(tx.role)

    only_own_name = names.all_changes(before.names, (user_id, _, _) => user_id == tx.user_id)
    tx.guard_rule("only a broker can set someone else's name", only_own_name or is_broker)

    by_broker = launches.all_changes(before.launches, (_, _, _) => is_broker)
    kept_by_broker = tx.keeps_rule("only a broker can change a launch", by_broker)
    proved require kept_by_broker

    seats_are_given = teams.all_changes(before.teams, ((user_id, id), _, _) => {
      is_broker or (user_id == tx.user_id and not before.satellites.has(id))
    })

    kept_seats =
      tx.keeps_rule("only a broker can add someone to a satellite's team", seats_are_given)
    proved require kept_seats

    by_team = satellites.all_changes(before.satellites, (id, old_row, _) => {
      old_row is none or is_broker or before.teams.has((tx.user_id, id))
    })

    kept_by_team = tx.keeps_rule("nobody can change another customer's satellite", by_team)
    proved require kept_by_team
  }
}
