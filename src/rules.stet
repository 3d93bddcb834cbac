// The terms that State's rules are written in. A rule is given each row as it was and as it is, and
// either is none if the row didn't exist then.
part of state

data Caller { id: Text, is_broker: Bool }

fn Caller.acts_for(self, db: State, satellite_id: Str) -> Bool {
  not @is_broker and db.teams.has((@id, satellite_id))
}

// The rules read everyone's rows. The claim in main.stet keeps any query from using this.
fn inside<T>(row: Private<T>) -> read T? {
  from row

  row.read(private_rows.read_as(row.owner))
}

fn capacity_in(row: Private<Load>?) -> Int { inside(row else return 0)?.capacity else 0 }
fn booked_in(row: Private<Satellite>?) -> Int { inside(row else return 0)?.booked else 0 }
fn request_in(row: Private<Satellite>?) -> Request? { (try inside(try row)).request }
fn launch_in(row: Private<Satellite>?) -> Text { inside(row else return "")?.launch_id else "" }

// A grant adds no more than was asked for, and uses the request up.
fn is_grant(old_row: Private<Satellite>?, new_row: Private<Satellite>?) -> Bool {
  request = request_in(old_row) else return false
  booked_in(new_row) <= booked_in(old_row) + request.extra and request_in(new_row) is none
}

// Whether a satellite's booking is at least its likely total.
fn covers_parts(db: State, id: Str, row: Private<Satellite>?) -> Bool {
  launch = db.launches.get(launch_in(row)) else return false
  list_row = db.part_lists.get(id) else return true
  list = inside(list_row) else return false
  booked_in(row) >= budget.likely_total(list.parts, launch.growth)
}

fn is_launch_open(db: State, row: Private<Satellite>?, now: Moment) -> Bool {
  db.launches.get(launch_in(row)) is some(launch) and launch.is_open(now)
}
