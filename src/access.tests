import calls { Edit, Seen }
import json
import server/access_test { Customer }
import server/request_search
import server/scenarios { TestClient, anonymous, checkpoint }
import server/two_worlds
import ../share/mass { Growth, usual_growth }
import ../share/part { Part, PartDetails }
import ./account { joined, mailed_code, signed_in }
import ./bookings { ask_now }
import ./decisions { book, deleting, moving }
import ./launches { add_launch, launch_edit }
import ./main { play }
import ./parts { add_part, first_part, revise_now }
import ./people { id_of, invited }
import ./satellites { SatelliteDetails, ask_for_place, delete_now, seen }
import ./teams
import ./reset

// This fails if a user can see or change what's another's, or use what's only for staff. It finds
// each export by itself, and what everyone is meant to see is listed as shared.
test "each route keeps users apart" with scenarios {
  set_time_limit(5m)
  access_test.run(play, set_up_users, [
    :shared("/_calls/account/join"),
    :shared("/_calls/reset/*"),
    :shared("/_calls/launches/offers"),
    :shared_input("/_calls/satellites/start", "launch_id"),
  ])
}

// The test above lets a `:shared` route send anything. This one plays a scene twice, changing only
// a secret, and fails if any route then sends an outsider something different.
test "only staff can tell what a member's email address is" with scenarios {
  set_time_limit(5m)
  two_worlds.run(play, worlds => {
    (admin, (bo, _)) = (signed_in("admin"), invited("bo"))
    _ = worlds.secretly_either(
      owner: admin,
      outsiders: [bo, anonymous()],
      () => admin.post_call(Server.people.invite("Ann", "ann@example.com", :customer)),
      () => admin.post_call(Server.people.invite("Ann", "amy@example.com", :customer)),
    )
  })
}

test "a customer can't tell what another has listed, booked or asked for" with scenarios {
  set_time_limit(5m)
  two_worlds.run(play, worlds => {
    (broker, ann, bo) = (signed_in("admin"), joined("ann"), joined("bo"))
    launch = add_launch(broker)
    hawk = book(broker, bo, launch, "Hawk", 10)
    add_part(bo, hawk, "Camera", 900, :estimated)
    _ = worlds.secretly(owner: ann, outsiders: [bo, anonymous()], () => {
      kite = book(broker, ann, launch, "Kite", 90)
      add_part(ann, kite, "Battery", 400, :estimated)
      ann.post_call(Server.bookings.ask_for_more(seen(ann, kite), 5, "A larger battery"))
    })

    // The rocket is full in only one of the worlds.
    make_first_part_heavier(bo, hawk)
    revise_now(bo, hawk, "Name,Stage,Quantity,Grams each\nCamera,weighed,1,920")
    ask_now(bo, hawk, 50)
    bo.send(Server.bookings.withdraw_request(seen(bo, hawk)))
    bo.send(Server.bookings.give_back(seen(bo, hawk), 1))
    _ = ask_for_place(bo, launch, "Wren", 50)

    // These links are for other people, since setting Bo's own password would sign him out.
    for (outsider, guest) in [(copy bo, "cy"), (anonymous(), "di")] {
      since = checkpoint()
      broker.send(Server.people.invite(guest, "{guest}@example.com", :customer))
      outsider.send(Server.reset.set_password(mailed_code(guest, since), "a-password"))
    }
  })
}

test "no request breaks a rule or gets a 500" (seed: request_search.Seed) with scenarios {
  set_time_limit(20m)
  request_search.run(play, seed, set_up_users)
}

// List what a lower role may use after `except`, so that a route that's added later is refused too.
const only_for_admins = """
  /_calls/people/* except /_calls/people/list /_calls/people/invite /_calls/people/withdraw
  /_calls/people/set_disabled
  """

// This is called for each of two users, on one server. If the test can't make an export work, it
// prints a line to add here, and a release waits for that.
fn set_up_users(name: Str) -> Customer {
  (user, signed_out, admin) = (joined(name), joined("old-{name}"), signed_in("admin"))
  expect signed_out.post("/_calls/sign_out", "").status() == 204
  ((clerk, _), (leaver, leaver_id)) =
    (invited("clerk-{name}", :broker), invited("left-{name}", :broker))
  use_every_feature(admin, user, name)
  Customer {
    people: [user],
    staff: [copy admin, copy clerk],  // They may see every user's data.
    staff_only: [
      "/_calls/people/*",
      "/_calls/launches/* except /_calls/launches/offers",
      "/_calls/decisions/*",
      "/_calls/manifests/*",
      "/_calls/teams/* except /_calls/teams/of_satellite",
    ],
    refused: [(signed_out, "/_calls/account/my_name"), (clerk, only_for_admins)],
    leavers: [(leaver, admin.new_call(Server.people.set_disabled(leaver_id, true)))],
  }
}

// The tests copy these requests, and replay them as other people and with other values.
fn use_every_feature(broker: TestClient, customer: TestClient, name: Str) {
  broker.send(Server.launches.remove(add_launch(broker)))
  launch = add_launch(broker)
  _ = broker.send(launch_edit(broker, launch, "2027-09-01", 10))  // so that a few grants fill it
  id = book(broker, customer, launch, "Booked for {name}", 5)
  details = customer.send(Server.satellites.summary(id)).details
  renamed = SatelliteDetails { ..details, customer: "Lab of {name}" }
  _ = customer.send(Server.satellites.rename(id, Edit.of(details, renamed)))
  manage_people(broker, id, name)
  growth = Edit.of(usual_growth, Growth { ..usual_growth, estimated: 25 })
  _ = broker.send(Server.launches.set_growth(launch, growth))
  for kind in ["Mockup", "Battery"] { add_part(customer, id, "{kind} of {name}", 400, :estimated) }
  revise_now(customer, id, """
    Name,Stage,Quantity,Grams each
    Mockup of {name},estimated,1,400
    Radio of {name},estimated,1,400
    """)
  make_first_part_heavier(customer, id)
  customer.send(Server.parts.weigh(id, Seen.of(first_part(customer, id)), 460))
  customer.send(Server.parts.remove(id, Seen.of(first_part(customer, id))))
  customer.send(Server.bookings.give_back(seen(customer, id), 1))
  ask_now(customer, id, 2)
  customer.send(Server.bookings.withdraw_request(seen(customer, id)))
  ask_now(customer, id, 3)
  broker.send(Server.decisions.decline(seen(broker, id)))
  for next in [add_launch(broker), copy launch] { broker.send(moving(broker, id, next, "Late")) }

  dropped = book(broker, customer, launch, "Dropped by {name}", 5)
  broker.send(Server.decisions.cancel_booking(seen(broker, dropped)))
  broker.send(deleting(broker, dropped))
  delete_now(customer, ask_for_place(customer, launch, "Mistake by {name}", 5))
  _ = ask_for_place(customer, launch, "Wanted by {name}", 5)
}

fn manage_people(admin: TestClient, satellite_id: Str, name: Str) {
  (gone, guest) = ("gone-{name}", "guest-{name}")
  for person in [copy gone, copy guest] {
    admin.send(Server.people.invite(person, "{person}@example.com", :broker))
    id = id_of(admin, person)
    admin.send(Server.people.set_role(id, :customer))
    for is_disabled in [true, false] { admin.send(Server.people.set_disabled(id, is_disabled)) }
    admin.send(Server.teams.add(satellite_id, id))
    admin.send(Server.teams.remove(satellite_id, id))
  }

  admin.send(Server.people.withdraw(id_of(admin, gone)))

  // Those changes ended the guest's link, so this sends one for the search to accept or withdraw.
  // It can't read mail, so it learns the code from a request that doesn't use it up.
  since = checkpoint()
  admin.send(Server.people.invite(guest, "{guest}@example.com", :customer))
  too_short = json.fill(`{"code": ?, "password": "x"}`, mailed_code(guest, since))
  expect anonymous().post("/_calls/reset/set_password", too_short).status() == 400
}

fn make_first_part_heavier(customer: TestClient, id: Str) {
  Part { number, details } = first_part(customer, id)
  heavier = PartDetails { ..details, grams_each: details.grams_each + 50 }
  _ = customer.send(Server.parts.update(id, number, Edit.of(details, heavier)))
}
