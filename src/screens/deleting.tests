// A broker clears away satellites that have no mass booked, and a team those that never had any.
import test_tabs { css }
import server/scenarios { becomes_true, wait }
import ../account { joined, signed_in }
import ../bookings { ask_now, give_back_now }
import ../decisions { book, grant_now }
import ../launches { add_launch }
import ../main { play }
import ../parts { add_part }
import ../people { id_of }
import ../satellites { ask_for_place, booking, seen }
import ../teams

with scenarios, test_tabs

test "a broker deletes a disabled stranger's satellite, and can then remove its launch" {
  play(() => {
    broker = signed_in("admin")
    launch = add_launch(broker, date: "2027-03-01")
    wren = ask_for_place(joined("cy"), launch, "Wren", 50)
    broker.send(Server.people.set_disabled(id_of(broker, "cy"), true))
    wait(each(0s, 15h))
    expect broker.send(Server.launches.remove(launch)) fails e
      and e.message.contains("can't be removed")

    tab = broker.open_tab("/satellites/{wren}")
    tab.click("Delete satellite…")
    tab.click("Delete")
    expect tab.address() == "/launches/{launch}" and tab.count(css(".requests")) == 0
    expect not tab.screen().contains("Wren")
    tab.visit("/")
    expect tab.count(css(".tile")) == 1 and not tab.screen().contains("1 request")
    broker.send(Server.launches.remove(launch))
  })
}

test "a broker cancels a booking and deletes its satellite, which leaves the team's open screens" {
  play(() => {
    (broker, bo) = (signed_in("admin"), joined("bo"))
    hawk = book(broker, bo, add_launch(broker), "Hawk", 10)
    (desk, list, lab) =
      (broker.open_tab("/satellites/{hawk}"), bo.open_tab("/"), bo.open_tab("/satellites/{hawk}"))
    desk.click("Cancel booking…")
    desk.click("Cancel the booking")
    desk.click("Delete satellite…")
    expect desk.is_visible("Delete Hawk (Hawk Lab)?")
    expect desk.is_visible(
      "Its parts, its history, its trend and its team go too. It once had a booking, and the record of that will be lost. This can't be undone."
    )
    desk.click("Cancel")
    expect list.count(css(".tile")) == 1

    desk.click("Delete satellite…")
    desk.click("Delete")
    expect becomes_true(5s, () => list.count(css(".tile")) == 0)
    expect becomes_true(5s, () => lab.is_visible("That satellite can't be found."))
  })
}

test "a confirmation is taken away if mass is granted while it's open" {
  play(() => {
    broker = signed_in("admin")
    kite = ask_for_place(joined("ann"), add_launch(broker), "Kite", 18)
    tab = broker.open_tab("/satellites/{kite}")
    tab.click("Delete satellite…")
    grant_now(broker, kite, 18)
    expect becomes_true(
      5s,
      () => tab.screen().contains("This page changed before you could answer"),
    )
    expect tab.count(css("dialog")) == 0 and booking(broker, kite).booked == 18_000
  })
}

test "a broker who missed a whole booking while confirming is refused, and is then told of it" {
  play(() => {
    (broker, ann) = (signed_in("admin"), joined("ann"))
    kite = ask_for_place(ann, add_launch(broker), "Kite", 5)
    broker.send(Server.decisions.decline(seen(broker, kite)))
    tab = broker.open_tab("/satellites/{kite}")
    tab.click("Delete satellite…")

    tab.set_network(:offline)
    ask_now(ann, kite, 18)
    grant_now(broker, kite, 18)
    give_back_now(ann, kite, 18)
    tab.set_network(:ok)
    wait(each(0s, 1m))
    tab.click("Delete")
    expect becomes_true(5s, () => tab.screen().contains("has changed since you opened it"))
    tab.click("Delete satellite…")
    expect tab.has_text(css("dialog"), "It once had a booking")
  })
}

type Past = declined | gave_all_back | canceled | kept_a_gram

test "whatever has happened to a satellite, a broker can delete it exactly when nothing is booked" {
  (past, is_asking) = (each(Past.all), each(true, false))
  (has_team, is_closed) = (each(true, false), each(true, false))
  play(() => {
    (broker, ann) = (signed_in("admin"), joined("ann"))
    launch = add_launch(broker, date: "2027-03-01")
    kite = ask_for_place(ann, launch, "Kite", 18)
    if past is not :declined { grant_now(broker, kite, 18) }
    match past {
      :declined => broker.send(Server.decisions.decline(seen(broker, kite)))
      :gave_all_back => give_back_now(ann, kite, 18)
      :canceled => broker.send(Server.decisions.cancel_booking(seen(broker, kite)))
      :kept_a_gram => give_back_now(ann, kite, 17.999)
    }

    add_part(ann, kite, "Battery", 400, :estimated)
    if is_asking { ask_now(ann, kite, 3) }
    if not has_team { broker.send(Server.teams.remove(kite, id_of(broker, "ann"))) }
    if is_closed { wait(15h) }

    tab = broker.open_tab("/satellites/{kite}")
    expect tab.is_visible("Delete satellite…") == (past is not :kept_a_gram)
    if past is :kept_a_gram { return }
    tab.click("Delete satellite…")
    expect tab.has_text(css("dialog"), "once had a booking") == (past is not :declined)
    expect tab.has_text(css("dialog"), "request for 3.000\u{a0}kg") == is_asking
    tab.click("Delete")
    expect tab.address() == "/launches/{launch}"
    for table in ["satellites", "part_lists", "trends", "history", "teams"] {
      expect scenarios.stored_rows(table).is_empty()
    }
  })
}

test "a team renames a satellite that has no booking, and then deletes it" {
  play(() => {
    ann = joined("ann")
    tab = ann.open_tab(
      "/satellites/{ask_for_place(ann, add_launch(signed_in("admin")), "Kite", 5)}"
    )
    tab.click("More")
    tab.click("Rename…")
    tab.type("Satellite's name", "Hawk")
    tab.click("Save")
    expect tab.texts(css("h1")) == ["Hawk"]
    tab.click("More")
    tab.click("Delete…")
    expect tab.has_text(css("dialog"), "Its parts, its history and its trend go too")
    tab.click("Delete")
    expect tab.address() == "/" and tab.count(css(".tile")) == 0
  })
}

test "a team isn't offered Delete once it has had a booking, and is told why" {
  play(() => {
    (broker, ann) = (signed_in("admin"), joined("ann"))
    kite = ask_for_place(ann, add_launch(broker), "Kite", 18)
    tab = ann.open_tab("/satellites/{kite}")
    expect tab.count(css(".kept")) == 0
    grant_now(broker, kite, 18)
    if each(true, false) {
      give_back_now(ann, kite, 18)
    } else {
      broker.send(Server.decisions.cancel_booking(seen(broker, kite)))
    }

    wait(2s)
    expect tab.texts(css(".kept"))
      == ["This satellite has had a booking, so it's kept as a record. The broker can delete it."]
    tab.click("More")
    expect tab.is_visible("Rename…") and not tab.is_visible("Delete…")
  })
}
