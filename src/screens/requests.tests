import test_tabs { css, open_blank_tab }
import server/scenarios { TestClient, becomes_true, wait }
import ../account { joined, sign_in_by_form, signed_in }
import ../bookings { ask_now }
import ../decisions { book, grant_now }
import ../launches { add_launch }
import ../main { play }
import ../manifests
import ../people { invited }
import ../samples { Project, kite_with_no_parts, rideshare }
import ../satellites { ask_for_place, booking, seen }

with scenarios, test_tabs

test "a broker grants one request and declines another, and the customer sees it at once" {
  play(() => {
    Project { broker, ann, launch, kite } = rideshare()
    ask_now(ann, kite, 4)
    (desk, lab) = (broker.open_tab("/launches/{launch}"), ann.open_tab("/satellites/{kite}"))
    expect desk.texts(css(".requests .sentence"))
      == ["Wren asks for a place, with 25.000 kg", "Kite asks for 4.000 kg more"]
    expect desk.texts(css(".requests small"))
      == ["Wren Lab · likely 5.100 kg · now", "Kite Lab · likely 6.000 kg spare · now"]
    expect desk.is_visible(
      "29.000\u{a0}kg has been asked for, which is 9.000\u{a0}kg more than is unbooked."
    )

    desk.click("Grant Kite")
    desk.type("Note for the customer (optional)", "That's the last of it.")
    desk.click("Grant")
    expect desk.texts(css(".load dd"))[2] == "16.000 kg"
    expect becomes_true(5s, () => lab.is_visible("Likely to fit, with 10.000\u{a0}kg to spare"))
    expect lab.is_visible("That's the last of it.")

    desk.click("Grant Wren")
    expect desk.value("Mass to grant (kg)") == "16.000"
    desk.click("Cancel")
    desk.click("Decline Wren")
    desk.click("Decline")
    expect desk.count(css(".requests")) == 0 and desk.texts(css(".load dd"))[2] == "16.000 kg"
  })
}

test "of two brokers who grant the same unbooked mass, the second is told what's left" {
  play(() => {
    Project { broker, ann, launch, kite } = rideshare()
    ask_now(ann, kite, 15)
    first = broker.open_tab("/launches/{launch}")
    second = invited("cy", :broker).0.open_tab("/launches/{launch}")
    first.click("Grant Kite")
    second.click("Grant Wren")

    second.set_network(:late_request(2s))
    second.click("Grant")
    first.click("Grant")
    expect becomes_true(10s, () => second.is_visible("Only 5.000\u{a0}kg is unbooked."))
    wait(5s)
    expect first.texts(css(".load dd"))[1] == "95.000 kg"
  })
}

test "a broker cancels a booking from the satellite's screen" {
  play(() => {
    Project { broker, ann, kite, .. } = rideshare()
    tab = broker.open_tab("/satellites/{kite}")
    tab.click("Cancel booking…")
    tab.click("Cancel the booking")
    expect tab.is_visible("No mass is booked") and booking(ann, kite).booked == 0
  })
}

test "the confirmation for canceling a booking says that its open request will be closed too" {
  play(() => {
    (broker, ann) = (signed_in("admin"), joined("ann"))
    kite = book(broker, ann, add_launch(broker), "Kite", 18)
    ask_now(ann, kite, 3)
    tab = broker.open_tab("/satellites/{kite}")
    tab.click("Cancel booking…")
    usual = "All 18.000 kg becomes unbooked. The team keeps its parts list, and can ask for a place again."
    expect tab.texts(css("dialog p"))
      == [copy usual, "Its open request for 3.000 kg will be closed too."]

    ann.send(Server.bookings.withdraw_request(seen(ann, kite)))
    expect becomes_true(5s, () => tab.texts(css("dialog p")) == [copy usual])
  })
}

// Each button that closes a request once it's confirmed, and the button that confirms it.
table Closing   | opener: Str         | accept: Str {
  grant         | "Grant Kite"        | "Grant"
  decline       | "Decline Kite"      | "Decline"
  cancel        | "Cancel booking…"   | "Cancel the booking"
  broker_delete | "Delete satellite…" | "Delete"
  team_delete   | "Delete…"           | "Delete"
}

test "no confirmation closes a request without giving its mass" {
  closing = each(Closing.all)
  play(() => {
    (broker, ann) = (signed_in("admin"), joined("ann"))
    launch = add_launch(broker)
    kite = ask_for_place(ann, launch, "Kite", 18)
    if closing is :broker_delete | :team_delete {
      broker.send(Server.decisions.decline(seen(broker, kite)))
    } else {
      grant_now(broker, kite, 18)
    }

    ask_now(ann, kite, 3.217)
    tab = match closing {
      :grant | :decline => broker.open_tab("/launches/{launch}")
      :cancel | :broker_delete => broker.open_tab("/satellites/{kite}")
      :team_delete => ann.open_tab("/satellites/{kite}")
    }

    if closing is :team_delete { tab.click("More") }
    tab.click(closing.opener)
    expect tab.has_text(css("dialog"), "3.217\u{a0}kg")
    tab.click(closing.accept)
    expect broker.send(Server.manifests.of_launch(launch)).satellites
      .all(it => it.booking.request is none)
  })
}

test "a suggested amount means the same in a browser that writes a comma for the point" {
  play(() => {
    Project { ann, launch, kite, .. } = rideshare()
    ask_now(ann, kite, 1.234)
    desk = open_blank_tab()
    desk.set_language("de")
    desk.visit("/launches/{launch}")
    sign_in_by_form(desk, "admin", "a-password")
    desk.click("Grant Kite")
    desk.click("Grant")
    expect booking(ann, kite).booked == 31_234
  })
}

fn newest_entry(team: TestClient, id: Str) -> List<Text> {
  team.open_tab("/satellites/{id}?tab=history").texts(css(".history li:first-child p"))
}

test "a grant of more than was asked keeps its dialog and what was typed, for another try" {
  play(() => {
    Project { broker, ann, launch, kite } = kite_with_no_parts()
    ask_now(ann, kite, 2)
    desk = broker.open_tab("/launches/{launch}")
    desk.click("Grant Kite")
    desk.type("Mass to grant (kg)", "3")
    desk.type("Note for the customer (optional)", "For now")
    desk.click("Grant")
    expect desk.texts(css("dialog .field-error")) == ["They only asked for 2.000 kg."]
    expect desk.value("Mass to grant (kg)") == "3"
    expect desk.value("Note for the customer (optional)") == "For now"

    desk.type("Mass to grant (kg)", "1.5")
    desk.click("Grant")
    expect desk.count(css("dialog")) == 0 and booking(ann, kite).booked == 11_500
    expect newest_entry(ann, kite)
      == ["Admin granted 1.500 kg of the 2.000 kg asked for.", "For now"]
  })
}

test "a broker keeps a booking after all, and then cancels it with a note" {
  play(() => {
    Project { broker, ann, kite, .. } = kite_with_no_parts()
    desk = broker.open_tab("/satellites/{kite}")
    desk.click("Cancel booking…")
    desk.click("Keep it")
    expect desk.count(css("dialog")) == 0 and booking(ann, kite).booked == 10_000

    desk.click("Cancel booking…")
    desk.type("Note for the customer (optional)", "Not paid")
    desk.click("Cancel the booking")
    expect newest_entry(ann, kite) == ["Admin canceled the booking of 10.000 kg.", "Not paid"]
  })
}

test "a request on a full rocket can be declined, but not granted" {
  play(() => {
    Project { broker, ann, launch, kite } = kite_with_no_parts()
    _ = book(broker, joined("bo"), launch, "Hawk", 90)
    ask_now(ann, kite, 2)
    desk = broker.open_tab("/launches/{launch}")
    expect desk.is_disabled("Grant Kite") and desk.is_enabled("Decline Kite")
    expect desk.texts(css(".requests .warning"))
      == ["2.000 kg has been asked for, which is 2.000 kg more than is unbooked."]
    expect desk.texts(css(".requests small")) == ["Kite Lab · no parts listed · now"]
    desk.visit("/")
    expect desk.texts(css(".tile .figures")) == ["0.000 kg unbooked of 100.000 kg"]
  })
}
