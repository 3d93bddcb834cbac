import calls { Seen }
import test_tabs { css }
import server/scenarios { TestClient, becomes_true }
import ../account { joined, signed_in }
import ../decisions { book }
import ../launches { add_launch }
import ../main { play }
import ../manifests
import ../parts { add_part, first_part, revise_now }
import ../samples { Project, kite_with_telescope, march_sheet, rideshare }
import ../satellites { ask_for_place }
import ./tables { column }

with scenarios, test_tabs

test "a broker adds a launch, and is told if its date has passed" {
  play(() => {
    tab = signed_in("admin").open_tab("/")
    tab.click("Add a launch")
    tab.type("Name", "Dawn")
    tab.type("Rocket", "Heron 2")
    tab.type("Launch date", "2026-09-01")
    tab.type("Capacity (kg)", "1250.5")
    tab.click("Add")
    expect tab.is_visible("That date has passed.")
    tab.type("Launch date", "2027-09-01")
    tab.click("Add")
    expect tab.texts(css(".load dd")) == ["1,250.500 kg", "0.000 kg", "1,250.500 kg", "0.000 kg"]
  })
}

test "a broker sees how full each rocket is, and who is likely to be over" {
  play(() => {
    Project { broker, launch, .. } = rideshare()
    tab = broker.open_tab("/")
    expect tab.texts(css(".tile .figures"))
      == ["20.000 kg unbooked of 100.000 kg", "93.000 kg unbooked of 100.000 kg"]
    expect tab.texts(css(".tile .badge")) == ["1 likely over", "1 request"]

    tab.visit("/launches/{launch}")
    expect tab.texts(css(".load dd")) == ["100.000 kg", "80.000 kg", "20.000 kg", "76.800 kg"]
    expect tab.texts(css(".band")) == ["Hawk", "Kite"]
    expect tab.attribute(css(".band.band-warning"), "style")?.contains("width: 50%") == true
    expect tab.attribute(css(".band.band-success"), "style")?.contains("width: 30%") == true
    expect tab.texts(css(".row-link")) == ["Hawk", "Kite", "Wren"]
    expect column(tab, 2) == ["Likely over", "Within booking", "No booking"]
    expect column(tab, 4) == ["52.800 kg", "24.000 kg", "5.100 kg"]
    expect column(tab, 5) == ["50.000 kg", "30.000 kg", "0.000 kg"]
    expect column(tab, 6) == ["−2.800 kg", "6.000 kg", "–"]
  })
}

test "the likely mass aboard counts a satellite with no parts at its booking, and says so" {
  play(() => {
    Project { broker, ann, launch, kite } = kite_with_telescope()
    _ = book(broker, joined("bo"), launch, "Hawk", 70)
    desk = broker.open_tab("/launches/{launch}")
    revise_now(ann, kite, march_sheet)
    expect becomes_true(5s, () => desk.texts(css(".load dd"))[3] == "80.076 kg")
    expect desk.texts(css(".load dd"))[4..]
      == ["1 satellite with no parts is counted at its booking"]
  })
}

test "only a booked satellite with no parts is counted at its booking, even if it once had some" {
  play(() => {
    Project { broker, ann, launch, .. } = kite_with_telescope()
    _ = (book(broker, ann, launch, "Hawk", 70), ask_for_place(ann, launch, "Wren", 3))
    tern = book(broker, ann, launch, "Tern", 5)
    add_part(ann, tern, "Bus", 100, :weighed)
    ann.send(Server.parts.remove(tern, Seen.of(first_part(ann, tern))))
    expect broker.open_tab("/launches/{launch}").texts(css(".load dd"))[3..]
      == ["84.643 kg", "2 satellites with no parts are counted at their bookings"]
  })
}

test "a broker previews new percentages, and the customer is told of them once they're saved" {
  play(() => {
    Project { broker, ann, launch, kite } = rideshare()
    (desk, lab) = (broker.open_tab("/launches/{launch}"), ann.open_tab("/satellites/{kite}"))
    desk.click("Set growth percentages")
    desk.type("Estimated (%)", "52.5")
    desk.type("Calculated (%)", "1")
    expect becomes_true(
      5s,
      () => desk.texts(css(".impacts .number")) == ["0.500 kg over", "1.520 kg spare"],
    )
    expect desk.texts(css(".impacts div")) == ["Kite", "Hawk"]
    expect desk.has_text(css("dialog"), "Is that what you mean?")
    expect lab.is_visible("Likely to fit, with 6.000\u{a0}kg to spare")

    desk.click("Save")
    expect desk.texts(css(".growth li")) == ["Estimated +52.5%", "Calculated +1%", "Weighed +2%"]
    expect becomes_true(5s, () => lab.is_visible("Likely to be 0.500\u{a0}kg over the booking"))
    expect lab.texts(css(".latest .sentence"))
      == ["Admin set growth to 52.5% for estimated parts, 1% for calculated and 2% for weighed."]
  })
}

test "a broker edits a launch, and removes one that has no satellites" {
  play(() => {
    broker = signed_in("admin")
    tab = broker.open_tab("/launches/{add_launch(broker)}")
    tab.click("Edit launch")
    tab.type("Capacity (kg)", "80")
    tab.click("Save")
    expect tab.texts(css(".load dd"))[0] == "80.000 kg"
    tab.click("Remove launch")
    tab.click("Remove")
    expect tab.address() == "/" and tab.count(css(".tile")) == 0
  })
}

test "a customer can't open a launch's manifest" {
  play(() => {
    Project { ann, launch, .. } = rideshare()
    expect ann.send(Server.manifests.all()) fails e and e.kind is :forbidden
    tab = ann.open_tab("/launches/{launch}")
    expect tab.is_visible("Go to the first screen") and not tab.screen().contains("Hawk")
  })
}
