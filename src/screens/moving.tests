// A broker moves a satellite from its screen, and everyone else's screens follow.
import test_tabs { BrowserTab, css }
import server/scenarios { TestClient, becomes_true }
import ../bookings { ask_now, give_back_now }
import ../clock { set_clock }
import ../decisions { moving }
import ../launches { aboard, add_launch, launch_edit, set_calculated }
import ../main { play }
import ../moves { saved_rows }
import ../people { invited }
import ../samples { Project, Season, kite_with_telescope, three_launches }
import ../satellites { ask_for_place, booking }
import ../trends { points }
import ./trend { trend_rows }

with scenarios, test_tabs

const dusk_option = "Dusk · Nov 1, 2027"

// Opens the confirmation for moving a satellite.
pub fn start_moving(broker: TestClient, id: Str, option: Str = dusk_option) -> BrowserTab {
  tab = broker.open_tab("/satellites/{id}")
  tab.click("Move to another launch…")
  tab.type("New launch", option)
  tab
}

fn consequences(tab: BrowserTab) -> List<Text> { tab.texts(css(".move p")) }

// The capacity, and what's booked and unbooked.
fn load(tab: BrowserTab) -> Text { tab.texts(css(".load dd"))[..3].join(" | ") }

test "the confirmation offers the other open launches and compares totals, and Cancel does nothing" {
  play(() => {
    Season { broker, kite, .. } = three_launches()
    _ = add_launch(broker, date: "2027-03-01")
    set_clock("2027-03-02T00:00:00Z")
    (rows, tab) = (saved_rows(), start_moving(broker, kite))
    expect tab.texts(css("dialog option")) == ["Choose a launch", "Noon · Oct 1, 2027", dusk_option]
    expect consequences(tab) == [
      "Its booking of 10.000 kg moves to Dusk.",
      "Its likely total is 9.643 kg now, and 10.211 kg on Dusk, which adds 30% for estimated parts, 15% for calculated and 2% for weighed.",
      "That's 0.211 kg over its booking.",
    ]

    tab.type("New launch", "Noon · Oct 1, 2027")
    expect consequences(tab) == [
      "Its booking of 10.000 kg moves to Noon.",
      "Its likely total is 9.643 kg now, and 9.643 kg on Noon, which adds 20% for estimated parts, 10% for calculated and 2% for weighed.",
    ]

    tab.click("Cancel")
    expect tab.count(css("dialog")) == 0 and saved_rows() == rows
  })
}

test "open screens show a move at once, and a neighbor's stay as they were" {
  play(() => {
    Season { broker, ann, bo, dawn, dusk, kite, hawk, .. } = three_launches()
    set_clock("2027-03-10T12:00:00Z")
    (left, joined) = (broker.open_tab("/launches/{dawn}"), broker.open_tab("/launches/{dusk}"))
    (lab, neighbor) =
      (ann.open_tab("/satellites/{kite}?tab=trend"), bo.open_tab("/satellites/{hawk}"))
    (earlier, desk) = (neighbor.screen(), start_moving(broker, kite))
    expect not lab.is_visible("Move to another launch…")
    desk.type("Note for the customer (optional)", "Telescope is late")
    desk.click("Move")
    expect desk.count(css("dialog")) == 0 and desk.texts(css("hgroup a")) == ["Dusk"]

    expect becomes_true(5s, () => load(left) == "100.000 kg | 0.000 kg | 100.000 kg")
    expect not left.screen().contains("Kite")
    expect becomes_true(5s, () => load(joined) == "50.000 kg | 30.000 kg | 20.000 kg")
    expect becomes_true(5s, () => lab.has_text(css("hgroup p"), "Dusk on Heron 2"))
    expect lab.texts(css(".budget h2")) == ["Likely to be 0.211 kg over the booking"]
    expect lab.texts(css(".best p")) == ["Telescope would free 1,400 g of allowance."]
    expect trend_rows(lab)[0] == "Mar 10, 2027 | 8,464 g | 10,211 g | +568 g"
    expect neighbor.screen() == earlier

    lab.click("History")
    expect lab.texts(css(".history li:first-child p")) == [
      "Admin moved it from Dawn to Dusk, which adds 30% for estimated parts, 15% for calculated and 2% for weighed.",
      "Telescope is late",
    ]

    set_clock("2027-03-12T12:00:00Z")
    broker.send(moving(broker, kite, dawn))
    lab.click("Trend")
    expect becomes_true(5s, () => trend_rows(lab)[0] == "Mar 12, 2027 | 8,464 g | 9,643 g | −568 g")
  })
}

test "an open request is in the confirmation, and then among the new launch's requests" {
  play(() => {
    Season { broker, ann, dawn, dusk, kite, .. } = three_launches()
    ask_now(ann, kite, 2)
    desk = start_moving(broker, kite)
    expect consequences(desk)[1] == "Its open request for 2.000 kg moves with it."
    desk.click("Move")
    desk.visit("/launches/{dawn}")
    expect desk.count(css(".requests")) == 0
    desk.visit("/launches/{dusk}")
    expect desk.texts(css(".requests li p")) == ["Kite asks for 2.000 kg more", "A larger battery"]
    desk.click("Grant Kite")
    desk.click("Grant")
    expect load(desk) == "50.000 kg | 32.000 kg | 18.000 kg"
  })
}

test "a broker who missed a give-back or another move is refused, and told why" {
  (is_moved, has_heard) = (each(false, true), each(false, true))
  play(() => {
    Season { broker, ann, dawn, noon, kite, .. } = three_launches()
    (cy, desk) = (invited("cy", :broker).0, start_moving(broker, kite))
    if not has_heard { desk.set_network(:offline) }
    if is_moved { cy.send(moving(cy, kite, noon)) } else { give_back_now(ann, kite, 0.3) }
    test_tabs.wait(2s)
    desk.set_network(:ok)
    desk.click("Move")
    expect becomes_true(5s, () => desk.has_text(css("dialog"), "has changed since you opened it"))
    expect [aboard(broker, dawn), aboard(broker, noon)]
      == if is_moved { ["0: ", "10000: Kite"] } else { ["9700: Kite", "0: "] }
  })
}

test "the confirmation follows the new launch, and moves nothing once that has gone" {
  play(() => {
    Season { broker, noon, kite, .. } = three_launches()
    desk = start_moving(broker, kite, "Noon · Oct 1, 2027")
    set_calculated(broker, noon, 15)
    expect becomes_true(5s, () => consequences(desk)[1].contains("9.711 kg on Noon"))

    broker.send(Server.launches.remove(noon))
    expect becomes_true(5s, () => consequences(desk).is_empty())
    rows = saved_rows()
    desk.click("Move")
    expect desk.count(css("dialog")) == 1 and saved_rows() == rows
  })
}

test "a broker is told if the booking doesn't fit" {
  play(() => {
    Season { broker, dawn, dusk, kite, .. } = three_launches()
    _ = broker.send(launch_edit(broker, dusk, "2027-11-01", 25))
    desk = start_moving(broker, kite)
    desk.click("Move")
    expect desk.has_text(css("dialog"), "only 5.000\u{a0}kg is unbooked on Dusk")
    expect aboard(broker, dawn) == "10000: Kite"
  })
}

test "a broker is told if no other launch is open, and can't move a booking that has closed" {
  play(() => {
    Project { broker, ann, launch, kite } = kite_with_telescope(launch_date: "2027-03-01")
    wren = ask_for_place(ann, launch, "Wren", 3)
    desk = broker.open_tab("/satellites/{kite}")
    desk.click("Move to another launch…")
    expect desk.is_visible("No other launch is open.")
    desk.click("Cancel")

    set_clock("2027-03-02T00:00:00Z")
    expect becomes_true(5s, () => not desk.is_visible("Move to another launch…"))
    desk.visit("/satellites/{wren}")
    expect desk.is_visible("Move to another launch…")
  })
}

test "a satellite with no parts or booking moves, and its team can still delete it" {
  play(() => {
    Season { broker, ann, dawn, dusk, .. } = three_launches()
    wren = ask_for_place(ann, dawn, "Wren", 3)
    desk = start_moving(broker, wren)
    expect consequences(desk)[..2]
      == ["It has no mass booked.", "Its open request for 3.000 kg moves with it."]
    desk.click("Move")
    expect aboard(broker, dawn) == "10000: Kite" and aboard(broker, dusk) == "20000: Hawk, Wren"
    expect points(ann, wren).is_empty() and booking(ann, wren).request?.extra == 3000

    lab = ann.open_tab("/satellites/{wren}")
    lab.click("More")
    lab.click("Delete…")
    expect lab.has_text(css("dialog"), "Its parts, its history and its trend go too")
    lab.click("Delete")
    expect aboard(broker, dusk) == "20000: Hawk"
  })
}
