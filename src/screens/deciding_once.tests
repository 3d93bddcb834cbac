// One decision is carried out once, whatever becomes of its reply.
import test_server { every_time }
import test_tabs { css }
import server/scenarios { TestClient, becomes_true, wait }
import ../account { joined, signed_in }
import ../decisions { ask_now, book }
import ../history
import ../launches { add_launch }
import ../main { play }
import ../satellites { booking }

with scenarios, test_tabs

// The grams that are booked, and those that are asked for.
fn position(team: TestClient, id: Str) -> (Int, Int) {
  now = booking(team, id)
  (now.booked, now.request?.extra else 0)
}

test "a grant or a refusal whose reply is lost leaves the team's next request open" {
  (button, presses_again) = (each("Grant", "Decline"), each(false, true))
  play(() => {
    (broker, ann) = (signed_in("admin"), joined("ann"))
    launch = add_launch(broker)
    kite = book(broker, ann, launch, "Kite", 10)
    ask_now(ann, kite, 2)
    desk = broker.open_tab("/launches/{launch}")
    desk.click("{button} Kite")
    desk.set_network(:lost_reply(every_time), only: "/_calls/")
    desk.click(button)
    ask_now(ann, kite, 5)
    wait(14s)
    desk.set_network(:ok)
    if presses_again { desk.click(button) }
    expect becomes_true(20s, () => desk.count(css("dialog")) == 0)
    booked = if button == "Grant" { 12_000 } else { 10_000 }
    expect position(ann, kite) == (booked, 5000)
    decided = if button == "Grant" { "granted" } else { "declined the request for" }
    expect ann.open_tab("/satellites/{kite}?tab=history").texts(css(".history .sentence")) == [
      "ann asked for 5.000 kg.",
      "Admin {decided} 2.000 kg.",
      "ann asked for 2.000 kg.",
      "Admin granted 10.000 kg.",
      "ann asked for 10.000 kg.",
    ]

    desk.click("Grant Kite")
    expect desk.value("Mass to grant (kg)") == "5.000"
    desk.click("Grant")
    expect position(ann, kite) == (booked + 5000, 0)
  })
}
