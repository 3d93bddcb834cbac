// One decision is carried out once, whatever becomes of its reply.
import test_server { every_time }
import test_tabs { css }
import server/scenarios { TestClient, becomes_true, wait }
import ../bookings { ask_now, give_back_now }
import ../decisions { grant_now, moving }
import ../history
import ../launches { add_launch }
import ../main { play }
import ../samples { Project, kite_with_no_parts }
import ../satellites { booking }

with scenarios, test_tabs

// The grams that are booked, and those that are asked for.
fn position(team: TestClient, id: Str) -> (Int, Int) {
  now = booking(team, id)
  (now.booked, now.request?.extra else 0)
}

test "a grant or a refusal whose reply is lost leaves the team's next request open" {
  (button, presses_again) = (each("Grant", "Decline"), each(false, true))
  play(() => {
    Project { broker, ann, launch, kite } = kite_with_no_parts()
    ask_now(ann, kite, 2)
    desk = broker.open_tab("/launches/{launch}")
    desk.click("{button} Kite")
    desk.set_network(:lost_reply(every_time), only: "/_calls/")
    desk.click(button)
    ask_now(ann, kite, 5)
    wait(14s)
    desk.set_network(:ok)
    if presses_again { desk.click(button) }
    expect becomes_true(20s, () => desk.count(css("dialog")) == 0)
    booked = if button == "Grant" { 12_000 } else { 10_000 }
    expect position(ann, kite) == (booked, 5000)
    decided = if button == "Grant" { "granted" } else { "declined the request for" }
    expect ann.open_tab("/satellites/{kite}?tab=history").texts(css(".history .sentence")) == [
      "ann asked for 5.000 kg.",
      "Admin {decided} 2.000 kg.",
      "ann asked for 2.000 kg.",
      "Admin granted 10.000 kg.",
      "ann asked for 10.000 kg.",
    ]

    desk.click("Grant Kite")
    expect desk.value("Mass to grant (kg)") == "5.000"
    desk.click("Grant")
    expect position(ann, kite) == (booked + 5000, 0)
  })
}

// Each dialog that changes a booking or a request, with anything that has to be typed in it.
table Decision | opener: Str               | field: Str               | typed: Str           | accept: Str {
  grant        | "Grant Kite"              | ""                       | ""                   | "Grant"
  decline      | "Decline Kite"            | ""                       | ""                   | "Decline"
  cancel       | "Cancel booking…"         | ""                       | ""                   | "Cancel the booking"
  move         | "Move to another launch…" | "New launch"             | "Dusk · Nov 1, 2027" | "Move"
  ask          | "Ask for more"            | "Extra mass (kg)"        | "2"                  | "Send request"
  give_back    | "Give mass back"          | "Mass to give back (kg)" | "2"                  | "Give it back"
}

// A page tries again for 30 seconds. If only its saves go unanswered, it then can't tell what
// became of one.
table Outage      | seconds: Int | only: Str {
  brief           | 14           | "/_calls/"
  long            | 90           | "/_calls/"
  brief_for_saves | 14           | ""
  long_for_saves  | 90           | ""
}

test "once any decision is saved, its dialog closes, even if it could be made again" {
  (decision, outage) = (each(Decision.all), each(Outage.all))
  play(() => {
    Project { broker, ann, launch, kite } = kite_with_no_parts()
    _ = add_launch(broker, name: "Dusk", date: "2027-11-01", capacity: 50)
    if decision is :grant | :decline { ask_now(ann, kite, 2) }
    tab = match decision {
      :grant | :decline => broker.open_tab("/launches/{launch}")
      :cancel | :move => broker.open_tab("/satellites/{kite}")
      :ask | :give_back => ann.open_tab("/satellites/{kite}")
    }

    tab.click(decision.opener)
    if decision.field != "" { tab.type(decision.field, decision.typed) }
    entries = history_size(ann, kite)
    tab.set_network(:lost_reply(every_time), only: outage.only)
    tab.click(decision.accept)
    expect history_size(ann, kite) == entries + 1

    match decision {
      :grant | :decline | :cancel => ask_now(ann, kite, 5)
      :move => broker.send(moving(broker, kite, launch))
      :ask => grant_now(broker, kite, 2)
      :give_back => give_back_now(ann, kite, 1)
    }

    // After 30 seconds, someone can give up on a dialog, and open it again for another try.
    wait(1s * outage.seconds)
    if outage is :long and each(false, true) {
      tab.press("escape")
      expect tab.count(css("dialog")) == 0
      tab.click(decision.opener)
    }

    tab.set_network(:ok)
    expect becomes_true(20s, () => tab.count(css("dialog")) == 0)
    expect history_size(ann, kite) == entries + 2
  })
}

fn history_size(team: TestClient, id: Str) -> Int {
  team.send(Server.history.of_satellite(id)).latest.size
}

test "a team is only told that its booking has been lowered if the page knows that it has" {
  is_lost = each(false, true)
  (lowered, unsure) =
    ("Your booking has been lowered.", "This may or may not have been saved. Please check.")
  play(() => {
    Project { ann, kite, .. } = kite_with_no_parts()
    tab = ann.open_tab("/satellites/{kite}")
    tab.click("Give mass back")
    tab.type("Mass to give back (kg)", "2")
    if is_lost { tab.set_network(:lost_reply(every_time)) }
    tab.click("Give it back")
    if is_lost {
      // A toast fades, so this looks for one every second.
      for _ in 0..60 {
        expect not tab.screen().contains(lowered)
        wait(1s)
      }
    }

    expect tab.count(css("dialog")) == 0 and booking(ann, kite).booked == 8000
    expect tab.screen().contains(lowered) == not is_lost
    expect tab.screen().contains(unsure) == is_lost
  })
}
