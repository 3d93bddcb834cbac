import test_tabs { css }
import server/scenarios { TestClient }
import ../../share/part { PartDetails }
import ../bookings { ask_now, give_back_now }
import ../decisions { book }
import ../launches { add_launch, launch_edit }
import ../main { play }
import ../parts { add_part }
import ../samples { Project, rideshare }
import ./moving { start_moving }

with scenarios, test_tabs

test "every screen fits a phone, even with the longest names" {
  set_time_limit(5m)
  play(() => {
    Project { broker, ann, launch, .. } = rideshare()
    id = book(broker, ann, launch, "W".repeat(55), 10)
    add_part(ann, id, "W".repeat(80), 9_000_000, :estimated)
    add_part(ann, id, "M".repeat(80), 8_000_000, :estimated)
    ask_now(ann, id, 20_000)

    for tab_name in ["parts", "trend", "history", "team"] {
      expect fits(ann, "/satellites/{id}?tab={tab_name}")
      expect fits(broker, "/satellites/{id}?tab={tab_name}")
    }

    expect fits(ann, "/") and fits(ann, "/account")
    expect fits(broker, "/") and fits(broker, "/people") and fits(broker, "/launches/{launch}")
  })
}

test "a broker's confirmation for deleting fits a phone, even with the longest names" {
  set_time_limit(5m)
  play(() => {
    Project { broker, ann, launch, .. } = rideshare()
    id = book(broker, ann, launch, "W".repeat(55), 10)
    give_back_now(ann, id, 10)
    ask_now(ann, id, 20_000)
    expect fits(ann, "/satellites/{id}") and fits(broker, "/satellites/{id}")

    tab = broker.open_tab("/satellites/{id}")
    tab.resize(390, 800)
    tab.click("Delete satellite…")
    expect not tab.overflows_horizontally(css("dialog"))
  })
}

test "the confirmation for a move and its entry fit a phone, even with the longest names" {
  set_time_limit(5m)
  play(() => {
    Project { broker, ann, launch, .. } = rideshare()
    id = book(broker, ann, launch, "W".repeat(55), 10)
    next = add_launch(broker, name: "M".repeat(60), date: "2027-11-01", capacity: 5)
    tab = start_moving(broker, id, "{"M".repeat(60)} · Nov 1, 2027")
    tab.resize(390, 800)
    tab.click("Move")
    expect tab.has_text(css("dialog"), "is unbooked on M")
    expect not tab.overflows_horizontally(css("dialog"))
      and not tab.overflows_horizontally(css(".move"))

    _ = broker.send(launch_edit(broker, next, "2027-11-01", 50))
    tab.click("Move")
    expect tab.count(css("dialog")) == 0 and fits(ann, "/satellites/{id}?tab=history")
  })
}

test "a phone shows an upcoming launch's percentages whole" {
  set_time_limit(5m)
  play(() => {
    tab = rideshare().ann.open_tab("/")
    tab.resize(320, 800)
    terms = css(".offers li:first-child small")
    expect tab.has_text(
      terms,
      "Adds 20% for estimated parts, 10% for calculated and 2% for weighed",
    )
    expect not tab.overflows_horizontally(terms)
  })
}

test "a phone keeps even a very large mass on one line with its unit" {
  set_time_limit(5m)
  play(() => {
    Project { broker, ann, launch, kite } = rideshare()
    _ = broker.send(launch_edit(broker, launch, "2027-09-01", 1_000_000))
    ann.send(Server.parts.add(kite, PartDetails {
      name: "Lead",
      quantity: 100,
      grams_each: 10_000_000,
    }))

    for address in ["/satellites/{kite}", "/launches/{launch}"] {
      tab = broker.open_tab(address)
      tab.resize(390, 800)
      expect tab.bounding_boxes(css(".stats dd")).all(box => box.height < 40.0)
      expect not tab.overflows_horizontally(css(".stats"))
        and not tab.overflows_horizontally(css("html"))
    }
  })
}

fn fits(person: TestClient, address: Str) -> Bool {
  tab = person.open_tab(address)
  tab.resize(390, 800)
  is_too_wide = tab.overflows_horizontally(css("html"))
  tab.close()
  not is_too_wide
}
