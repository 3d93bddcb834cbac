import test_tabs { BrowserTab, css }
import server/scenarios { becomes_true }
import ../account { joined }
import ../bookings { ask_now }
import ../decisions
import ../main { play }
import ../parts { add_part }
import ../samples { Project, kite_with_battery }
import ../satellites { seen }

with scenarios, test_tabs

fn headline(tab: BrowserTab) -> Text { tab.texts(css(".budget h2")).join("") }

fn style(tab: BrowserTab, selector: Str) -> Text { tab.attribute(css(selector), "style") else "" }

test "the totals, the bar and the verdict follow the parts" {
  play(() => {
    Project { ann, kite, .. } = kite_with_battery()
    add_part(ann, kite, "Frame", 400, :weighed)
    add_part(ann, kite, "Radio", 200, :calculated)
    tab = ann.open_tab("/satellites/{kite}")
    expect tab.texts(css(".budget dd")) == ["1.601 kg", "0.229 kg", "1.830 kg", "2.000 kg"]
    expect tab.texts(css(".legend li")) == [
      "Weighed 0.400 kg",
      "Calculated 0.200 kg",
      "Estimated 1.001 kg",
      "Allowance 0.229 kg",
      "Booked 2.000 kg",
    ]
    expect headline(tab) == "Likely to fit, with 0.170 kg to spare"
    for (slice, width) in [
      ("weighed", "20"), ("calculated", "10"), ("estimated", "50.05"), ("allowance", "11.45"),
    ] {
      expect style(tab, ".mass-bar .fill-{slice}").contains("width: {width}%")
    }

    expect style(tab, ".limit").contains("left: 100%")

    add_part(ann, kite, "Camera", 300, :estimated)
    expect becomes_true(5s, () => headline(tab) == "Likely to be 0.190 kg over the booking")
    expect style(tab, ".limit").contains("left: 91.32%") and tab.is_visible("Likely over")

    add_part(ann, kite, "Ballast", 100, :weighed)
    expect becomes_true(5s, () => tab.is_visible("Over"))
    expect headline(tab)
      == "Over the booking even without allowance, and likely to be 0.292 kg over"
  })
}

test "a team that tries to give back too much is told how much it can" {
  play(() => {
    Project { ann, kite, .. } = kite_with_battery()
    tab = ann.open_tab("/satellites/{kite}")
    expect tab.has_text(css(".position"), "Up to 0.798\u{a0}kg could be given back.")
    tab.click("Give mass back")
    tab.type("Mass to give back (kg)", "0.8")
    tab.click("Give it back")
    expect tab.is_visible(
      "Your likely total is 1.202\u{a0}kg, so you can give back at most 0.798\u{a0}kg."
    )
    tab.type("Mass to give back (kg)", "0.798")
    tab.click("Give it back")
    expect headline(tab) == "Likely to fit, with nothing to spare"
    expect not tab.is_visible("Give mass back")
  })
}

test "a team that's over is offered its shortfall to ask for, and can withdraw the request" {
  play(() => {
    Project { ann, kite, .. } = kite_with_battery()
    add_part(ann, kite, "Camera", 1000, :calculated)
    tab = ann.open_tab("/satellites/{kite}")
    expect tab.has_text(css(".position"), "It would take 0.302\u{a0}kg more")
    tab.click("Ask for more")
    expect tab.value("Extra mass (kg)") == "0.302"
    tab.click("Send request")
    expect tab.texts(css(".request b")) == ["Asked for 0.302 kg"]
    tab.click("Withdraw request")
    expect tab.count(css(".request")) == 0 and tab.is_visible("Ask for more")
  })
}

test "a team sees the broker's answer, and all that has happened to its booking" {
  play(() => {
    Project { broker, ann, kite, .. } = kite_with_battery()
    ann.send(Server.bookings.give_back(seen(ann, kite), 0.5))
    ask_now(ann, kite, 3)
    broker.send(Server.decisions.grant(seen(broker, kite), 1))
    ask_now(ann, kite, 2)
    tab = ann.open_tab("/satellites/{kite}")
    broker.send(Server.decisions.decline(seen(broker, kite), "Ask again in May."))
    expect becomes_true(5s, () => tab.texts(css(".latest .quoted")) == ["Ask again in May."])

    tab.click("History")
    expect tab.texts(css(".history .sentence")) == [
      "Admin declined the request for 2.000 kg.",
      "ann asked for 2.000 kg.",
      "Admin granted 1.000 kg of the 3.000 kg asked for.",
      "ann asked for 3.000 kg.",
      "ann gave back 0.500 kg.",
      "Admin granted 2.000 kg.",
      "ann asked for 2.000 kg.",
    ]
  })
}

test "another customer who follows the link finds nothing there" {
  play(() => {
    Project { kite, .. } = kite_with_battery()
    tab = joined("bo").open_tab("/satellites/{kite}")
    expect tab.texts(css("h1")) == ["That satellite can't be found."]
  })
}
