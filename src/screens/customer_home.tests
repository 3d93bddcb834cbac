import test_tabs { css }
import server/scenarios
import ../account { joined, signed_in }
import ../launches { add_launch }
import ../main { play }
import ../samples { kite_with_battery }

with scenarios, test_tabs

test "a new customer asks for a place, after a mistake that's explained" {
  play(() => {
    _ = add_launch(signed_in("admin"))
    tab = joined("ann").open_tab("/")
    expect tab.texts(css(".list small")) == [
      "Heron 2 · Sep 1, 2027 · Adds 20% for estimated parts, 10% for calculated and 2% for weighed",
    ]
    tab.click("Ask for a place on Dawn")
    tab.type("Satellite's name", "Kite")
    tab.type("Organization", "Kite Lab")
    tab.type("Mass to book (kg)", "0")
    tab.click("Send request")
    expect tab.is_visible("Enter a mass from 0.001 to 1,000,000\u{a0}kg.")

    tab.type("Mass to book (kg)", "12.5")
    tab.set_network(each(:ok, :lost_reply(1)))
    tab.click("Send request")
    test_tabs.wait(45s)
    expect tab.address().starts_with("/satellites/")
    tab.visit("/")
    expect tab.texts(css(".tile .status")) == ["Waiting for the broker to decide on 12.500 kg"]
  })
}

test "a satellite's tile has its likely total beside its booking" {
  play(() => {
    tab = kite_with_battery().ann.open_tab("/")
    expect tab.texts(css(".tile .figures")) == ["1.202 kg likely of 2.000 kg · 0.798 kg spare"]
    expect tab.texts(css(".tile .badge")) == ["Within booking"]
  })
}
