// A broker clears away satellites that have no mass booked.
import test_tabs { css }
import server/scenarios { wait }
import ../account { joined, signed_in }
import ../launches { add_launch }
import ../main { play }
import ../people { id_of }
import ../satellites { ask_for_place }

with scenarios, test_tabs

test "a broker deletes a disabled stranger's satellite, and can then remove its launch" {
  play(() => {
    broker = signed_in("admin")
    launch = add_launch(broker, date: "2027-03-01")
    wren = ask_for_place(joined("cy"), launch, "Wren", 50)
    broker.send(Server.people.set_disabled(id_of(broker, "cy"), true))
    wait(each(0s, 15h))
    expect broker.send(Server.launches.remove(launch)) fails e
      and e.message.contains("can't be removed")

    tab = broker.open_tab("/satellites/{wren}")
    tab.click("Delete satellite…")
    tab.click("Delete")
    expect tab.address() == "/launches/{launch}" and tab.count(css(".requests")) == 0
    expect not tab.screen().contains("Wren")
    tab.visit("/")
    expect tab.count(css(".tile")) == 1 and not tab.screen().contains("1 request")
    broker.send(Server.launches.remove(launch))
  })
}
