// Whatever page size someone has chosen, they can get to every row of a table that then shrinks.
import calls { Seen }
import test_tabs { BrowserTab, css }
import server/scenarios { wait }
import ../account { joined, signed_in }
import ../launches { add_launch }
import ../main { play }
import ../parts { add_part, first_part }
import ../satellites { ask_for_place, seen }
import ./parts as parts_screen { column }

with scenarios, test_tabs

// One more than a table's usual page holds, so that it offers a choice of page sizes.
const rows_at_first = 26

fn names_on_every_page(tab: BrowserTab) -> Set<Text> {
  var names = column(tab, 1)
  while tab.is_visible("Next page") and tab.is_enabled("Next page") {
    tab.click("Next page")
    names.append(column(tab, 1))
  }

  Set.of(names)
}

test "every part can be reached" {
  (page_size, left) = (each("10", "25", "50"), each(10, 11, 25, 26))
  play(() => {
    ann = joined("ann")
    kite = ask_for_place(ann, add_launch(signed_in("admin")), "Kite", 5)
    for i in 0..rows_at_first { add_part(ann, kite, "Bolt {i}", 10, :weighed) }
    tab = ann.open_tab("/satellites/{kite}")
    tab.type(css("select"), page_size)
    for _ in left..rows_at_first {
      ann.send(Server.parts.remove(kite, Seen.of(first_part(ann, kite))))
    }

    wait(3s)
    expect names_on_every_page(tab).size == left
  })
}

test "every satellite on a launch can be reached" {
  (page_size, left) = (each("10", "25", "50"), each(10, 11, 25, 26))
  play(() => {
    (broker, ann) = (signed_in("admin"), joined("ann"))
    launch = add_launch(broker)
    flock = List.filled_by(rows_at_first, i => ask_for_place(ann, launch, "Dove {i}", 1))
    tab = broker.open_tab("/launches/{launch}")
    tab.type(css("select"), page_size)
    for id in flock[left..] { ann.send(Server.satellites.delete(seen(ann, id))) }
    wait(3s)
    expect names_on_every_page(tab).size == left
  })
}
