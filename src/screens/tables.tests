// How a scene reads a table. The tests show that whatever page size someone has chosen, they can
// get to every row of a table that then shrinks.
import calls { Seen }
import test_tabs { BrowserTab, css }
import server/scenarios { wait }
import ../account { joined, signed_in }
import ../launches { add_launch }
import ../main { play }
import ../parts { add_part, first_part }
import ../satellites { ask_for_place, seen }

with scenarios, test_tabs

// The text in each row of a column, which counts from 1. `within` is a selector for an element
// around the table, for a screen that has several.
pub fn column(tab: BrowserTab, number: Int, within: Str = "") -> List<Text> {
  tab.texts(css("{within} tbody tr > :nth-child({number})"))
}

// Each row on the current page, with a bar between its cells.
pub fn table_rows(tab: BrowserTab, within: Str) -> List<Text> {
  width = tab.count(css("{within} tbody tr:first-child > *"))
  if width == 0 { return [] }
  tab.texts(css("{within} tbody tr > *")).chunks(width).map(cells => cells.join(" | "))
}

// Turns to the last page, and returns all that `read_page` found on the way.
pub fn on_every_page(tab: BrowserTab, within: Str, read_page: fn() -> List<Text>) -> List<Text> {
  next = css("{within} [aria-label='Next page']")
  var found = read_page()
  while tab.is_visible(next) and tab.is_enabled(next) {
    tab.click(next)
    found.append(read_page())
  }

  found
}

// One more than a table's usual page holds, so that it offers a choice of page sizes.
const rows_at_first = 26

test "every part can be reached" {
  (page_size, left) = (each("10", "25", "50"), each(10, 11, 25, 26))
  play(() => {
    ann = joined("ann")
    kite = ask_for_place(ann, add_launch(signed_in("admin")), "Kite", 5)
    for i in 0..rows_at_first { add_part(ann, kite, "Bolt {i}", 10, :weighed) }
    tab = ann.open_tab("/satellites/{kite}")
    tab.type(css("select"), page_size)
    for _ in left..rows_at_first {
      ann.send(Server.parts.remove(kite, Seen.of(first_part(ann, kite))))
    }

    wait(3s)
    expect Set.of(on_every_page(tab, "", () => column(tab, 1))).size == left
  })
}

test "every satellite on a launch can be reached" {
  (page_size, left) = (each("10", "25", "50"), each(10, 11, 25, 26))
  play(() => {
    (broker, ann) = (signed_in("admin"), joined("ann"))
    launch = add_launch(broker)
    flock = List.filled_by(rows_at_first, i => ask_for_place(ann, launch, "Dove {i}", 1))
    tab = broker.open_tab("/launches/{launch}")
    tab.type(css("select"), page_size)
    for id in flock[left..] { ann.send(Server.satellites.delete(seen(ann, id))) }
    wait(3s)
    expect Set.of(on_every_page(tab, "", () => column(tab, 1))).size == left
  })
}
