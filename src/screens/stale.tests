// The broker's launch screen says which lists are old.
import calls { Seen }
import test_tabs { css }
import server/scenarios { becomes_true }
import ../account { joined, signed_in }
import ../clock { set_clock }
import ../decisions { book }
import ../launches { set_calculated }
import ../main { play }
import ../parts { add_part }
import ../samples { Project, kite_in_march, kite_with_telescope, march_sheet }
import ../satellites { ask_for_place }
import ./revising { start_revising }
import ./tables { column }
import ./trend { trend_rows }

with scenarios, test_tabs

test "a list is stale on the 31st day after its last update, until it's saved again" {
  play(() => {
    Project { broker, launch, kite, .. } = kite_in_march()
    _ = book(broker, joined("bo"), launch, "Hawk", 70)
    set_calculated(broker, launch, 10)
    set_clock("2027-04-19T23:59:00Z")  // By now their sessions have ended.
    desk = signed_in("admin").open_tab("/launches/{launch}")
    expect column(desk, 7) == ["–", "Mar 20, 2027"]
    set_clock("2027-04-20T00:00:00Z")
    expect becomes_true(5s, () => column(desk, 7) == ["–", "Mar 20, 2027 Stale"])

    lab = signed_in("ann").open_tab("/satellites/{kite}")
    start_revising(lab, march_sheet)
    lab.click("Save this revision")
    expect becomes_true(5s, () => column(desk, 7) == ["–", "Apr 20, 2027"])
    lab.click("Trend")
    expect trend_rows(lab).size == 4
      and trend_rows(lab)[0] == "Apr 20, 2027 | 9,271 g | 10,076 g | 0 g"
  })
}

test "a satellite isn't stale if it has no booking, or once its launch has closed" {
  play(() => {
    Project { ann, launch, .. } = kite_with_telescope(launch_date: "2027-04-05")
    add_part(ann, ask_for_place(ann, launch, "Wren", 1), "Bus", 100, :weighed)
    set_clock("2027-04-05T12:00:00Z")
    desk = signed_in("admin").open_tab("/launches/{launch}")
    expect column(desk, 7) == ["Mar 1, 2027 Stale", "Mar 1, 2027"]
    set_clock("2027-04-06T00:00:00Z")
    expect becomes_true(5s, () => column(desk, 7) == ["Mar 1, 2027", "Mar 1, 2027"])
  })
}

test "saving a part's form without changing it is an update" {
  play(() => {
    Project { broker, ann, launch, kite } = kite_with_telescope()
    set_clock("2027-03-05T12:00:00Z")
    lab = ann.open_tab("/satellites/{kite}")
    lab.click("Edit Frame")
    lab.click("Save")
    expect column(broker.open_tab("/launches/{launch}"), 7) == ["Mar 5, 2027"]
  })
}
