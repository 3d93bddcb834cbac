// A team and the broker see how a satellite's mass has moved.
import calls { Seen }
import test_tabs { BrowserTab, css }
import server/scenarios { becomes_true, move_clock }
import ../account { joined, signed_in }
import ../clock { set_clock }
import ../launches { add_launch, set_calculated }
import ../main { play }
import ../parts { add_part, first_part }
import ../samples { Project, kite_in_march, kite_with_telescope }
import ../satellites { ask_for_place }
import ./tables { table_rows }

with scenarios, test_tabs

pub fn trend_rows(tab: BrowserTab) -> List<Text> { table_rows(tab, ".points") }

test "the table has every point by its day in UTC, newest first, and follows a change" {
  set_time_limit(5m)
  play(() => {
    Project { broker, ann, launch, kite } = kite_in_march()
    _ = each(copy ann, copy broker).open_tab("/", browser: "west")
    tab = test_tabs.open_blank_tab(browser: "west")
    tab.set_time_zone("America/Los_Angeles")
    tab.visit("/satellites/{kite}")
    tab.click("Trend")
    expect trend_rows(tab) == [
      "Mar 21, 2027 | 9,271 g | 10,412 g | +336 g",
      "Mar 20, 2027 | 9,271 g | 10,076 g | +433 g",
      "Mar 1, 2027 | 8,464 g | 9,643 g | –",
    ]

    set_calculated(broker, launch, 10)
    expect becomes_true(5s, () => trend_rows(tab)[0] == "Mar 21, 2027 | 9,271 g | 10,076 g | 0 g")
    set_calculated(broker, launch, 5)
    expect becomes_true(5s, () => trend_rows(tab)[0] == "Mar 21, 2027 | 9,271 g | 9,740 g | −336 g")
    expect trend_rows(tab).size == 3
  })
}

test "the chart places each point by its date and its mass, and the booking as a line" {
  play(() => {
    Project { ann, kite, .. } = kite_in_march()
    tab = ann.open_tab("/satellites/{kite}?tab=trend")
    expect tab.texts(css(".levels span"))
      == ["10.500 kg", "10.000 kg", "9.500 kg", "9.000 kg", "8.500 kg", "8.000 kg"]
    expect tab.texts(css(".days span")) == ["Mar 1, 2027", "Mar 21, 2027"]

    // It's 20 days wide and 2,500 g high, and is measured in percent from its top left corner.
    expect tab.attribute(css(".likely polyline"), "points") == "0,34.28 95,16.96 100,3.52"
    expect tab.attribute(css(".listed polyline"), "points") == "0,81.44 95,49.16 100,49.16"
    expect tab.attribute(css("line.booked"), "y1") == "20%"
  })
}

test "a trend starts with no points, and can be drawn with nothing booked or listed" {
  play(() => {
    ann = joined("ann")
    kite = ask_for_place(ann, add_launch(signed_in("admin")), "Kite", 5)
    tab = ann.open_tab("/satellites/{kite}?tab=trend")
    expect tab.screen().contains("The trend has no points yet.") and tab.count(css(".chart")) == 0

    add_part(ann, kite, "Bolt", 10, :weighed)
    ann.send(Server.parts.remove(kite, Seen.of(first_part(ann, kite))))
    expect becomes_true(5s, () => trend_rows(tab) == ["Mar 1, 2027 | 0 g | 0 g | –"])
    expect tab.count(css(".plot circle")) == 2 and tab.count(css("line.booked")) == 0
  })
}

test "every point of a long trend can be reached on a phone, and is inside the chart" {
  set_time_limit(5m)
  play(() => {
    Project { ann, kite, .. } = kite_with_telescope()
    for _ in 0..26 {
      move_clock(24h)
      add_part(ann, kite, "Lead", 10_000_000, :estimated)
    }

    tab = ann.open_tab("/satellites/{kite}?tab=trend")
    tab.resize(390, 800)
    (plot, dots) = (tab.bounding_box(css(".plot")), tab.bounding_boxes(css(".plot circle")))
    expect plot.width > 200.0 and dots.size == 54 and dots.all(dot => dot.overlaps(plot))
    expect not tab.overflows_horizontally(css("html")) and trend_rows(tab).size == 25
    tab.click("Next page")
    expect trend_rows(tab) == [
      "Mar 2, 2027 | 10,008,464 g | 12,009,643 g | +12,000,000 g",
      "Mar 1, 2027 | 8,464 g | 9,643 g | –",
    ]
  })
}
