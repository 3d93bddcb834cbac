import test_tabs { BrowserTab, css }
import server/scenarios { becomes_true }
import ../account { joined }
import ../main { play }
import ../parts { add_part, kite_with_battery }

with scenarios, test_tabs

fn headline(tab: BrowserTab) -> Text { tab.texts(css(".budget h2")).join("") }

fn style(tab: BrowserTab, selector: Str) -> Text { tab.attribute(css(selector), "style") else "" }

test "the totals, the bar and the verdict follow the parts" {
  play(() => {
    (_, ann, kite) = kite_with_battery()
    add_part(ann, kite, "Frame", 400, :weighed)
    add_part(ann, kite, "Radio", 200, :calculated)
    tab = ann.open_tab("/satellites/{kite}")
    expect tab.texts(css(".budget dd")) == ["1.601 kg", "0.229 kg", "1.830 kg", "2.000 kg"]
    expect tab.texts(css(".legend li")) == [
      "Weighed 0.400 kg",
      "Calculated 0.200 kg",
      "Estimated 1.001 kg",
      "Allowance 0.229 kg",
      "Booked 2.000 kg",
    ]
    expect headline(tab) == "Likely to fit, with 0.170 kg to spare"
    for (slice, width) in [
      ("weighed", "20"), ("calculated", "10"), ("estimated", "50.05"), ("allowance", "11.45"),
    ] {
      expect style(tab, ".mass-bar .fill-{slice}").contains("width: {width}%")
    }

    expect style(tab, ".limit").contains("left: 100%")

    add_part(ann, kite, "Camera", 300, :estimated)
    expect becomes_true(5s, () => headline(tab) == "Likely to be 0.190 kg over the booking")
    expect style(tab, ".limit").contains("left: 91.32%") and tab.is_visible("Likely over")

    add_part(ann, kite, "Ballast", 100, :weighed)
    expect becomes_true(5s, () => tab.is_visible("Over"))
    expect headline(tab)
      == "Over the booking even without allowance, and likely to be 0.292 kg over"
  })
}

test "another customer who follows the link finds nothing there" {
  play(() => {
    (_, _, kite) = kite_with_battery()
    tab = joined("bo").open_tab("/satellites/{kite}")
    expect tab.texts(css("h1")) == ["That satellite can't be found."]
  })
}
