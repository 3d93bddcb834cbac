import calls { Seen }
import test_tabs { BrowserTab, css }
import server/scenarios
import ../../share/part { PartDetails }
import ../main { play }
import ../parts { add_part, first_part }
import ../samples { Project, kite_with_battery }
import ./tables { column }

with scenarios, test_tabs

fn subtotal(tab: BrowserTab) -> Text { tab.texts(css(".subtotal")).join("") }

test "a team adds a part, and sees its allowance before and after saving it" {
  play(() => {
    Project { ann, kite, .. } = kite_with_battery()
    tab = ann.open_tab("/satellites/{kite}")
    tab.click("Add a part")
    tab.type("Name", "Bracket")
    tab.type("Mass of one (g)", "0")
    tab.click("Add")
    expect tab.is_visible("Enter whole grams, from 1 to 10,000,000.")

    tab.type("Mass of one (g)", "11")
    tab.type("Quantity", "4")
    tab.type(css("dialog select"), "structure")
    tab.click("Calculated")
    expect tab.texts(css(".preview")) == ["44 g + 5 g allowance = 49 g"]
    tab.set_network(each(:ok, :lost_reply(1), :repeat(5s)))
    tab.click("Add")
    test_tabs.wait(45s)
    expect column(tab, 1) == ["Battery", "Bracket"]
    expect column(tab, 2) == ["Other", "Structure"]
    expect column(tab, 3) == ["Estimated +20%", "Calculated +10%"]
    expect column(tab, 4) == ["1", "4"] and column(tab, 5) == ["1,001 g", "11 g"]
    expect column(tab, 6) == ["201 g", "5 g"] and column(tab, 7) == ["1,202 g", "49 g"]
    expect subtotal(tab) == "2 parts: 1,045 g + 206 g allowance = 1,251 g"

    tab.type("Search parts", "brack")
    test_tabs.wait(1s)
    expect subtotal(tab) == "1 of 2 parts: 44 g + 5 g allowance = 49 g"
  })
}

test "a team edits a part, weighs it and removes it" {
  play(() => {
    Project { ann, kite, .. } = kite_with_battery()
    add_part(ann, kite, "Frame", 5000, :weighed)
    tab = ann.open_tab("/satellites/{kite}")
    tab.click("Edit Battery")
    tab.type("Quantity", "2")
    tab.click("Save")
    expect column(tab, 7) == ["5,100 g", "2,403 g"]

    tab.click("Weigh Battery")
    tab.type("Weighed mass of one (g)", "980")
    tab.click("Record weight")
    expect column(tab, 7) == ["5,100 g", "2,000 g"] and not tab.is_visible("Weigh Battery")

    tab.click("Remove Battery")
    tab.click(css("dialog button", text: "Remove"))
    expect column(tab, 1) == ["Frame"]
  })
}

test "an edit doesn't undo a weight that a colleague has recorded meanwhile" {
  play(() => {
    Project { ann, kite, .. } = kite_with_battery()
    tab = ann.open_tab("/satellites/{kite}")
    tab.click("Edit Battery")
    tab.type("Name", "Cells")
    ann.send(Server.parts.weigh(kite, Seen.of(first_part(ann, kite)), 950))
    test_tabs.wait(2s)
    tab.click("Save")
    expect first_part(ann, kite).details.name == "Battery"
    tab.click("Save")
    expect column(tab, 1) == ["Cells"] and column(tab, 7) == ["969 g"]
  })
}

test "a broker sees the parts, with no buttons to change them" {
  play(() => {
    Project { broker, kite, .. } = kite_with_battery()
    tab = broker.open_tab("/satellites/{kite}")
    expect column(tab, 1) == ["Battery"]
    expect not tab.is_visible("Add a part") and not tab.is_visible("Edit Battery")
  })
}

test "a long list is in pages, and its subtotal covers them all" {
  play(() => {
    Project { ann, kite, .. } = kite_with_battery()
    ann.send(Server.parts.add_all(kite, List.filled(25, PartDetails {
      name: "Bolt",
      grams_each: 10,
    })))

    tab = ann.open_tab("/satellites/{kite}")
    expect column(tab, 1).size == 25
    tab.click("Next page")
    expect column(tab, 1) == ["Bolt"]
    expect subtotal(tab) == "26 parts: 1,251 g + 251 g allowance = 1,502 g"
  })
}

test "a downloaded list says that it's UTF-8, so that Excel shows its names as they were typed" {
  play(() => {
    Project { ann, kite, .. } = kite_with_battery()
    add_part(ann, kite, "Düse, 50 µm", 5, :weighed)
    tab = ann.open_tab("/satellites/{kite}")
    tab.click("Download")
    expect tab.downloads()[0].body.starts_with("\u{feff}Name,")
    expect tab.downloads()[0].text().contains("Düse, 50 µm")
  })
}

test "a list that's shown ten at a time keeps its pages when it gets shorter" {
  play(() => {
    Project { ann, kite, .. } = kite_with_battery()
    bolt = PartDetails { name: "Bolt", grams_each: 10 }
    ann.send(Server.parts.add_all(kite, List.filled(25, bolt)))
    tab = ann.open_tab("/satellites/{kite}")
    tab.type(css("select"), "10")
    tab.click("Remove Battery")
    tab.click(css("dialog button", text: "Remove"))
    expect column(tab, 1).size == 10 and tab.is_visible("Next page")
  })
}
