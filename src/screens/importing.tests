// An import's preview shows each row as it was read, before anything is saved.
import test_tabs { BrowserTab, css }
import server/scenarios
import ../main { play }
import ../parts { kite_with_battery }

with scenarios, test_tabs

// The cells of each row on the preview's current page.
fn shown_rows(tab: BrowserTab) -> List<Text> {
  tab.texts(css("dialog tbody tr > *")).chunks(5).map(cells => cells.join(" | "))
}

test "a preview shows the row in which 1,200 g was read as 1 g, and Cancel saves nothing" {
  play(() => {
    (_, ann, kite) = kite_with_battery()
    tab = ann.open_tab("/satellites/{kite}")
    tab.click("Import")
    tab.type(css("textarea"), """
      Name,Subsystem,Stage,Quantity,Grams each,Notes
      Wheel,ADCS,calculated,4,330,spare
      Frame,Structure,weighed,1,1,200
      """)
    expect shown_rows(tab)
      == ["Wheel | Other | Calculated | 4 | 330 g", "Frame | Structure | Weighed | 1 | 1 g"]
    expect tab.texts(css(".preview")) == ["2 parts, 1,321 g before allowance"]
    tab.click("Cancel")
    expect ann.send(Server.parts.list(kite)).map(it => it.details.name) == ["Battery"]
  })
}
