// An import's preview shows each row as it was read, before anything is saved.
import test_tabs { BrowserTab, css }
import server/scenarios
import ../../share/mass { Stage }
import ../../share/part { Subsystem }
import ../../share/parts_sheet { dittos }
import ../account { joined, signed_in }
import ../launches { add_launch }
import ../main { play }
import ../parts
import ../samples { Project, kite_with_battery }
import ../satellites { ask_for_place }
import ./tables { column, on_every_page, table_rows }

with scenarios, test_tabs

test "a preview shows the row in which 1,200 g was read as 1 g, and Cancel saves nothing" {
  play(() => {
    Project { ann, kite, .. } = kite_with_battery()
    tab = ann.open_tab("/satellites/{kite}")
    tab.click("Import")
    tab.paste(css("textarea"), """
      Name,Subsystem,Stage,Quantity,Grams each,Notes
      Wheel,ADCS,calculated,4,330,spare
      Frame,Structure,weighed,1,1,200
      """)
    expect table_rows(tab, "dialog")
      == ["Wheel | Other | Calculated | 4 | 330 g", "Frame | Structure | Weighed | 1 | 1 g"]
    expect tab.texts(css(".preview")) == ["2 parts, 1,321 g before allowance"]
    tab.click("Cancel")
    expect ann.send(Server.parts.list(kite)).map(it => it.details.name) == ["Battery"]
  })
}

test "a sheet with only its headings has no preview, and nothing to add" {
  play(() => {
    Project { ann, kite, .. } = kite_with_battery()
    tab = ann.open_tab("/satellites/{kite}")
    tab.click("Import")
    tab.paste(css("textarea"), "Name,Stage,Quantity,Grams each")
    expect tab.count(css("dialog :is(.preview, .alert, table)")) == 0
    expect tab.is_disabled("Add these parts")
  })
}

// Names repeat, some subsystems are unknown, and every seventh mass has a comma in it.
fn sheet_of(count: Size) -> Text {
  rows = List.filled_by(count, i => {
    subsystem = Subsystem.all.get(i % 12)?.label else "Gadgets"
    grams = if i % 7 == 0 { "2,400" } else { "{i * 31}" }
    "Part {i % 20},{subsystem},{Stage.all[i % 3].name},{i + 1},{grams}"
  })

  "Name,Subsystem,Stage,Quantity,Grams each,Notes\n{rows.join("\n")}"
}

test "a preview lists just the parts that are then saved, in order, however many there are" {
  set_time_limit(2m)
  count = each(1, 25, 26, 500)
  play(() => {
    ann = joined("ann")
    kite = ask_for_place(ann, add_launch(signed_in("admin")), "Kite", 5)
    tab = ann.open_tab("/satellites/{kite}")
    tab.click("Import")
    tab.paste(css("textarea"), sheet_of(count))
    shown = on_every_page(tab, "dialog", () => table_rows(tab, "dialog"))
    expect ann.send(Server.parts.list(kite)).is_empty()

    tab.click("Add these parts")
    saved = ann.send(Server.parts.list(kite)).map(line => line.details)
    expect saved.size == count
    expect shown == saved.map(it => {
      "{it.name} | {it.subsystem.label} | {it.stage.label} | {it.quantity} | {it.grams_each.with_commas()} g"
    })
  })
}

test "sorting a preview saves nothing, and a shorter sheet isn't hidden on an earlier page" {
  play(() => {
    Project { ann, kite, .. } = kite_with_battery()
    tab = ann.open_tab("/satellites/{kite}")
    tab.click("Import")
    tab.paste(css("textarea"), sheet_of(26))
    tab.click(css("dialog th button", text: "Each"))
    tab.click("Next page")
    expect table_rows(tab, "dialog").size == 1 and ann.send(Server.parts.list(kite)).size == 1

    tab.press_in(css("textarea"), "ctrl+a")
    tab.paste(css("textarea"), sheet_of(2))
    expect table_rows(tab, "dialog").size == 2
  })
}

test "the last row of the largest import can be reached on a phone, and added from there" {
  set_time_limit(5m)
  play(() => {
    ann = joined("ann")
    kite = ask_for_place(ann, add_launch(signed_in("admin")), "Kite", 5)
    tab = ann.open_tab("/satellites/{kite}")
    tab.resize(390, 800)
    tab.click("Import")
    widest = "{"W".repeat(80)},Attitude control,calculated,10000,10000000"
    tab.paste(css("textarea"), "{sheet_of(499)}\n{widest}")
    expect on_every_page(tab, "dialog", () => table_rows(tab, "dialog")).size == 500
    tab.hover(css("dialog tbody tr:last-child"))
    last = tab.bounding_box(css("dialog tbody tr:last-child"))
    expect 0.0 <= last.y and last.y + last.height <= 800.0
    expect not tab.overflows_horizontally(css("dialog"))
      and not tab.overflows_horizontally(css(".imported"))
    tab.resize(1280, 800)
    expect not tab.overflows_horizontally(css(".imported"))
    tab.resize(390, 800)
    tab.click("Add these parts")
    expect ann.send(Server.parts.list(kite)).size == 500
  })
}

test "a sheet whose ditto marks would hide a part is refused, and nothing is saved" {
  (mode, button) =
    each(("Add to the list", "Add these parts"), ("Revise the list", "Save this revision"))
  separator = each(",", ";", "\t")
  play(() => {
    ann = joined("ann")
    kite = ask_for_place(ann, add_launch(signed_in("admin")), "Kite", 3)
    (tab, sheet) = (ann.open_tab("/satellites/{kite}"), dittos.replace(",", separator))
    tab.click("Import")
    tab.click(mode)
    tab.paste(css("textarea"), sheet)
    expect tab.texts(css("dialog [role=alert]")) == [
      "Row 3: a quoted cell runs past the end of its line. Remove the stray quote mark (\") or the line break.",
    ]
    expect tab.is_disabled(button) and ann.send(Server.parts.list(kite)).is_empty()

    tab.press_in(css("textarea"), "ctrl+a")
    tab.paste(css("textarea"), sheet.replace("\"", "Structure"))
    tab.click(button)
    saved = ann.send(Server.parts.list(kite))
    expect saved.size == 3 and saved.sum(it => it.listed()) == 5705
  })
}

test "a team imports parts once it has mended a mistake, and downloads the whole list" {
  play(() => {
    Project { ann, kite, .. } = kite_with_battery()
    tab = ann.open_tab("/satellites/{kite}")
    tab.click("Import")
    tab.type(css("textarea"), "Name\tStage\tQuantity\tGrams each\nBolt\tguessed\t4\t11")
    expect tab.is_visible("Row 2: the stage has to be estimated, calculated or weighed.")
    expect tab.is_disabled("Add these parts")

    tab.type(
      css("textarea"),
      "Name,Stage,Quantity,Grams each\nBolt,calculated,4,11\nBattery,weighed,1,100",
    )
    expect tab.texts(css(".preview")) == ["2 parts, 144 g before allowance"]
    expect tab.has_text(css("dialog"), "1 name is already on the list.")
    tab.click("Add these parts")
    expect column(tab, 7) == ["1,202 g", "102 g", "49 g"]

    tab.click("Download")
    expect tab.downloads()[0].text().contains("Bolt,Other,Calculated,4,11,5,49")
  })
}
