// A team revises its parts list from a sheet, once it has seen what that would do.
import calls { Seen }
import test_tabs { BrowserTab, css }
import server/scenarios { TestClient, becomes_true, wait }
import ../account { joined, signed_in }
import ../decisions { book }
import ../launches { add_launch }
import ../main { play }
import ../parts { add_part, revise_now }
import ../people { id_of }
import ../samples { Project, kite_with_telescope, many_parts, march_sheet }
import ../satellites { ask_for_place, booking }
import ../teams
import ./tables { column, on_every_page, table_rows }

with scenarios, test_tabs

pub fn start_revising(tab: BrowserTab, sheet: Str) {
  tab.click("Import")
  tab.click("Revise the list")
  tab.paste(css("textarea"), sheet)
}

fn summary(tab: BrowserTab) -> List<Text> { tab.texts(css(".preview p")) }
fn warnings(tab: BrowserTab) -> List<Text> { tab.texts(css("dialog .alert.warning")) }

fn saved(team: TestClient, id: Str) -> List<Text> {
  team.send(Server.parts.list(id)).map(line => line.details).map(it => {
    "{it.name}, {it.subsystem.label}, {it.stage.name}, {it.quantity} × {it.grams_each}"
  })
}

test "a preview shows what's new, changed and removed, and just that is saved" {
  play(() => {
    Project { ann, kite, .. } = kite_with_telescope(launch_date: "2027-03-01")
    wait(each(0s, 15h))
    (tab, at_first) = (ann.open_tab("/satellites/{kite}"), saved(ann, kite))
    start_revising(tab, march_sheet)
    expect summary(tab) == [
      "1 new, 1 changed, 2 unchanged, 1 removed",
      "Likely total: from 9,643 g to 10,076 g",
      "Likely over Likely to be 76 g over the 10,000 g booked.",
    ]

    shown: List<Text> = [
      "Radio | New | Other | Estimated | 1 | 451 g",
      "Wheel | Unchanged | Attitude control | Calculated | 4 | 330 g",
      "Telescope | Changed | Payload | Calculated was Estimated | 1 | 5,400 g was 5,000 g",
      "Frame | Unchanged | Structure | Weighed | 1 | 2,100 g",
    ]
    expect table_rows(tab, ".revised") == shown and warnings(tab).is_empty()
    tab.click("Show only the changes")
    expect table_rows(tab, ".revised") == [copy shown[0], copy shown[2]]
    expect table_rows(tab, ".removed") == ["Bracket | Structure | Calculated | 4 | 11 g"]
    tab.click("Cancel")
    expect saved(ann, kite) == at_first

    // The rows that are hidden are saved too.
    start_revising(tab, march_sheet)
    tab.click("Show only the changes")
    tab.click("Save this revision")
    expect tab.count(css("dialog")) == 0 and booking(ann, kite).booked == 10_000
    expect saved(ann, kite) == [
      "Telescope, Payload, calculated, 1 × 5400",
      "Frame, Structure, weighed, 1 × 2100",
      "Wheel, Attitude control, calculated, 4 × 330",
      "Radio, Other, estimated, 1 × 451",
    ]
  })
}

test "a preview is sorted by each row's new values, or by its change" {
  (heading, expected): (Str, List<Text>) = each(
    ("Change", ["Radio", "Telescope", "Wheel", "Frame"]),
    ("Subsystem", ["Wheel", "Radio", "Telescope", "Frame"]),
    ("Stage", ["Wheel", "Telescope", "Radio", "Frame"]),
    ("Each", ["Wheel", "Radio", "Frame", "Telescope"]),
  )

  play(() => {
    Project { ann, kite, .. } = kite_with_telescope()
    tab = ann.open_tab("/satellites/{kite}")
    start_revising(tab, march_sheet)
    tab.click(css(".revised th button", text: heading))
    expect column(tab, 1, ".revised") == expected
  })
}

test "a downloaded list changes nothing if it revises the list, and doubles it if it's added" {
  play(() => {
    Project { ann, kite, .. } = kite_with_telescope()
    (tab, at_first) = (ann.open_tab("/satellites/{kite}"), ann.send(Server.parts.list(kite)))
    tab.click("Download")
    file = tab.downloads()[0].text()
    start_revising(tab, file)
    expect summary(tab) == [
      "0 new, 0 changed, 4 unchanged, 0 removed",
      "Likely total: from 9,643 g to 9,643 g",
      "Within booking Likely to have 357 g spare of the 10,000 g booked.",
    ]
    tab.click("Save this revision")
    expect tab.count(css("dialog")) == 0 and ann.send(Server.parts.list(kite)) == at_first

    tab.click("Import")
    tab.paste(css("textarea"), file)
    tab.click("Add these parts")
    expect tab.texts(css(".subtotal")) == ["8 parts: 16,928 g + 2,358 g allowance = 19,286 g"]
  })
}

test "a matched part keeps its place, and so wins a tie for what to weigh next" {
  play(() => {
    (broker, ann) = (signed_in("admin"), joined("ann"))
    id = book(broker, ann, add_launch(broker), "Tern", 10)
    for (name, grams) in [("Panel", 100), ("Boom", 500), ("Panel", 500)] {
      add_part(ann, id, name, grams, :estimated)
    }

    tab = ann.open_tab("/satellites/{id}")
    expect tab.texts(css(".best p")) == ["Boom would free 90 g of allowance."]
    start_revising(
      tab,
      "Name,Stage,Quantity,Grams each\nBoom,estimated,1,500\nPanel,estimated,1,500",
    )
    expect table_rows(tab, ".revised") == [
      "Boom | Unchanged | Other | Estimated | 1 | 500 g",
      "Panel | Changed | Other | Estimated | 1 | 500 g was 100 g",
    ]
    expect table_rows(tab, ".removed") == ["Panel | Other | Estimated | 1 | 500 g"]
    expect summary(tab)[1] == "Likely total: from 1,320 g to 1,200 g"
    tab.click("Save this revision")
    expect tab.texts(css(".best p")) == ["Panel would free 90 g of allowance."]
  })
}

fn weigh_wheel(project: Project) {
  (cy, kite) = (joined("cy"), project.kite)
  project.broker.send(Server.teams.add(kite, id_of(project.broker, "cy")))
  cy.send(Server.parts.weigh(kite, Seen.of(cy.send(Server.parts.list(kite))[2]), 335))
}

test "a teammate's weighing stops a save, and the sheet is kept for a fresh preview" {
  has_heard = each(false, true)
  play(() => {
    project = kite_with_telescope()
    Project { ann, kite, .. } = project
    tab = ann.open_tab("/satellites/{kite}")
    start_revising(tab, march_sheet)
    if not has_heard { tab.set_network(:offline) }
    weigh_wheel(project)
    wait(2s)
    expect warnings(tab).is_empty() == not has_heard

    tab.set_network(:ok)
    tab.click("Save this revision")
    expect tab.has_text(css("dialog"), "has changed")
    expect saved(ann, kite)[2] == "Wheel, Attitude control, weighed, 4 × 335"
    expect tab.value(css("textarea")) == march_sheet
    expect summary(tab)[1] == "Likely total: from 9,558 g to 10,076 g"
    expect warnings(tab) == ["1 weighed part would stop being weighed: Wheel."]

    wait(1s)
    tab.click("Save this revision")
    expect saved(ann, kite)[2] == "Wheel, Attitude control, calculated, 4 × 330"
  })
}

test "a weighing from before the preview doesn't stop a save, and a lost reply doesn't either" {
  play(() => {
    project = kite_with_telescope()
    tab = project.ann.open_tab("/satellites/{project.kite}")
    tab.click("Import")
    tab.click("Revise the list")
    weigh_wheel(project)
    wait(2s)
    tab.paste(css("textarea"), many_parts("Bolt", 1))
    expect warnings(tab) == ["2 weighed parts would be removed: Frame, Wheel."]
    tab.set_network(each(:ok, :lost_reply(1), :repeat(5s)))
    tab.click("Save this revision")
    wait(45s)
    expect tab.count(css("dialog")) == 0 and not tab.screen().contains("has changed")
    expect saved(project.ann, project.kite) == ["Bolt 1, Other, estimated, 1 × 10"]
  })
}

test "a sheet that's empty, too long or unreadable can't be saved, and the page says why" {
  (sheet, reason) = each(
    (many_parts("Bolt", 0), "The sheet has no parts, so it can't revise the list."),
    (many_parts("Bolt", 501), "The sheet has 501 parts, and a satellite can list up to 500."),
    (
      "{march_sheet}\nNut,guessed,1,1",
      "Row 6: the stage has to be estimated, calculated or weighed.",
    ),
  )

  play(() => {
    Project { ann, kite, .. } = kite_with_telescope()
    tab = ann.open_tab("/satellites/{kite}")
    start_revising(tab, sheet)
    expect tab.is_visible(reason) and tab.is_disabled("Save this revision")
  })
}

fn is_in_view(tab: BrowserTab, target: Str) -> Bool {
  (box, frame) = (tab.bounding_box(target), tab.bounding_box(css("dialog")))
  frame.y <= box.y and box.y + box.height <= min(frame.y + frame.height, 800.0)
}

test "500 new and 500 removed parts can all be reached on a phone, with the buttons in view" {
  set_time_limit(5m)
  play(() => {
    Project { ann, kite, .. } = kite_with_telescope()
    long = "W".repeat(76)
    revise_now(ann, kite, many_parts(long, 500).replace("estimated", "weighed"))
    tab = ann.open_tab("/satellites/{kite}")
    tab.resize(390, 800)
    start_revising(tab, many_parts("Nut", 500))
    expect summary(tab)[0] == "500 new, 0 changed, 0 unchanged, 500 removed"
    expect is_in_view(tab, "Save this revision") and is_in_view(tab, "Cancel")
    expect on_every_page(tab, ".revised", () => column(tab, 1, ".revised"))
      == List.filled_by(500, i => "Nut {i + 1}")
    expect is_in_view(tab, "Save this revision")
    expect on_every_page(tab, ".removed", () => column(tab, 1, ".removed"))
      == List.filled_by(500, i => "{long} {i + 1}")
    expect not tab.overflows_horizontally(css("dialog"))

    tab.click("Add to the list")
    expect is_in_view(tab, "Add these parts") and is_in_view(tab, "Cancel")
    tab.click("Revise the list")
    tab.click("Save this revision")
    expect saved(ann, kite) == List.filled_by(500, i => "Nut {i + 1}, Other, estimated, 1 × 10")
  })
}

test "a satellite with no booking adds a sheet, and the same sheet then revises nothing" {
  sheet = "Name,Stage,Quantity,Grams each\nRivet,weighed,2500,2\nTank,estimated,1,12000"
  play(() => {
    ann = joined("ann")
    wren = ask_for_place(ann, add_launch(signed_in("admin")), "Wren", 20)
    tab = ann.open_tab("/satellites/{wren}")
    tab.click("Import")
    tab.paste(css("textarea"), sheet)
    expect tab.texts(css(".preview")) == ["2 parts, 17,000 g before allowance"]
    expect column(tab, 4, "dialog") == ["2500", "1"]
    tab.click("Add these parts")

    start_revising(tab, sheet)
    expect summary(tab) == [
      "0 new, 0 changed, 2 unchanged, 0 removed",
      "Likely total: from 19,500 g to 19,500 g",
      "No booking No mass is booked.",
    ]
    expect table_rows(tab, ".revised") == [
      "Rivet | Unchanged | Other | Weighed | 2,500 | 2 g",
      "Tank | Unchanged | Other | Estimated | 1 | 12,000 g",
    ]
    tab.click("Show only the changes")
    expect tab.has_text(css(".revised"), "No row is new or changed.")
  })
}
