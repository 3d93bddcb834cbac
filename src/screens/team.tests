// A broker knows an account by its address, since anyone can take any name.
import test_tabs { BrowserTab, css, role }
import server/scenarios { TestClient, becomes_true }
import ../account { joined_as }
import ../main { play }
import ../parts { kite_with_battery }
import ../teams

with scenarios, test_tabs

const field = "Customer to add"
const long_address = "bo@example.com.a-very-long-name-that-runs-off-the-edge-of-a-phone.example"

fn look_for_bo(broker: TestClient, id: Str, width: Int) -> BrowserTab {
  desk = broker.open_tab("/satellites/{id}?tab=team")
  desk.resize(width, 800)
  desk.type(field, "bo@example.com")
  desk
}

fn team(viewer: TestClient, id: Str) -> List<Text> {
  viewer.send(Server.teams.of_satellite(id)).map(it => it.email)
}

test "a stranger who puts a colleague's address in her name is shown under her own" {
  set_time_limit(5m)
  name = each(
    "Bo (bo@example.com){"\u{2003}".repeat(80)}",
    "Bo (bo@example.com){"\u{2800}".repeat(80)}",
    "\u{202e}Bo (bo@example.com){"\u{2003}".repeat(80)}",
  )
  play(() => {
    ((broker, _, kite), _) = (kite_with_battery(), joined_as(name, "eve@example.com"))
    for width in [1280, 390] {
      desk = look_for_bo(broker, kite, width)
      expect desk.texts(role(:option)).map(it => it.starts_with("eve@example.com")) == [true]
      desk.click(role(:option))
      expect desk.value(field).starts_with("eve@example.com")
      expect not desk.overflows_horizontally(css(".add-teammate input"))

      desk.click("Add to the team")
      expect desk.has_text(css("dialog"), "Kite")
        and desk.has_text(css("dialog"), "eve@example.com")
      expect not desk.has_text(css("dialog"), "bo@example.com")
      desk.click("Cancel")
      expect team(broker, kite) == ["ann@example.com"]
      desk.close()
    }
  })
}

test "a phone shows all of an address that only begins like a colleague's, before it's added" {
  set_time_limit(5m)
  play(() => {
    ((broker, _, kite), _) = (kite_with_battery(), joined_as("Bo", long_address))
    colleague = joined_as("Bo", "bo@example.com").open_tab("/")
    desk = look_for_bo(broker, kite, 390)
    desk.click(css("[role=option]", showing: long_address))
    desk.click("Add to the team")
    expect desk.has_text(css("dialog"), long_address)
    expect not desk.overflows_horizontally(css("html, dialog, dialog *"))
    desk.click("Cancel")

    desk.type(field, "bo@example.com")
    desk.click(css("[role=option]", text: "bo@example.com Bo"))
    desk.click("Add to the team")
    desk.click("Add")
    expect team(broker, kite) == ["ann@example.com", "bo@example.com"]
    expect becomes_true(5s, () => colleague.is_visible("Kite"))
  })
}
