// A broker knows an account by its address, since anyone can take any name.
import test_tabs { BrowserTab, css, role }
import server/scenarios { TestClient, becomes_true }
import ../account { UserName, joined, joined_as, signed_in }
import ../launches { add_launch }
import ../main { play }
import ../people { id_of }
import ../samples { Project, kite_with_battery, kite_with_no_parts }
import ../satellites { ask_for_place }
import ../teams

with scenarios, test_tabs

const field = "Customer to add"
const long_address = "bo@example.com.a-very-long-name-that-runs-off-the-edge-of-a-phone.example"

fn look_for_bo(broker: TestClient, id: Str, width: Int) -> BrowserTab {
  desk = broker.open_tab("/satellites/{id}?tab=team")
  desk.resize(width, 800)
  desk.type(field, "bo@example.com")
  desk
}

fn team(viewer: TestClient, id: Str) -> List<Text> {
  viewer.send(Server.teams.of_satellite(id)).map(it => it.email)
}

test "a stranger who puts a colleague's address in her name is shown under her own" {
  set_time_limit(5m)
  name = each(
    "Bo (bo@example.com){"\u{2003}".repeat(80)}",
    "Bo (bo@example.com){"\u{2800}".repeat(80)}",
    "\u{202e}Bo (bo@example.com){"\u{2003}".repeat(80)}",
  )
  play(() => {
    (Project { broker, kite, .. }, _) = (kite_with_battery(), joined_as(name, "eve@example.com"))
    for width in [1280, 390] {
      desk = look_for_bo(broker, kite, width)
      expect desk.texts(role(:option)).map(it => it.starts_with("eve@example.com")) == [true]
      desk.click(role(:option))
      expect desk.value(field).starts_with("eve@example.com")
      expect not desk.overflows_horizontally(css(".add-teammate input"))

      desk.click("Add to the team")
      expect desk.has_text(css("dialog"), "Kite")
        and desk.has_text(css("dialog"), "eve@example.com")
      expect not desk.has_text(css("dialog"), "bo@example.com")
      desk.click("Cancel")
      expect team(broker, kite) == ["ann@example.com"]
      desk.close()
    }
  })
}

test "a phone shows all of an address that only begins like a colleague's, before it's added" {
  set_time_limit(5m)
  play(() => {
    (Project { broker, kite, .. }, _) = (kite_with_battery(), joined_as("Bo", long_address))
    colleague = joined_as("Bo", "bo@example.com").open_tab("/")
    desk = look_for_bo(broker, kite, 390)
    desk.click(css("[role=option]", showing: long_address))
    desk.click("Add to the team")
    expect desk.has_text(css("dialog"), long_address)
    expect not desk.overflows_horizontally(css("html, dialog, dialog *"))
    desk.click("Cancel")

    desk.type(field, "bo@example.com")
    desk.click(css("[role=option]", text: "bo@example.com Bo"))
    desk.click("Add to the team")
    desk.click("Add")
    expect team(broker, kite) == ["ann@example.com", "bo@example.com"]
    expect becomes_true(5s, () => colleague.is_visible("Kite"))
  })
}

// What a name could be made of, to hide an address, reorder it or pass for it.
table Trick | typed: Str         | times: Size {
  plain     | "Bo"               | 1
  address   | "(bo@example.com)" | 1
  wide      | "W"                | 43
  em_spaces | "\u{2003}"         | 43
  blanks    | "\u{2800}"         | 43
  new_lines | "\n\u{2028}"       | 5
  override  | "\u{202e}"         | 1
  isolates  | "\u{2069}\u{2067}" | 1
  hebrew    | "\u{5d0}1"         | 3
  accents   | "\u{30d}"          | 43
}

// It has 254 characters, and no hyphen to break a line at.
fn longest_address() -> Text { "{"w".repeat(64)}@{"{"w".repeat(60)}.".repeat(3)}museum" }

// Whether the page shows an address in one piece, with none of it cut off or beyond the window.
fn is_whole(tab: BrowserTab, within: Str, email: Str, width: Int) -> Bool {
  address = css("{within} *", text: email)
  tab.is_visible(address)
    and not tab.overflows_horizontally(address)
    and tab.bounding_boxes(address).all(box => 0.0 <= box.x and box.x + box.width <= F64(width))
}

test "whatever an account's name, a broker who gives it access goes by its whole address" {
  set_time_limit(5m)
  (trick, is_long, width) = (each(Trick.all), each(false, true), each(390, 1280))
  padding = trick.typed.repeat(trick.times)
  name = UserName.of("{padding}bo@example.com{padding}") else panic("each trick is short enough")
  email = if is_long { longest_address() } else { "eve@example.com" }
  play(() => {
    (broker, _) = (signed_in("admin"), joined_as(name, email))
    satellite = if is_long { "W".repeat(55) } else { "Kite" }
    kite = ask_for_place(joined("ann"), add_launch(broker), satellite, 10)
    desk = look_for_bo(broker, kite, width)
    expect desk.texts(role(:option)).map(it => it.starts_with(email)) == [true]
    expect is_whole(desk, "[role=option]", email, width)

    // The name gets one line under the address, so no part of it looks like another option.
    option = desk.bounding_box(role(:option))
    address = desk.bounding_box(css("[role=option] *", text: email))
    expect address.x - option.x < 16.0 and address.y - option.y < 16.0
    expect option.height - address.height < 40.0

    desk.click(role(:option))
    expect desk.value(field) == email
    desk.click("Add to the team")
    expect desk.texts(css("dialog :is(h2, p)")) == [
      "Add {email} to the team?",
      "They'll be able to see and change the parts of {satellite}, and give back its mass.",
    ]
    expect not desk.overflows_horizontally(css("html, dialog, dialog *"))
    desk.click("Add")
    expect team(broker, kite) == ["ann@example.com", email]

    // On the People screen, an admin can make an account a broker.
    for screen in ["/satellites/{kite}?tab=team", "/people"] {
      desk.visit(screen)
      expect is_whole(desk, ".list", email, width)
      row = desk.bounding_box(css(".list li", showing: email))
      expect desk.bounding_box(css(".list *", text: email)).y - row.y < 60.0
    }
  })
}

test "only a customer who could join is offered, and an address has to be picked or typed in full" {
  play(() => {
    Project { broker, kite, .. } = kite_with_no_parts()
    _ = (joined("bo"), joined("cy"))
    broker.send(Server.people.set_disabled(id_of(broker, "cy"), true))
    desk = broker.open_tab("/satellites/{kite}?tab=team")
    desk.type(field, "example")
    expect desk.texts(role(:option)) == ["bo@example.com bo"]

    desk.type(field, "bo")
    desk.click("Add to the team")
    expect desk.is_visible("Choose one of the options.") and desk.count(css("dialog")) == 0

    desk.type(field, "bo@example.com")
    desk.click("Add to the team")
    expect desk.is_visible("Add bo@example.com to the team?")
    desk.click("Add")
    expect team(broker, kite) == ["ann@example.com", "bo@example.com"] and desk.value(field) == ""
  })
}

test "a broker finds a customer and adds them to the team, and later takes them off" {
  play(() => {
    Project { broker, kite, .. } = kite_with_battery()
    (colleague, desk) = (joined("bo").open_tab("/"), broker.open_tab("/satellites/{kite}?tab=team"))
    desk.type("Customer to add", "bo")
    desk.click(css("[role=option]", text: "bo@example.com bo"))
    desk.click("Add to the team")
    desk.click("Add")
    expect desk.texts(css(".team small")) == ["ann@example.com", "bo@example.com"]
    expect becomes_true(5s, () => colleague.is_visible("Kite"))

    colleague.visit("/satellites/{kite}")
    desk.click("Remove bo@example.com")
    desk.click(css("dialog button", text: "Remove"))
    expect becomes_true(5s, () => colleague.is_visible("That satellite can't be found."))
  })
}
