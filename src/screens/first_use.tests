// The example in README.md, step by step. If a label or a figure changes here, change it there too.
import test_tabs { css, open_tab }
import server/scenarios { becomes_true }
import ../account { join_by_form, sign_in_by_form }
import ../main { play }
import ../samples { first_sheet }

with scenarios, test_tabs

test "an empty server gets a launch, a booking and a sheet, and says what to weigh next" {
  play(() => {
    desk = open_tab("/", browser: "broker")
    sign_in_by_form(desk, "admin", "a-password")
    desk.click("Add a launch")
    desk.type("Name", "Dawn")
    desk.type("Rocket", "Heron 2")
    desk.type("Launch date", "2027-09-01")
    desk.type("Capacity (kg)", "100")
    desk.click("Add")

    lab = open_tab("/", browser: "customer")
    join_by_form(lab, "ann")
    lab.click("Ask for a place on Dawn")
    lab.type("Satellite's name", "Kite")
    lab.type("Organization", "Kite Lab")
    lab.type("Mass to book (kg)", "10")
    lab.click("Send request")

    expect becomes_true(5s, () => desk.is_visible("Grant Kite"))
    desk.click("Grant Kite")
    desk.click("Grant")
    expect desk.texts(css(".load dd"))[1..3] == ["10.000 kg", "90.000 kg"]

    lab.click("Import")
    lab.paste(css("textarea"), first_sheet)
    expect lab.texts(css(".preview")) == ["4 parts, 8,464 g before allowance"]
    lab.click("Add these parts")
    expect lab.texts(css(".budget h2")) == ["Likely to fit, with 0.357 kg to spare"]
    expect lab.texts(css(".budget dd")) == ["8.464 kg", "1.179 kg", "9.643 kg", "10.000 kg"]
    expect lab.texts(css(".best p")) == ["Telescope would free 900 g of allowance."]
  })
}
