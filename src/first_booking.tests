// The example in README.md, step by step.
import test_tabs { css, open_tab }
import server/scenarios
import ./account { sign_in_by_form }
import ./main { play }
import ./page_steps { first_offer, type_stage }

with scenarios, test_tabs

test "a new owner sets up an empty salon, and books a Cut while a Color develops" {
  set_time_limit(120s)
  play(() => {
    tab = open_tab("/")
    sign_in_by_form(tab, "owner", "a-password")
    tab.click("Salon")
    tab.type("Chairs", "2")
    tab.click("Save")

    tab.click("Treatments")
    tab.click("New treatment")
    tab.type("Name", "Color")
    type_stage(tab, 1, "Apply", "Working", "30")
    tab.click("Add a stage")
    type_stage(tab, 2, "Develop", "Waiting", "45")
    tab.click("Add a stage")
    type_stage(tab, 3, "Finish", "Working", "45")
    tab.click("Save")

    tab.click("New treatment")
    tab.type("Name", "Cut")
    type_stage(tab, 1, "Cut", "Working", "30")
    tab.click("Save")

    tab.click("Stylists")
    tab.click("New stylist")
    tab.type("Name", "Sam")
    tab.click("Save")

    tab.click("Book")
    tab.click("Book Color")
    tab.type("Date", "2027-03-08")
    expect tab.texts(css(first_offer)) == ["9:00 with Sam Adds 45 min idle"]
    tab.click(css(first_offer))
    tab.type("Client", "Cleo")
    tab.click("Book it")

    tab.click("New booking")
    tab.click("Book Cut")
    expect tab.texts(css(first_offer)) == ["9:30 with Sam while a client waits Fills 30 min idle"]
    tab.click(css(first_offer))
    tab.type("Client", "Dev")
    tab.click("Book it")
    expect tab.texts(css("h1")) == ["Monday, March 8"]
    expect tab.is_visible("Cleo, Color, 9:00–11:00") and tab.is_visible("Dev, Cut, 9:30–10:00")
  })
}
