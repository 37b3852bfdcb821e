// The steps on the page that several features' scenes share.
import test_tabs { BrowserTab, css }
import time { Date }
import server/scenarios { TestClient }

// ## Booking and moving

pub const first_offer = ".offers li:first-child button"

// Picks the offer whose first part starts then.
pub fn pick_start(tab: BrowserTab, start: Str) {
  offer = css(".offer > b:first-of-type", text: start)
  while tab.count(offer) == 0 { tab.click("Show more times") }
  tab.click(offer)
}

// Opens the form for a Cut, today and at the best time unless others are given, and types the
// client's name. It comes from the Day screen, so that there's somewhere to go Back to.
pub fn begin_booking(
  desk: TestClient,
  client: Str,
  stylist: Str = "Sam",
  date: Date? = none,
  start: Str? = none,
) -> BrowserTab {
  tab = desk.open_tab("/")
  tab.click("Book")
  tab.click("Book Cut")
  tab.type("Stylist", stylist)
  if date is some(day) { tab.type("Date", "{day}") }
  if start is some(time) { pick_start(tab, time) } else { tab.click(css(first_offer)) }
  tab.type("Client", client)
  tab
}

// Picks the client who is suggested for the name that was typed, or else leaves them as a new one.
pub fn choose_client(tab: BrowserTab, is_returning: Bool) {
  if is_returning { tab.click(css("[role=option]")) } else { tab.focus("Note for the stylist") }
}

// ## The treatment editor

pub fn type_stage(tab: BrowserTab, number: Int, name: Str, kind: Str, minutes: Str) {
  tab.type("Name of stage {number}", name)
  tab.type("Kind of stage {number}", kind)
  tab.type("Minutes of stage {number}", minutes)
}

// ## Dialogs

// Returns all that the open question says, with its buttons.
pub fn question(tab: BrowserTab) -> Text { tab.texts(css("dialog.confirm")).join("") }

pub fn choose_to_cancel(tab: BrowserTab, is_whole: Bool) {
  tab.click(
    css(
      ".cancel-choices b",
      text: if is_whole { "All that haven't ended" } else { "Just this part" },
    )
  )
}

pub type Slip = escape | click_outside

pub fn dismiss(tab: BrowserTab, slip: Slip) {
  match slip {
    :escape => tab.press("escape")
    :click_outside => {
      tab.point_at(css("dialog"), -20.0, 20.0)
      tab.pointer_down()
      tab.pointer_up()
    }
  }
}
