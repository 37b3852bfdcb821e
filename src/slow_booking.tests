// The booking form, from Book it until the answer.
import test_tabs { BrowserTab, css }
import server/scenarios { wait }
import ./fixture { Fixture, booking_of, day_book, open_salon, tuesday }
import ./main { play }
import ./offers { first_offer }
import ./schedule { at }

with scenarios, test_tabs

// Fills in the form for a Cut with Tia on Tuesday at 9:00.
fn begin_cleos_cut(salon: Fixture, is_returning: Bool) -> BrowserTab {
  _ = salon.rita.send(booking_of("Cleo", salon.cut, salon.sam, at(10)))
  tab = salon.rita.open_tab("/")
  tab.click("Book")
  tab.click("Book Cut")
  tab.type("Stylist", "Tia")
  tab.click("Next day")
  tab.click(css(first_offer))
  tab.type("Client", "Cleo")
  if is_returning { tab.click(css("[role=option]")) } else { tab.focus("Note for the stylist") }
  tab
}

const cleos_cut: List<Text> = ["Tia 9:00–9:30 Cleo Cut"]

test "Escape doesn't close the form while a returning client's booking is on its way" {
  play(() => {
    salon = open_salon()
    tab = begin_cleos_cut(salon, is_returning: true)
    tab.set_network(:late_request(8s), only: "clients/overlapping")
    tab.click("Book it")
    tab.press("escape")
    expect tab.count(css("dialog")) == 1 and day_book(salon, date: tuesday).is_empty()
    wait(10s)
    expect day_book(salon, date: tuesday) == cleos_cut
  })
}
