// The stylists that are chosen on the Move screen, while another desk changes the visit.
import calls { Seen }
import test_tabs { BrowserTab, css }
import server/scenarios { wait }
import ./booking
import ./fixture { as_seen, cleos_visit, open_salon }
import ./main { play }
import ./schedule { at }
import ./visits { cleos_ids }

with scenarios, test_tabs

test "the Cut keeps its stylist when another desk finishes or cancels the Color" {
  set_time_limit(120s)
  play(() => {
    salon = open_salon()
    _ = salon.rita.send(cleos_visit(salon, at(12)))
    wait(2h + 40m)
    (tab, seen) = (salon.rita.open_tab("/"), as_seen(salon, cleos_ids(salon)))
    tab.click("Cleo, Cut, 12:00–12:30, part 2 of 2")
    tab.click("Move visit")
    is_anyone = each(false, true)
    if is_anyone { tab.type("Stylist 2, for Cut", "Anyone") }

    color = seen.value[0]
    salon.owner.send(
      each(Server.booking.finish(Seen.of(color)), Server.booking.cancel_part(seen, color.id))
    )

    wait(5s)
    for _ in 0..2 {
      expect tab.value("Stylist") == if is_anyone { "" } else { salon.tia }
      offers = tab.texts(css(".offer"))
      expect offers.any(offer => offer.contains("with Tia"))
      expect offers.any(offer => offer.contains("with Sam")) == is_anyone
      tab.reload()
    }
  })
}
