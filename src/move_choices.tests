// The stylists that are chosen on the Move screen, while another desk changes the visit.
import calls { Seen }
import test_tabs { BrowserTab, css }
import server/scenarios { wait }
import ./appointments
import ./booking
import ./fixture {
  Fixture, as_seen, at, cleos_appointment_ids, cleos_visit, open_salon, tuesday, visit_of,
  wait_until,
}
import ./main { play }
import ./page_steps { first_offer }
import ./placements { Slot }

with scenarios, test_tabs

test "the Cut keeps its stylist when another desk finishes or cancels the Color" {
  set_time_limit(120s)
  play(() => {
    salon = open_salon()
    _ = salon.rita.send(cleos_visit(salon, at(12)))
    wait_until(at(11, 40))
    (tab, seen) = (salon.rita.open_tab("/"), as_seen(salon, cleos_appointment_ids(salon)))
    tab.click("Cleo, Cut, 12:00–12:30, part 2 of 2")
    tab.click("Move visit")
    is_anyone = each(false, true)
    if is_anyone { tab.type("Stylist 2, for Cut", "Anyone") }

    color = seen.value[0]
    salon.owner.send(
      each(Server.booking.finish(Seen.of(color)), Server.booking.cancel_part(seen, color.id))
    )

    wait(5s)
    for _ in 0..2 {
      expect tab.value("Stylist") == if is_anyone { "" } else { salon.tia }
      offers = tab.texts(css(".offer"))
      expect offers.any(offer => offer.contains("with Tia"))
      expect offers.any(offer => offer.contains("with Sam")) == is_anyone
      tab.reload()
    }
  })
}

test "an address gives each part its stylist in order, and with none they have anyone" {
  set_time_limit(120s)
  play(() => {
    salon = open_salon()
    id = salon.rita.send(cleos_visit(salon, at(12)))
    fields = ["Stylist 1, for Color", "Stylist 2, for Cut"]
    tab = salon.rita.open_tab(
      "/move/{id}?stylist={salon.tia}&stylist={salon.sam}&date=2027-03-02&part=afternoon"
    )

    for _ in 0..2 {
      expect fields.map(field => tab.value(field)) == [salon.tia, salon.sam]
      expect tab.value("Starting") == "afternoon"
      expect tab.texts(css(first_offer))
        == ["12:00 Color with Tia 14:00 Cut with Sam Ends at 14:30 Adds 45 min idle"]
      tab.reload()
    }

    tab.visit("/move/{id}")
    expect fields.map(field => tab.value(field)) == ["", ""]
    tab.type(fields[1], "Tia")
    part_ids = cleos_appointment_ids(salon).map(part_id => "part_id={part_id}").join("&")
    expect tab.address() == "/move/{id}?{part_ids}&stylist=any&stylist={salon.tia}"
  })
}

// What another desk does, once the first part is under way or has ended.
type Change = cancel_first | cancel_middle | cancel_last | finish_first | move_after_first

// Expects the fields and all the offers to have each part's own choice. "" stands for "Anyone".
fn expect_choices(tab: BrowserTab, salon: Fixture, id: Str, chosen: Map<Text, Text>) {
  parts = salon.rita.send(Server.appointments.one(id)).parts
  expect tab.count(css(".part-fields select")) == parts.size
  for i, part in parts {
    choice = chosen[part.placement.id]
    expect tab.value(css(".part-fields label:nth-of-type({i + 1}) select")) == choice
    if choice.is_empty() { continue }
    offered = tab.texts(css(".offer > span:nth-of-type({i + 1})"))
    name = if choice == salon.sam { "Sam" } else { "Tia" }
    expect offered.size > 0 and offered.all(text => text.ends_with("with {name}"))
  }
}

test "each part keeps its own choice, whichever part was opened and whatever happens to the others" {
  set_time_limit(5m)
  play(() => {
    salon = open_salon()
    (sam, tia) = (salon.sam, salon.tia)
    parts = [
      (salon.color, sam, Int(at(10))),
      (salon.cut, tia, at(12)),
      (salon.cut, sam, at(12, 30)),
    ]
    _ = salon.rita.send(visit_of("Cleo", parts))
    (ids, change) = (cleos_appointment_ids(salon), Change.all[each(0..Change.all.size)])
    wait_until(if change is :move_after_first { at(12) } else { at(11, 40) })

    opened = each(1, 2)
    if (change, opened) is (:cancel_middle, 1) | (:cancel_last, 2) { return }
    choices: List<Text> = each([sam, tia, sam], [sam, "", tia])
    tab = salon.rita.open_tab("/")
    if choices[1].is_empty() {
      // An address that's typed, or is from an older release, doesn't say whose each choice is.
      tab.visit("/move/{ids[opened]}?stylist={sam}&stylist=any&stylist={tia}")
    } else {
      tab.click(css("[aria-label$='part {opened + 1} of 3']"))
      tab.click("Move visit")
    }

    seen = as_seen(salon, ids)
    salon.owner.send(match change {
      :cancel_first => Server.booking.cancel_part(seen, ids[0])
      :cancel_middle => Server.booking.cancel_part(seen, ids[1])
      :cancel_last => Server.booking.cancel_part(seen, ids[2])
      :finish_first => Server.booking.finish(Seen.of(seen.value[0]))
      :move_after_first => Server.booking.move(seen, [at(9), at(9, 30)].map(start => Slot {
        date: tuesday,
        stylist_id: sam,
        start,
      }))
    })

    wait(5s)
    chosen = Map.of([0, 1, 2], i => (copy ids[i], copy choices[i]))
    expect_choices(tab, salon, ids[opened], chosen)
    tab.reload()
    expect_choices(tab, salon, ids[opened], chosen)
  })
}
