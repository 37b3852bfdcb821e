import calls { Edit, Seen }
import server/scenarios { kill, start }
import ../share/stages { coloring, haircut }
import ./fixture {
  at, book_cleos_color, booking_of, monday, open_salon, set_up, tuesday, wait_until,
}
import ./main { play }
import ./people { invited }
import ./treatments

with scenarios

test "the desk is sent every column, and a stylist just their own" {
  play(() => {
    salon = open_salon()
    expect salon.rita.send(Server.days.plan(none)).columns.map(it => it.name) == ["Sam", "Tia"]
    for_sam = salon.as_sam.send(Server.days.plan(none))
    expect for_sam.columns.map(it => it.name) == ["Sam"] and for_sam.seating is none
    expect invited("una").0.send(Server.days.plan(none)).columns.is_empty()
  })
}

test "today is the date in the salon's time zone" {
  play(() => {
    salon = open_salon()
    set_up(salon.owner, 2, zone: "Pacific/Auckland")
    expect salon.rita.send(Server.days.plan(none)).date == monday
    wait_until(at(11))  // That's midnight there.
    expect salon.rita.send(Server.days.plan(none)).date == tuesday
  })
}

test "an appointment is the same after its treatment is edited and deleted, and after a restart" {
  play(() => {
    salon = open_salon()
    _ = book_cleos_color(salon)
    booked = salon.rita.send(Server.days.plan(monday)).columns
    expect booked[0].cards[0].treatment == coloring()

    _ = salon.owner.send(Server.treatments.update(salon.color.id, Edit.of(coloring(), haircut())))
    expect salon.rita.send(Server.days.plan(monday)).columns == booked
    out_of_date = booking_of("Dev", salon.color, salon.sam, at(14))
    expect salon.rita.send(out_of_date) fails e and e.message.contains("has just been edited")

    edited = salon.owner.send(Server.treatments.one(salon.color.id))
    salon.owner.send(Server.treatments.delete(Seen.of(edited)))
    expect salon.rita.send(out_of_date) fails e and e.message == "That treatment has been deleted."
    kill()
    start([])
    expect salon.rita.send(Server.days.plan(monday)).columns == booked
  })
}
