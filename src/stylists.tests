import test_tabs { css }
import server/scenarios
import ../share/stylist { usual_week }
import ./account { signed_in }
import ./main { play }
import ./people { invited }

with scenarios

test "the owner adds a stylist, and changes their hours" with test_tabs {
  play(() => {
    tab = signed_in("owner").open_tab("/stylists")
    tab.click("New stylist")
    tab.type("Name", "Sam")
    tab.click(css("label", text: "Monday"))
    tab.click(css("label", text: "Saturday"))
    tab.click("Save")

    tab.click("Edit Sam")
    tab.type("Tuesday to", "08:00")
    tab.click("Save")
    expect tab.is_visible("The end has to be after the start.")
    tab.type("Tuesday to", "12:30")
    tab.click("Save")

    usual = "9:00–17:00"
    expect tab.texts(css("tbody td"))
      == ["Sam", "Off", "9:00–12:30", usual, usual, usual, usual, "Off"]
  })
}

test "an account is linked to one stylist at most, until its invitation is withdrawn" {
  play(() => {
    owner = signed_in("owner")
    owner.send(Server.people.invite("Sam", "sam@example.com", :stylist))
    account_id = copy owner.send(Server.people.list())[1].id
    sam = Stylist { name: "Sam", week: usual_week, account_id }
    _ = owner.send(Server.stylists.add(sam))
    expect owner.send(Server.stylists.add(sam)) fails e
      and e.message == "That account is already linked to Sam."

    owner.send(Server.people.withdraw(account_id))
    expect owner.send(Server.stylists.list())[0].stylist.account_id is none
    expect owner.send(Server.stylists.add(sam)) fails e
      and e.message == "That account has been removed."
  })
}

test "a receptionist can read the hours, but not change them" with test_tabs {
  play(() => {
    sam = Stylist { name: "Sam", week: usual_week }
    id = signed_in("owner").send(Server.stylists.add(sam))
    (rita, _) = invited("rita", :receptionist)
    tab = rita.open_tab("/stylists")
    expect tab.is_visible("Sam")
      and not tab.is_visible("Edit Sam")
      and not tab.is_visible("New stylist")
    expect rita.send(Server.stylists.add(sam)) fails e and e.kind is :forbidden
    expect rita.send(Server.stylists.update(id, Edit.of(sam, sam))) fails e and e.kind is :forbidden
  })
}

test "the table has room to say that a stylist isn't taking bookings" with test_tabs {
  play(() => {
    owner = signed_in("owner")
    _ = owner.send(Server.stylists.add(Stylist {
      name: "Tia",
      week: usual_week,
      takes_bookings: false,
    }))

    tab = owner.open_tab("/stylists")
    for width in [1440, 1280, 1100, 900, 700, 390] {
      tab.resize(width, 800)
      expect tab.texts(css("td div.muted")) == ["Not taking bookings"]
      expect not tab.overflows_horizontally(css("td div.muted"))
    }
  })
}
