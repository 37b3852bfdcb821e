import test_tabs { css }
import server/scenarios
import ../share/stages { haircut }
import ../share/stylist { Stylist, usual_week }
import ./account { signed_in }
import ./fixture { add_treatment, set_up }
import ./main { play }
import ./people { invited }
import ./stylists

with scenarios

test "the owner names the salon, and sets its chairs and its time zone" with test_tabs {
  play(() => {
    owner = signed_in("owner")
    tab = owner.open_tab("/salon")
    tab.type("Name", "Fringe")
    tab.type("Time zone", "America/New York")
    tab.type("Chairs", "0")
    tab.click("Save")
    expect tab.is_visible("Enter from 1 to 100 chairs.")
    tab.type("Chairs", "4")
    tab.click("Save")
    expect tab.texts(css(".brand")) == ["Fringe"]
    expect owner.send(Server.salon.settings())
      == Settings { name: "Fringe", chairs: 4, zone: "America/New_York" }
  })
}

test "the settings are refused from a receptionist, or with a zone that doesn't exist" {
  play(() => {
    (owner, (rita, _)) = (signed_in("owner"), invited("rita", :receptionist))
    saved = rita.send(Server.salon.settings())
    more_chairs = Edit.of(saved, Settings { ..saved, chairs: 9 })
    expect rita.send(Server.salon.update(more_chairs)) fails e and e.kind is :forbidden
    on_mars = Edit.of(saved, Settings { ..saved, zone: "Mars/Olympus" })
    expect owner.send(Server.salon.update(on_mars)) fails e and e.field == "zone"
  })
}

test "in a new salon, everyone is told what has to happen first" with test_tabs {
  play(() => {
    tab = signed_in("owner").open_tab("/")
    expect tab.count(css(".badge")) == 0
    tab.click("Set up the salon")
    tab.click("Save")
    tab.click("Day")
    expect tab.count(css(".badge")) == 1 and tab.count(css("li:first-child .badge")) == 1

    expect invited("rita", :receptionist).0
      .open_tab("/")
      .is_visible("The owner hasn't added any stylists yet.")
    expect invited("sam").0.open_tab("/").has_text(css(".empty"), "link your account")
  })
}

test "an owner who adds a stylist first is still told to set up the salon" with test_tabs {
  play(() => {
    owner = signed_in("owner")
    _ = owner.send(Server.stylists.add(Stylist { name: "Sam", week: usual_week }))
    expect owner.open_tab("/").is_visible("Set up the salon")
  })
}

test "the owner sees which steps are done until all three are, in any order" with test_tabs {
  play(() => {
    owner = signed_in("owner")
    done = [each(false, true), each(false, true), each(false, true)]
    if done[0] { set_up(owner, 2) }
    if done[1] { _ = add_treatment(owner, haircut()) }
    if done[2] {
      _ = owner.send(Server.stylists.add(Stylist { name: "Sam", week: usual_week }))
    }

    steps = owner.open_tab("/").texts(css(".card li")).map(step => step.ends_with("Done"))
    if done.has(false) { expect steps == done } else { expect steps.is_empty() }
  })
}
