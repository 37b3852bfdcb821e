import test_tabs { css }
import server/rules
import server/saved_state
import server/scenarios
import server/store
import ../share/stages { Stage, coloring, haircut, treatment }
import ./account { signed_in }
import ./main { play, play_on }
import ./page_steps { type_stage }
import ./people { invited }
import ./state { store_options }

with scenarios

test "the owner defines a treatment stage by stage" with test_tabs {
  play(() => {
    tab = signed_in("owner").open_tab("/treatments")
    expect tab.is_visible("There are no treatments yet.")
    tab.click("New treatment")
    tab.type("Name", "Toner")
    type_stage(tab, 1, "Apply", "Working", "20")
    tab.click("Add a stage")
    type_stage(tab, 2, "Develop", "Waiting", "60")
    expect tab.texts(css("output")) == ["1 h 20 min in the chair · 20 min of work"]
    tab.click("Save")

    expect tab.texts(css(".treatment small")) == ["1 h 20 min in the chair · 20 min of work"]
    expect tab.texts(css(".stage-bar li")) == ["Apply 20 min (working)", "Develop 60 min (waiting)"]
    expect tab.attribute(css(".stage-waiting"), "style") == "width: 75%;"
  })
}

test "a stage of no minutes, or a treatment with no work, is explained" with test_tabs {
  play(() => {
    tab = signed_in("owner").open_tab("/treatments/new")
    tab.type("Name", "Nap")
    type_stage(tab, 1, "Sleep", "Waiting", "0")
    tab.click("Save")
    expect tab.is_visible("Enter from 1 to 480 minutes.")
    tab.type("Minutes of stage 1", "20")
    tab.click("Save")
    expect tab.has_text(css("form"), "needs at least one working stage")
  })
}

test "the owner reorders and removes stages, and deletes the treatment" with test_tabs {
  play(() => {
    owner = signed_in("owner")
    tab = owner.open_tab("/treatments/{owner.send(Server.treatments.add(coloring()))}")
    tab.click("Remove stage 2")
    for key in ["space", "arrowup", "space"] { tab.press_in("Move stage 2", key) }
    tab.click("Save")
    expect tab.texts(css(".stage-bar b")) == ["Finish", "Apply"]

    tab.click("Edit Color")
    tab.click("Delete treatment")
    tab.click("Delete")
    expect tab.is_visible("There are no treatments yet.")
  })
}

test "a receptionist can read the treatments, but not change them" with test_tabs {
  play(() => {
    id = signed_in("owner").send(Server.treatments.add(coloring()))
    (rita, _) = invited("rita", :receptionist)
    tab = rita.open_tab("/treatments")
    expect tab.is_visible("Color")
    expect not tab.is_visible("Edit Color") and not tab.is_visible("New treatment")

    expect rita.send(Server.treatments.add(haircut())) fails e and e.kind is :forbidden
    change = Edit.of(coloring(), haircut())
    expect rita.send(Server.treatments.update(id, change)) fails e and e.kind is :forbidden
    seen = Seen.of(Listed { id, treatment: coloring() })
    expect rita.send(Server.treatments.delete(seen)) fails e and e.kind is :forbidden
  })
}

// The Color, with these ids for its stages.
fn color_with_ids(ids: [Int]) -> Treatment {
  Treatment {
    ..coloring(),
    stages: List.filled_by(3, i => Stage { ..coloring().stages[i], id: ids[i] }),
  }
}

test "a treatment is refused if two of its stages have one id, whether it's added or edited" {
  play(() => {
    owner = signed_in("owner")
    id = owner.send(Server.treatments.add(coloring()))
    expect owner.send(Server.treatments.add(color_with_ids([0, 0, 0]))) fails e
      and e.message == "Each stage needs an id of its own."
    change = Edit.of(coloring(), color_with_ids([0, 1, 0]))
    expect owner.send(Server.treatments.update(id, change)) fails e
      and e.message == "Each stage needs an id of its own."
    expect owner.send(Server.treatments.list()) == [Listed { id, treatment: coloring() }]
  })
}

test "stages may share a name, and the editor shows each of them" with test_tabs {
  play(() => {
    owner = signed_in("owner")
    foils = treatment("Foils", :honey, [
      ("Foil", :working, 10), ("Foil", :waiting, 20), ("Foil", :working, 30),
    ])
    tab = owner.open_tab("/treatments/{owner.send(Server.treatments.add(foils))}")
    expect [1, 2, 3].map(number => tab.value("Minutes of stage {number}")) == ["10", "20", "30"]
  })
}

// The menu, as a release saved it before there was a rule about its stages.
type OlderState { treatments: store.Table<Text, Treatment> = store.Table() }

OlderState is store.Tables

OlderState is saved_state.Stored {
  keeps_members = true
  keeps_jobs = true

  fn rules(_before: OlderState, _after: OlderState, edit _tx: saved_state.Tx) {}
}

fn save_older_menu() {
  older = saved_state.Database<OlderState>.new()
  with saved_state.Store = older.open(store_options) {
    older.change(rules.no_caller(), (db, _) => db.treatments.put("old", color_with_ids([0, 0, 0])))
    older.close()
  }
}

fn main_on_older_menu() -> u8 {
  save_older_menu() catch _ { return 1 }
  main.main()
}

test "a treatment that was saved with repeated ids still opens, and the editor mends it"
    with test_tabs {
  play_on(main_on_older_menu, () => {
    owner = signed_in("owner")
    _ = owner.send(Server.treatments.add(haircut()))
    tab = owner.open_tab("/treatments")
    tab.click("Edit Color")
    expect [1, 2, 3].map(number => tab.value("Name of stage {number}"))
      == ["Apply", "Develop", "Finish"]
    tab.type("Minutes of stage 2", "50")
    tab.click("Save")

    var expected = coloring()
    expected.stages[1].minutes = 50
    expect owner.send(Server.treatments.one("old")).treatment == expected
  })
}
