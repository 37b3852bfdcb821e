// These tests break each rule in `State.rules` on purpose. The mutations never do, so nothing else
// would notice if a rule were weakened or removed.
import ../share/stages { coloring, haircut }

import ../share/stylist { usual_week }

fn sample_state() -> State {
  var sample = State {}
  sample.treatments.insert("color", coloring())
  sample
}

// Returns the rule that Ann would break by making this edit to the sample, if she had this role.
fn broken_rule(role: Role, make_edit: fn(edit State)) -> Text? {
  before = sample_state()
  var after = copy before, tx = saved_state.fake_tx("ann", Moment.epoch(), role.rank())
  make_edit(edit after)
  saved_state.run_rules(before, after, edit tx)
  tx.broken_rule.map(rule => "{rule.text()}")
}

test "only the owner can set someone else's name" {
  expect broken_rule(:stylist, db => db.names.put("ann", "Ann")) is none
  expect broken_rule(:receptionist, db => db.names.put("bo", "Bo")) is not none
  expect broken_rule(:owner, db => db.names.put("bo", "Bo")) is none
}

test "only the owner sets up the salon" {
  role = each(Role.stylist, Role.receptionist, Role.owner)
  expected: Text? = if role is :owner { none } else { "only the owner sets up the salon" }
  expect broken_rule(role, db => { db.salon.chairs = 9 }) == expected
  expect broken_rule(role, db => db.treatments.put("cut", haircut())) == expected
  expect broken_rule(role, db => db.treatments.remove("color")) == expected
  sam = Stylist { name: "Sam", week: usual_week }
  expect broken_rule(role, db => db.stylists.put("sam", sam)) == expected
}
