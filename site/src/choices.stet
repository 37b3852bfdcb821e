// A screen's address has a list of ids, with one for each part of a visit. Any that are left off
// the end haven't been chosen.

// A blank would be dropped from the address, and the later choices would move up.
pub const no_choice = "any"

pub fn choice_at(choices: [Text], position: Int) -> Text? {
  id = try choices.get(position)
  if id == no_choice { none } else { id }
}

pub fn choose(edit choices: List<Text>, position: Int, id: Text?) {
  while choices.size <= position { choices.push(no_choice) }
  choices[position] = id else no_choice
}
