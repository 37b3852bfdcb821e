// The treatments that the other tests use.

// Each stage is given as its name, its kind and its minutes.
pub fn treatment(name: Str, color: Color, stages: [(Str, StageKind, Int)]) -> Treatment {
  var made = List<Stage>()
  for id, (stage_name, kind, minutes) in stages {
    made.push(Stage { id, name: stage_name, kind, minutes })
  }

  Treatment { name, color, stages: made }
}

pub fn coloring() -> Treatment {
  treatment("Color", :rose, [
    ("Apply", :working, 30), ("Develop", :waiting, 45), ("Finish", :working, 45),
  ])
}

pub fn haircut() -> Treatment { treatment("Cut", :teal, [("Cut", :working, 30)]) }

expect total_minutes(coloring().stages) == 120 and working_minutes(coloring().stages) == 75

test "a treatment needs a working stage, and has at most 12" {
  expect Stages.of([]) is none
  expect Stages.of([coloring().stages[1]]) is none
  expect Stages.of(List.filled(12, haircut().stages[0])) is not none
  expect Stages.of(List.filled(13, haircut().stages[0])) is none
}
