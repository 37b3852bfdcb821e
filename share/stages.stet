// A treatment, and the stages that it's made of. A form shows the message after each `where`.
import json { Json }

import ./spans { Minute, Span }

pub const max_stages = 12

pub type Label = Text
  where not it.is_blank() and it.char_count() <= 60, "Enter a name of up to 60 characters."

pub type StageMinutes = Int where 1 <= it <= 480, "Enter from 1 to 480 minutes."

// The client is in a chair for both kinds, but the stylist is only needed while working.
pub table StageKind | label: Str {
  working           | "Working"
  waiting           | "Waiting"
}

// The id only tells a stage from the others in its treatment, while they're being edited.
pub data Stage { key id: Int, name: Label, kind: StageKind = :working, minutes: StageMinutes }

pub type Stages = List<Stage>
  where it.size <= max_stages and it.any(stage => stage.kind is :working),
    "A treatment needs at least one working stage, and can have up to 12 stages."

pub type Color = rose | copper | honey | sage | teal | sky | violet | slate

pub data Treatment { name: Label, color: Color = :rose, stages: Stages }

// The owner sets every field, and the front desk sees them all.
pub Treatment is Json

pub fn total_minutes(stages: [Stage]) -> Int { stages.sum(stage => stage.minutes) }

pub fn working_minutes(stages: [Stage]) -> Int {
  total_minutes(stages.filter(stage => stage.kind is :working))
}

// Returns when the stage at this position takes place, if the first one begins at `start`.
pub fn stage_span(start: Minute, stages: [Stage], position: Size) -> Span {
  require position < stages.size

  from = start + total_minutes(stages[..position])
  Span { from, to: from + stages[position].minutes }
}

// Returns the stages as far as they get in that many minutes. One that's under way is cut short.
pub fn first_minutes(stages: [Stage], minutes: Int) -> List<Stage> {
  var kept = List<Stage>(), left = minutes
  for stage in stages {
    if left <= 0 { break }
    kept.push(Stage { ..stage, minutes: min(stage.minutes, left) })
    left -= stage.minutes
  }

  kept
}

// Returns when the stylist is needed.
pub fn working_spans(start: Minute, stages: [Stage]) -> List<Span> {
  claim every minute: Int {
    result.any(span => span.has(minute)) == is_working(start, stages, minute)
  }

  var work = List<Span>()
  for i, stage in stages {
    if stage.kind is :working { work.push(stage_span(start, stages, i)) }
  }

  work
}

pub spec fn is_working(start: Int, stages: [Stage], minute: Int) -> Bool {
  any i in 0..stages.size {
    stages[i].kind is :working and is_in_stage(start, stages, i, minute)
  }
}

spec fn is_in_stage(start: Int, stages: [Stage], position: Int, minute: Int) -> Bool {
  require 0 <= position < stages.size

  0 <= minute - start - stages[..position].sum(stage => stage.minutes) < stages[position].minutes
}
