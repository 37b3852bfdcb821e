// A treatment, and the stages that it's made of. A form shows the message after each `where`.
import json { Json }

pub const max_stages = 12

pub type Label = Text
  where not it.is_blank() and it.char_count() <= 60, "Enter a name of up to 60 characters."

pub type StageMinutes = Int where 1 <= it <= 480, "Enter from 1 to 480 minutes."

// The client is in a chair for both kinds, but the stylist is only needed while working.
pub table StageKind | label: Str {
  working           | "Working"
  waiting           | "Waiting"
}

// The id only tells a stage from the others in its treatment, while they're being edited.
pub data Stage { key id: Int, name: Label, kind: StageKind = :working, minutes: StageMinutes }

pub type Stages = List<Stage>
  where it.size <= max_stages and it.any(stage => stage.kind is :working),
    "A treatment needs at least one working stage, and can have up to 12 stages."

pub type Color = rose | copper | honey | sage | teal | sky | violet | slate

pub data Treatment { name: Label, color: Color = :rose, stages: Stages }

// The owner sets every field, and the front desk sees them all.
pub Treatment is Json

pub fn total_minutes(stages: [Stage]) -> Int { stages.sum(stage => stage.minutes) }

pub fn working_minutes(stages: [Stage]) -> Int {
  total_minutes(stages.filter(stage => stage.kind is :working))
}
