// A treatment, and the stages that it's made of. A form shows the message after each `where`.
import json { Json }

import ./spans { Minute, Span }

pub const max_stages = 12

pub type Label = Text
  where not it.is_blank() and it.char_count() <= 60, "Enter a name of up to 60 characters."

pub type StageMinutes = Int where 1 <= it <= 480, "Enter from 1 to 480 minutes."

// The client is in a chair for both kinds, but the stylist is only needed while working.
pub table StageKind | label: Str {
  working           | "Working"
  waiting           | "Waiting"
}

// The id only tells a stage from the others in its treatment, while they're being edited.
pub data Stage { key id: Int, name: Label, kind: StageKind = :working, minutes: StageMinutes }

pub type Stages = List<Stage>
  where it.size <= max_stages and it.any(stage => stage.kind is :working),
    "A treatment needs at least one working stage, and can have up to 12 stages."

pub type Color = rose | copper | honey | sage | teal | sky | violet | slate

pub data Treatment { name: Label, color: Color = :rose, stages: Stages }

// The owner sets every field, and the front desk sees them all.
pub Treatment is Json

pub fn Treatment.has_repeated_id(self) -> Bool {
  claim result == any i in 0..@stages.size {
    any j in 0..i { @stages[j].id == @stages[i].id }
  }

  for i, stage in @stages {
    if @stages[..i].any(earlier => earlier.id == stage.id) { return true }
  }

  false
}

pub fn total_minutes(stages: [Stage]) -> Int { stages.sum(stage => stage.minutes) }

pub fn working_minutes(stages: [Stage]) -> Int {
  total_minutes(stages.filter(stage => stage.kind is :working))
}

// Returns when the stage at this position takes place, if the first one begins at `start`.
pub fn stage_span(start: Minute, stages: [Stage], position: Size) -> Span {
  require position < stages.size

  from = start + total_minutes(stages[..position])
  Span { from, to: from + stages[position].minutes }
}

// Returns the stages as far as they get in that many minutes. One that's under way is cut short.
pub fn first_minutes(stages: [Stage], minutes: Int) -> List<Stage> {
  claim total_minutes(result) == max(0, min(minutes, total_minutes(stages)))
  claim result.is_empty() or is_start_of(result, stages)

  var kept = List<Stage>(), left = minutes
  for done, stage in stages {
    invariant kept.size == done and left == minutes - total_minutes(stages[..done])
    invariant if left > 0 { kept == stages[..done] } else { total_minutes(kept) == max(0, minutes) }
    invariant kept.is_empty() or is_start_of(kept, stages)

    if left <= 0 { break }
    kept.push(Stage { ..stage, minutes: min(stage.minutes, left) })
    left -= stage.minutes
  }

  kept
}

// Tests that those are the first of the whole list's stages, of which only the last may be shorter.
pub fn is_start_of(kept: [Stage], whole: [Stage]) -> Bool {
  last = kept.size - 1
  0 <= last < whole.size
    and kept[..last] == whole[..last]
    and kept[last] == Stage { ..whole[last], minutes: min(kept[last].minutes, whole[last].minutes) }
}

// Returns when the stylist is needed.
pub fn working_spans(start: Minute, stages: [Stage]) -> List<Span> {
  claim every minute: Int {
    result.any(span => span.has(minute)) == is_working(start, stages, minute)
  }

  var work = List<Span>()
  for i, stage in stages {
    if stage.kind is :working { work.push(stage_span(start, stages, i)) }
  }

  work
}

pub spec fn is_working(start: Int, stages: [Stage], minute: Int) -> Bool {
  any i in 0..stages.size {
    stages[i].kind is :working and is_in_stage(start, stages, i, minute)
  }
}

spec fn is_in_stage(start: Int, stages: [Stage], position: Int, minute: Int) -> Bool {
  require 0 <= position < stages.size

  0 <= minute - start - stages[..position].sum(stage => stage.minutes) < stages[position].minutes
}

pub proof fn cutting_keeps_earlier_work(start: Minute, kept: [Stage], whole: [Stage]) {
  require is_start_of(kept, whole)
  claim every minute: Int {
    is_working(start, kept, minute)
      == (is_working(start, whole, minute) and minute < start + total_minutes(kept))
  }

  claim kept.any(stage => stage.kind is :working)
    == any minute in start..start + total_minutes(kept) { is_working(start, kept, minute) }

  prove every i in 0..kept.size { kept[..i] == whole[..i] and kept[i].kind == whole[i].kind }
  prove every i in 0..kept.size {
    total_minutes(kept[..i]) + kept[i].minutes <= total_minutes(kept)
  }

  prove every i in kept.size..whole.size { total_minutes(kept) <= total_minutes(whole[..i]) }
  prove every i in 0..kept.size {
    every minute: Int {
      is_in_stage(start, kept, i, minute)
        == (is_in_stage(start, whole, i, minute) and minute < start + total_minutes(kept))
    }
  }

  prove every i in 0..kept.size {
    if kept[i].kind is :working { is_working(start, kept, start + total_minutes(kept[..i])) }
  }
}
