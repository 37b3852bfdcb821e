// A treatment's stages as a bar, which is solid while the stylist works.
import ../../share/stages { Color, Stage, total_minutes, working_minutes }
import ../../share/wording { length_text }

// `full_minutes` is the length that would fill the width, so that several bars can share a scale.
pub view StageBar(parts: [Stage], color: Color, full_minutes: Int) {
  <ol class="stage-bar tone-{color.name}">
    for i, stage in parts key i {
      <li
        class="stage-{stage.kind.name}"
        style.width="{F64(stage.minutes * 100) / F64(max(full_minutes, 1))}%"
        data-tip="{stage.name}: {stage.minutes} min, {stage.kind.name}"
      >
        <b>{stage.name}</b>
        <span>" {stage.minutes} min"</span>
        <span class="sr-only">" ({stage.kind.name})"</span>
      </li>
    }
  </ol>
}

pub fn summary(parts: [Stage]) -> Text {
  "{length_text(total_minutes(parts))} in the chair · {length_text(working_minutes(parts))} of work"
}
