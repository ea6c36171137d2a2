// Every breakpoint at once and at one scale, so that an edit can be seen to flow.
import ../rules/widths
import ../state/project
import ../state/workspace
import ./preview { Preview }

const gap = 20.0

pub view SideBySide(room: F64) {
  live shown = List.filled_by(project.cascade.count(), at => width_to_show(at))
  live zoom = ((room - gap * F64(@shown.size - 1)) / F64(@shown.sum())).clamp(0.01, 1.0)

  <div class="lineup" style.gap="{gap}px" style.--frame-zoom={@zoom}>
    for at, width in @shown key at {
      <div
        class="member at-{at}"
        class.current={at == workspace.at}
        style.--frame-width="{width}px"
      >
        <p class="legend"><b>{project.cascade.breakpoints[at].name}</b>" {width}"</p>
        <Preview width={width}/>
      </div>
    }
  </div>
}

fn width_to_show(at: Size) -> Size {
  if at == workspace.at { workspace.width } else { widths.typical(project.cascade, at) }
}
