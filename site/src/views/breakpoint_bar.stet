import icons { Icon }
import ../rules/widths
import ../state/project
import ../state/workspace

pub view BreakpointBar() {
  <div class="breakpoints" role="group" aria-label="Breakpoints">
    for at, breakpoint in project.cascade.breakpoints key at {
      if at > 0 { <Icon name={icons.chevron_right} class="flows"/> }
      <button
        class="plain breakpoint at-{at}"
        aria-label="Edit {breakpoint.name}"
        aria-pressed={at == workspace.at}
        on.click={workspace.go_to(at)}
      >
        <DeviceIcon at={at}/>
        <span>
          <b>{breakpoint.name}</b>" "<small>{widths.describe(project.cascade, at)}</small>
        </span>
      </button>
    }
  </div>
}

pub view DeviceIcon(at: Size) {
  match widths.typical(project.cascade, at) {
    0..=639 => <Icon name={icons.smartphone}/>
    640..=1023 => <Icon name={icons.tablet}/>
    else => <Icon name={icons.monitor}/>
  }
}
