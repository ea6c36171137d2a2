// The panel where breakpoints are added, renamed, moved and removed.
import icons
import ../rules/names
import ../rules/pixels
import ../state/breakpoints
import ../state/project
import ../state/typing
import ../state/workspace
import ./icon_button { IconButton }
import ./pixel_field { PixelField }

// This isn't a Popover, which closes at a press elsewhere and so loses what's still being typed.
pub view BreakpointEditor() {
  var is_open = false

  fn close() {
    @is_open = false
    Window.focus("change-breakpoints")
  }

  <IconButton
    id="change-breakpoints"
    label="Change breakpoints"
    icon={icons.settings_2}
    aria-expanded={@is_open}
    on.click={@is_open = not @is_open}
  />
  if @is_open { <Panel on.close={close()}/> }
}

view Panel(on.close) {
  <div class="panel" role="dialog" aria-label="Breakpoint settings" on.keydown.escape={on.close()}>
    <div class="rows" tabindex="-1">
      <span class="caption">"Breakpoint"</span>
      <span class="caption">"Up to (px)"</span>
      <span></span>
      for at, breakpoint in project.cascade.breakpoints key at {
        <NameField at={at} name={breakpoint.name}/>
        if breakpoint.max_width is some(edge) {
          <PixelField
            label="{breakpoint.name} goes up to"
            current={edge}
            on.send={breakpoints.move_edge(at, value)}
          />
          // The next row takes this one's place, so a double click would remove that too.
          <IconButton
            label="Remove {breakpoint.name}"
            icon={icons.trash_2}
            on.click={if event.click_count < 2 { breakpoints.remove(at) }}
          />
        } else {
          <span class="hint">"No limit"</span><span></span>
        }
      }
    </div>
    <NewBreakpoint/>
    <button class="small done" on.click={on.close()}>"Done"</button>
  </div>
}

view NameField(at: Size, name: Text) {
  live unsent = typing.unsent()

  <input
    class="named at-{at}"
    aria-label="Name of {name}"
    maxlength={names.longest}
    value={@unsent.text else name}
    on.change={
      @unsent.keep(value)
      await @unsent.forget_after_release()
      breakpoints.rename(at, value)
    }
  />
}

view NewBreakpoint() {
  var name = ""
  var width = "{workspace.width}"
  var refusal: Text? = none

  // Someone who drags the preview until the layout breaks wants a breakpoint just there.
  task follow_preview {
    restart on workspace.width

    @width = "{workspace.width}"
  }

  fn submit() {
    @refusal = breakpoints.add(@name, pixels.read(@width))
    if @refusal is none { @name = "" }
  }

  <form class="rows" on.submit={submit()}>
    <input
      aria-label="New breakpoint's name"
      placeholder="New breakpoint"
      maxlength={names.longest}
      value={edit @name}
    />
    <input aria-label="New breakpoint goes up to" inputmode="numeric" value={edit @width}/>
    <button>"Add"</button>
  </form>
  if @refusal is some(reason) {
    <p class="hint" role="alert">{reason}</p>
  } else {
    <p class="hint">"A new breakpoint inherits everything, so the page stays as it is."</p>
  }
}
