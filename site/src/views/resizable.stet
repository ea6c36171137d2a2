// One preview, with an edge to drag, under a ruler that shows where the breakpoints lie.
import extra/panes/divider { Divider }
import ../rules/cascade { least_width, most_width }
import ../rules/pixels
import ../state/project
import ../state/refusals
import ../state/typing
import ../state/workspace
import ./preview { Preview }

// How things were when the edge was taken hold of.
data Grip { width: Size, zoom: F64 }

pub view ResizablePreview(room: F64) {
  var grip: Grip? = none

  // A preview that zoomed in while it was being narrowed would slide out from under the pointer.
  live zoom = min(@grip?.zoom else 1.0, room / F64(workspace.width))

  fn follow(distance: Int) {
    start = @grip else return

    // The preview is centered, so its other edge moves just as far.
    growth = (F64(distance * 2) / start.zoom).round().to_int_clamped(-most_width, most_width)
    workspace.set_width(start.width + growth)
  }

  <div
    class="rig at-{workspace.at}"
    class.held={@grip is not none}
    style.--frame-width="{workspace.width}px"
    style.--frame-zoom={@zoom}
  >
    <Ruler/>
    <div class="device">
      <Preview width={workspace.width}/>
      <Divider
        class="edge"
        label="Preview's edge"
        size={workspace.width}
        least={least_width}
        most={most_width}
        step={5}
        on.grab={
          typing.send_without_waiting()
          @grip = Grip { width: workspace.width, zoom: @zoom }
        }
        on.move={follow(value)}
        on.release={@grip = none}
      />
    </div>
    <p class="hint scale">
      "Shown at {(@zoom * 100.0).to_fixed(0)}%. Drag the edge to try any width."
    </p>
  </div>
}

// The breakpoint bar says all this in words, and works by keyboard.
view Ruler() {
  <div class="ruler" aria-hidden="true">
    for at, breakpoint in project.cascade.breakpoints key at {
      if breakpoint.max_width is some(edge) {
        <div
          role="presentation"
          class="band bounded at-{at}"
          style.--edge="{edge}px"
          on.click={workspace.go_to(at)}
        >
          "{edge}"
        </div>
      } else {
        <div role="presentation" class="band at-{at}" on.click={workspace.go_to(at)}></div>
      }
    }
    <div class="extent"></div>
  </div>
}

const width_label = "Preview width"

// A width applies as it's typed. If it waited for a press elsewhere, the preview would then move
// out from under that press.
pub view WidthField() {
  var typed = ""

  task follow_preview {
    restart on workspace.width

    show_width()
  }

  fn show_width() { @typed = "{workspace.width}" }

  fn apply_if_in_range() {
    width = pixels.read(@typed) else return
    if least_width <= width <= most_width { workspace.set_width(width) }
  }

  fn apply_nearest() {
    workspace.set_width(refusals.read_or_refuse(width_label, @typed) else return)
    show_width()
  }

  fn leave() {
    _ = refusals.read_or_refuse(width_label, @typed)
    show_width()
  }

  <span class="input width-field">
    <input
      aria-label={width_label}
      inputmode="numeric"
      value={edit @typed}
      on.input={apply_if_in_range()}
      on.keydown.enter={apply_nearest()}
      on.blur={leave()}
    />
    <span class="hint">"px"</span>
  </span>
}
