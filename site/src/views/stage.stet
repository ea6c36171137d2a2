// The middle of the editor, where the page is previewed.
import icons { Icon }
import page
import ../state/workspace
import ./breakpoint_bar { BreakpointBar }
import ./breakpoint_editor { BreakpointEditor }
import ./resizable { ResizablePreview, WidthField }
import ./side_by_side { SideBySide }

// The space that's kept clear beside the preview, both sides together.
const margins = 56.0

pub view Stage() {
  var room = 640.0

  task measure {
    await page.watch_rect("#canvas", box => if box is some(canvas) {
      @room = max(canvas.width - margins, 100.0)
    })
  }

  <main class="stage">
    <div class="tools">
      <BreakpointBar/>
      <BreakpointEditor/>
      <div class="viewing">
        <WidthField/>
        <button
          class="ghost"
          aria-label="Compare all widths"
          aria-pressed={workspace.is_side_by_side}
          on.click={workspace.toggle_side_by_side()}
        >
          <Icon name={icons.monitor_smartphone}/><span class="wide-only">"Compare"</span>
        </button>
      </div>
    </div>
    <div id="canvas" class="canvas">
      if workspace.is_side_by_side {
        <SideBySide room={@room}/>
      } else {
        <ResizablePreview room={@room}/>
      }
    </div>
  </main>
}
