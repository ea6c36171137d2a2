// The middle of the editor, where the page is previewed.
import page
import ./breakpoint_bar { BreakpointBar }
import ./breakpoint_editor { BreakpointEditor }
import ./resizable { ResizablePreview, WidthField }

// The space that's kept clear beside the preview, both sides together.
const margins = 56.0

pub view Stage() {
  var room = 640.0

  task measure {
    await page.watch_rect("#canvas", box => if box is some(canvas) {
      @room = max(canvas.width - margins, 100.0)
    })
  }

  <main class="stage">
    <div class="tools">
      <BreakpointBar/>
      <BreakpointEditor/><div class="viewing"><WidthField/></div>
    </div>
    <div id="canvas" class="canvas">
      <ResizablePreview room={@room}/>
    </div>
  </main>
}
