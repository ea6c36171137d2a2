import extra/panes { Pane, Panes }
import widgets/tooltips
import ./views/inspector { Inspector }
import ./views/stage { Stage }

const layout = [
  Pane { label: "Preview", least: 400 },
  Pane { label: "Inspector", size: 328, least: 280, most: 520 },
]

view Page() {
  <div class="editor">
    <Panes panes={layout}>
      view pane(index) {
        if index == 0 { <Stage/> } else { <Inspector/> }
      }
    </Panes>
    <tooltips.Tooltips/>
  </div>
}
