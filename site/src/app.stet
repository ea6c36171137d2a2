import extra/panes { Pane, Panes }
import widgets/tooltips
import ./state/project
import ./views/inspector { Inspector }
import ./views/stage { Stage }
import ./views/top_bar { TopBar }

const layout = [
  Pane { label: "Preview", least: 400 },
  Pane { label: "Inspector", size: 328, least: 280, most: 520 },
]

view Page() {
  <div class="editor" on.change={project.end_gesture()}>
    <TopBar/>
    <Panes panes={layout}>
      view pane(index) {
        if index == 0 { <Stage/> } else { <Inspector/> }
      }
    </Panes>
    <tooltips.Tooltips/>
  </div>
}
