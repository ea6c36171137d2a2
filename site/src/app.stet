import extra/panes { Pane, Panes }
import widgets/dialog
import widgets/toasts
import widgets/tooltips
import ./state/project
import ./state/workspace
import ./views/export_dialog { ExportDialog }
import ./views/inspector { Inspector }
import ./views/sidebar { Sidebar }
import ./views/stage { Stage }
import ./views/top_bar { TopBar }

const layout = [
  Pane { label: "Page", size: 232, least: 212, most: 400, collapses: true },
  Pane { label: "Preview", least: 400 },
  Pane { label: "Inspector", size: 328, least: 280, most: 520 },
]

view Page() {
  <div class="editor" on.change={project.end_gesture()}>
    <TopBar/>
    <Panes panes={layout}>
      view pane(index) {
        match index {
          0 => <Sidebar/>
          1 => <Stage/>
          else => <Inspector/>
        }
      }
    </Panes>
    if workspace.overlay == :exporting { <ExportDialog on.close={workspace.show_overlay(none)}/> }
    <dialog.ConfirmDialog/>
    <toasts.ToastList/>
    <tooltips.Tooltips/>
  </div>
}
