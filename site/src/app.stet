import extra/panes { Pane, Panes }
import widgets/dialog
import widgets/shortcuts
import widgets/toasts
import widgets/tooltips
import ./state/commands
import ./state/project
import ./state/workspace
import ./views/export_dialog { ExportDialog }
import ./views/inspector { Inspector }
import ./views/sidebar { Sidebar }
import ./views/stage { Stage }
import ./views/top_bar { TopBar }

const layout = [
  Pane { label: "Page", size: 232, least: 212, most: 400, collapses: true },
  Pane { label: "Preview", least: 400 },
  Pane { label: "Inspector", size: 328, least: 280, most: 520 },
]

view Page() {
  var listener = shortcuts.Listener()

  <div class="editor" on.change={project.end_gesture()} on.keydown={if @listener.press(event, commands.all) is some(chosen) { commands.perform(chosen) }}>
    <TopBar/>
    <Panes panes={layout}>
      view pane(index) {
        match index {
          0 => <Sidebar/>
          1 => <Stage/>
          else => <Inspector/>
        }
      }
    </Panes>
    match workspace.overlay {
      some(:exporting) => <ExportDialog on.close={workspace.show_overlay(none)}/>
      some(:commands) => <shortcuts.Palette commands={commands.all} on.run={commands.perform(value)} on.close={workspace.show_overlay(none)}/>
      none => {}
    }
    <dialog.ConfirmDialog/>
    <toasts.ToastList/>
    <tooltips.Tooltips/>
  </div>
}
