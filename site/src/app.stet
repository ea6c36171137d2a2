import widgets/dialog
import widgets/shortcuts
import widgets/toasts
import widgets/tooltips
import ./state/commands
import ./state/project
import ./state/telling
import ./state/undoing  // Its task starts with the page.
import ./state/workspace
import ./views/export_dialog { ExportDialog }
import ./views/top_bar { TopBar }
import ./views/workbench { Workbench }

view Page() {
  var listener = shortcuts.Listener()

  <div
    class="editor"
    on.focusout={project.end_gesture()}
    on.keydown={
      if @listener.press(event, commands.all) is some(chosen) { commands.perform(chosen) }
    }
  >
    <TopBar/>
    <Workbench/>
    match workspace.overlay {
      some(:exporting) => <ExportDialog on.close={workspace.show_overlay(none)}/>
      some(:commands) => <shortcuts.Palette
        commands={commands.all}
        on.run={commands.perform(value)}
        on.close={workspace.show_overlay(none)}
      />
      none => {}
    }
    <dialog.ConfirmDialog/>
    <toasts.ToastList
      class.aside={telling.are_toasts_aside}
      class.at-top={workspace.overlay == :exporting}
    />
    <tooltips.Tooltips popup_class="tooltip"/>
  </div>
}
