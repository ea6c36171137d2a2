// Arranges the editor's three parts for the window that it's in.
import extra/panes { Pane, Panes }
import widgets/tabs
import ../state/typing
import ../state/workspace { Tool }
import ./inspector { Inspector }
import ./sidebar { Sidebar }
import ./stage { Stage }

const side_by_side = [
  Pane { label: "Page", size: 232, least: 212, most: 400, collapses: true },
  Pane { label: "Preview", least: 400 },
  Pane { label: "Inspector", size: 328, least: 280, most: 520 },
]

const stacked = [Pane { label: "Preview", least: 200 }, Pane { label: "Tools", least: 120 }]
const narrow_window = "(max-width: 980px)"

pub view Workbench() {
  var is_narrow = Window.matches_media(narrow_window)

  task follow_window {
    loop {
      await Window.wait_for(["resize"])
      if Window.matches_media(narrow_window) != @is_narrow { await typing.send_and_keep_focus() }
      @is_narrow = Window.matches_media(narrow_window)
      if not @is_narrow { workspace.show_tool(:inspector) }
    }
  }

  if @is_narrow {
    <Panes panes={stacked} is_stacked>
      view pane(index) {
        if index == 0 { <Stage/> } else { <Tools/> }
      }
    </Panes>
  } else {
    <Panes panes={side_by_side}>
      view pane(index) {
        match index {
          0 => <Sidebar/>
          1 => <Stage/>
          else => <Inspector/>
        }
      }
    </Panes>
  }
}

view Tools() {
  <div class="tools">
    <tabs.Tabs
      id="tools"
      class="switcher"
      aria-label="Tools"
      items={Tool.all}
      selected={workspace.tool}
      on.select={workspace.show_tool(value)}
    >
      view label(item) { {item.label} }
    </tabs.Tabs>
    <tabs.Panel id="tools" class="tool">
      if workspace.tool == :inspector { <Inspector/> } else { <Sidebar/> }
    </tabs.Panel>
  </div>
}
