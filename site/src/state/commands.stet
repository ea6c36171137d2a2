// What the keyboard and the command palette can do.
import widgets/shortcuts { Command }
import ../rules/kinds { Kind }
import ./arranging
import ./fitting
import ./project
import ./typing
import ./workspace

pub type Action =
  | undo
  | redo
  | go_to(Size)
  | compare
  | add(Kind)
  | duplicate
  | delete
  | fit_block
  | fit_page
  | show(workspace.Overlay)

const fixed: List<Command<Action>> = [
  Command { id: :undo, label: "Undo", keys: "mod+z" },
  Command { id: :redo, label: "Redo", keys: "mod+shift+z" },
  Command { id: :compare, label: "Compare all widths", keys: "c" },
  Command { id: :duplicate, label: "Duplicate the block", keys: "mod+d" },
  Command { id: :delete, label: "Delete the block from every width", keys: "delete" },
  Command { id: :fit_block, label: "Fit block" },
  Command { id: :fit_page, label: "Fit page" },
  Command { id: :show(:exporting), label: "Export the page", keys: "e" },
  Command { id: :show(:commands), label: "Find a command", keys: "mod+k" },
]

pub live all = breakpoint_commands()
  + fixed
  + Kind.all.map(kind => Command { id: Action.add(kind), label: "Add {kind.label}" })

fn breakpoint_commands() -> List<Command<Action>> {
  List.filled_by(project.cascade.count(), at => Command {
    id: Action.go_to(at),
    label: "Edit {project.cascade.breakpoints[at].name}",
    keys: "{at + 1}",
  })
}

pub action perform(chosen: Action) {
  queue if running

  await typing.send_and_keep_focus()
  match chosen {
    :undo => project.step_back()
    :redo => project.step_forward()
    :go_to(at) => workspace.go_to(at)
    :compare => workspace.toggle_side_by_side()
    :add(kind) => arranging.add(kind)
    :duplicate => arranging.duplicate_selected()
    :delete => arranging.delete_selected()
    :fit_block => fitting.fit_selected()
    :fit_page => fitting.fit_page()
    :show(overlay) => workspace.show_overlay(overlay)
  }
}
