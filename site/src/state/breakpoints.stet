// Adding, renaming, moving and removing breakpoints.
import widgets/toasts
import ../rules/cascade { Edge, least_width, most_breakpoints, most_width }
import ../rules/names
import ../rules/widths
import ./project
import ./workspace

// Returns the reason if the breakpoint can't be added.
pub fn add(typed: Str, width: Int?) -> Text? {
  edge = Edge.of(width else 0) else return "Choose a width from {least_width} to {most_width - 1}."
  wanted: Text = if names.looks_blank(typed) { names.after_edge(edge) } else { typed }
  name = names.read_new(wanted) else return "A name can have up to {names.longest} characters."
  _ = project.change(it => it.cascade.add(name, edge)) catch refusal {
    return match refusal {
      :name_taken => "There's already a breakpoint called {name}."
      :edge_taken => "A breakpoint already ends at {edge}px."
      :too_many => "A page can have up to {most_breakpoints} breakpoints."
    }
  }

  workspace.set_width(edge)
  none
}

pub fn rename(at: Size, typed: Str) {
  name = names.read_new(typed) else return refuse_name()
  project.change(it => it.cascade.rename(at, name)) catch _ { refuse_name() }
}

fn refuse_name() {
  toasts.show("Each breakpoint needs a name of its own.", kind: :warning)
}

// An edge that reaches the preview's width pushes it along. A typed edge may be sent by the press
// that begins an edit, which has to go to the breakpoint that the inspector was showing.
pub fn move_edge(at: Size, wanted: Int) {
  editing = workspace.at
  project.change(it => it.cascade.move_edge(at, wanted))
  workspace.set_width(widths.nearest(project.cascade, editing, workspace.width))
}

pub fn remove(at: Size) {
  toasts.show(
    "Removed {project.cascade.breakpoints[at].name} and its overrides. Undo brings them back."
  )
  project.change(it => it.cascade.remove(at))
}
