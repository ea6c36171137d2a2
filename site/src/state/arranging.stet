// Adding, moving and deleting blocks, which happens at every width alike.
import widgets/toasts
import ../rules/kinds { Kind }
import ../rules/templates
import ./project
import ./workspace

pub fn insert(kind: Kind, position: Size) {
  place = min(position, project.design.blocks.size)
  show_added(project.change(it => it.insert(place, kind, templates.content_for(kind))))
}

// Adds a block after the selected one, or else at the end.
pub fn add(kind: Kind) {
  insert(kind, selected_position().map(position => position + 1) else project.design.blocks.size)
}

pub fn move(id: Int, position: Size) {
  project.change(it => it.move(id, position))
  workspace.go_to_block(id)
}

pub fn duplicate_selected() {
  id = workspace.selected?.id else return
  show_added(project.change(it => it.duplicate(id)))
}

fn show_added(added: Int?) {
  id = added else return toasts.show("This design can't take any more blocks.", kind: :error)
  workspace.go_to_block(id)
}

// Nothing is selected afterward, so a second press can't delete a second block.
pub fn delete_selected() {
  block = workspace.selected else return
  toasts.show("Deleted {project.design.name_of(block)} from every width. Undo brings it back.")
  id = block.id
  project.change(it => it.remove(id))
}

fn selected_position() -> Size? { project.design.position(try workspace.selected?.id) }
