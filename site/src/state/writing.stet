// Changes to a block's content.
import ../rules/blocks { Content }
import ./project

pub fn change(id: Int, make_change: fn(edit Content), gesture: Text? = none) {
  var content = project.design.block(id)?.content else return
  make_change(edit content)
  project.change(it => it.set_content(id, content), gesture: gesture)
}

// All that's typed in one visit to a field is one step to undo.
pub fn type_in(id: Int, make_change: fn(edit Content)) {
  change(id, make_change, gesture: "typing in {id}")
}
