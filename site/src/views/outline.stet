// The page's blocks in order, to select or to drag into another order.
import icons { Icon }
import extra/sortable { Sortable }
import ../rules/blocks { Block }
import ../rules/cramped
import ../rules/visibility { is_shown }
import ../rules/widths
import ../state/arranging
import ../state/overrides
import ../state/project
import ../state/typing
import ../state/workspace

pub view Outline() {
  if project.design.blocks.is_empty() { <p class="hint">"There are no blocks yet."</p> }
  <Sortable
    class="outline"
    items={project.design.blocks}
    id={block => block.id}
    name={block => project.design.name_of(block)}
    label="Blocks"
    on.move={
      await typing.send_and_keep_focus()
      arranging.move(value.id, value.to.index)
    }
  >
    view row(block) { <Entry block={block}/> }
  </Sortable>
}

view Entry(block: Block) {
  live name = project.design.name_of(block)
  live cramped_on = cramped.breakpoints(project.cascade, block)

  <button
    class="plain entry"
    aria-label="Select {@name}"
    aria-describedby={if @cramped_on.is_empty() { none } else { "cramped-{block.id}" }}
    aria-current={workspace.selected?.id == block.id}
    on.click={workspace.go_to_block(block.id)}
  >
    <span class="block-name">{@name}</span>
    for at, breakpoint in project.cascade.breakpoints key at {
      count = overrides.count(block, at)
      if not is_shown(project.cascade, block, at) {
        <span class="mark at-{at}" data-tip="Hidden on {breakpoint.name}">
          <Icon name={icons.eye_off}/>
        </span>
      } else if count > 0 {
        <span
          class="mark at-{at}"
          data-tip="{count.with_noun("override", "overrides")} on {breakpoint.name}"
        >
          "{count}"
        </span>
      }
    }
    if not @cramped_on.is_empty() {
      <span class="cramped-on" id="cramped-{block.id}">
        <Icon name={icons.triangle_alert}/>
        "Cramped on {widths.names_of(project.cascade, @cramped_on)}"
      </span>
    }
  </button>
}
