// Draws the page in a frame. The frame is a CSS container, and the page is laid out by the same
// rules that the export has, so the preview shows what those rules really do.
import browser
import ../export/elements
import ../export/styles
import ../rules/blocks { Block }
import ../rules/visibility { is_shown }
import ../state/dropping
import ../state/project
import ../state/workspace
import ./element_view { ElementView }
import ./keep_place

// The first rule undoes the editor's own styles, which an exported page doesn't have.
live sheet = """
  :where(.viewport) :where(.page, .block, .block :not(svg, svg *)) \{ all: revert }
  .viewport \{ {styles.sheet(project.design, :container)} }
  """

task apply_sheet {
  restart on @sheet

  adopted = CSSStyleSheet()
  adopted.replace_sync(@sheet)
  document.adopted_style_sheets = [adopted]
}

// Its size on screen comes from the CSS variables --frame-width and --frame-zoom.
pub view Preview(width: Size) {
  live at = project.cascade.at_width(width)
  live keeper = keep_place.keeper()

  <div class="frame at-{@at}">
    <div class="viewport">
      <div
        class="scroller"
        on.mount={@keeper.watch(element)}
        tabindex="0"
        role="group"
        aria-label="Preview at {width} pixels"
      >
        if project.design.blocks.is_empty() {
          <p class="blank">"This page is empty. Drop in a banner to begin."</p>
        }
        <div class="page">
          <DropLine position={0}/>
          for position, block in project.design.blocks {
            <PreviewBlock block={block} at={@at}/>
            <DropLine position={position + 1}/>
          }
        </div>
      </div>
    </div>
  </div>
}

view DropLine(position: Size) {
  if dropping.position == position { <div class="drop-line"></div> }
}

view PreviewBlock(block: Block, at: Size) {
  live name = project.design.name_of(block)
  live is_selected = workspace.selected?.id == block.id

  <div
    role="presentation"
    class="slot slot-{block.id}"
    class.selected={@is_selected}
    on.click={
      workspace.select(block.id)
      workspace.go_to(at)
    }
    on.dblclick={workspace.show_panel(:content)}
  >
    <Section block={block}/>
    if not is_shown(project.cascade, block, at) {
      <div class="absent">"{@name} · hidden on {project.cascade.breakpoints[at].name}"</div>
    } else if @is_selected {
      <span class="tag">{@name}</span>
    }
  </div>
}

view Section(block: Block) {
  <section class={elements.classes(block)}>
    <ElementView element={elements.inside(block)}/>
  </section>
}
