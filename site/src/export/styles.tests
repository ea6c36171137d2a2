import ../helpers/designs { new_page }
import ../helpers/style_rules { read_back }
import ../rules/cascade { Edge }
import ../rules/design { Design }
import ../rules/kinds { Kind }
import ../rules/names { Name }
import ../rules/settings { Setting }

test "only real differences are written, and a breakpoint with none has no query" {
  var design = new_page([:invitation])
  block = copy design.blocks[0]
  design.cascade.set(block.slot(:padding), 1, 88)
  design.cascade.set(block.slot(:gutter), 2, 56)
  design.cascade.set(block.slot(:padding), 2, 40)
  design.cascade.set(block.slot(:alignment), 2, 2)
  expect layout_rules(design, :media) == """
    .invitation-1 \{
      display: block;
      padding-block: 88px;
      padding-inline: 56px;
      --heading-size: 44px;
      font-size: 20px;
      text-align: center;
    }

    @media (max-width: 639px) \{
      .invitation-1 \{
        padding-block: 40px;
        text-align: right;
      }
    }
    """
}

expect layout_rules(Design(), :media) == ""

// An override takes one of two values, so that it often repeats what it would inherit.
type Step =
  | set(slot: u8, at: u8, is_least: Bool)
  | clear(slot: u8, at: u8)
  | add(Edge)
  | remove(at: u8)
  | move(at: u8, to: Edge)
  | duplicate(block: u8)
  | delete(block: u8)

fn unused_name(design: Design) -> Name {
  choices: List<Name> = ["A", "B", "C", "D", "E", "F", "G"]
  choices.first_where(name => design.cascade.breakpoints.all(it => it.name != name))
    else panic("a page has at most six breakpoints")
}

fn take_step(edit design: Design, step: Step) {
  (slots, count) = (design.slots(), design.cascade.count())
  match step {
    :set(i, at, is_least) => {
      slot = slots[i % slots.size]
      design.cascade.set(slot, at % count, if is_least { slot.setting.least } else { slot.most() })
    }
    :clear(i, at) => design.cascade.clear(slots[i % slots.size], at % count)
    :add(edge) => _ = design.cascade.add(unused_name(design), edge) catch _ {}
    :remove(at) => if at % count > 0 { design.cascade.remove(at % count) }
    :move(at, to) => if at % count > 0 { design.cascade.move_edge(at % count, to) }
    :duplicate(i) => _ = design.duplicate(design.blocks[i % design.blocks.size].id)
    :delete(i) => if design.blocks.size > 1 {
      design.remove(design.blocks[i % design.blocks.size].id)
    }
  }
}

test "after any edits, the text gives the design's values on both sides of each edge" (
  kind: Kind,
  steps: List<Step>,
) {
  var design = new_page([kind, :banner])
  for step in steps { take_step(edit design, step) }
  css = layout_rules(design, :media)
  for breakpoint in design.cascade.breakpoints {
    edge = breakpoint.max_width else 0
    for width in edge..=edge + 1 {
      found = read_back(css, width)
      expect found.size == design.slots().size
      for slot in design.slots() {
        value = slot.setting.css_value(design.cascade.value_at_width(slot, width))
        expect found.get((".{slot.kind.name}-{slot.block}", slot.setting.property)) == "{value};"
      }
    }
  }
}

test "every variable that a setting writes is read by some rule" (setting: Setting) {
  if setting.property.starts_with("--") { expect base.contains("var({setting.property})") }
}
