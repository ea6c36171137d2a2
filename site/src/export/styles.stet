// Writes a design's style sheet. The preview and the export both use this one.
import ../rules/blocks { Block }
import ../rules/design { Design }
import ../rules/differences { Layer }

// These rules are the same for every page and at every width. They have no comments, since they're
// exported. Their `contain` and `clip` stop the gap after a long link, or a letter that's wider
// than its line, from making the page scroll sideways.
const base: Str = embed "../../exported.css"

// What the width is measured on. It's the window in an export, and a frame in the preview.
pub type Query = media | container

pub fn sheet(design: Design, query: Query) -> Text {
  [base.trim(), theme_rule(design), layout_rules(design, query)].join("\n\n").trim()
}

// The widest layout in full, and then a query for each breakpoint that differs from the last.
pub fn layout_rules(design: Design, query: Query) -> Text {
  var parts = List<Text>()
  for layer in differences.layers(design.cascade, design.slots()) {
    lines = design.blocks.flat_map(block => block_rule(block, layer))
    if lines.is_empty() { continue }
    parts.push(match layer.max_width {
      some(edge) => braced("@{query.name} (max-width: {edge}px)", lines).join("\n")
      none => lines.join("\n")
    })
  }

  parts.join("\n\n")
}

fn block_rule(block: Block, layer: Layer) -> List<Text> {
  declarations = block.slots().filter_map(slot => {
    value = try layer.declared.get(slot)
    "{slot.setting.property}: {slot.setting.css_value(value)};"
  })

  if declarations.is_empty() { [] } else { braced(".{block.anchor()}", declarations) }
}

fn theme_rule(design: Design) -> Text {
  theme = design.theme
  declarations = [
    "--accent: {theme.accent};",
    "--glow: {theme.glow};",
    "--ink: {theme.ink};",
    "--paper: {theme.paper};",
    "--tint: {theme.tint};",
    "--heading-font: {design.typeface.family};",
  ]

  braced(".page", declarations).join("\n")
}

fn braced(opening: Str, lines: [Text]) -> List<Text> {
  var all: List<Text> = ["{opening} \{"]
  for line in lines { all.push("  {line}") }
  all.push("}")
  all
}
