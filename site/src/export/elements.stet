// What's inside each kind of block. The preview draws these elements and the export writes them,
// so the two have the same structure.
import ../rules/blocks { Block, Content, Item }

pub type Level = page | section | item
pub data Shape { class: Literal, path: Literal }

pub type Element =
  | group(class: Literal, children: List<Element>)
  | heading(level: Level, text: Text)
  | paragraph(class: Literal, text: Text)
  | quotation(text: Text)
  | list(lines: List<Text>)
  | link(class: Literal, text: Text, target: Text)
  | image(address: Url, description: Text)
  | drawing(class: Literal, view_box: Literal, shapes: List<Shape>)

// The classes of the section that holds a block's elements.
pub fn classes(block: Block) -> HtmlName {
  kind: Literal = block.kind.name
  "block {kind} tone-{block.content.tone.name} {block.anchor()}"
}

pub fn inside(block: Block) -> Element {
  content = block.content
  group("inner", match block.kind {
    :navigation => [:paragraph("name", content.heading), menu(content), button(content)]
    :banner => [
      intro(content, :page, [button(content)]),
      group("picture", [image(content) else sunrise()]),
    ]
    :features => grid(content, item => feature(item))
    :quotes => grid(content, item => quote(item))
    :numbers => grid(content, item => number(item))
    :pricing => grid(content, item => plan(item, content))
    :invitation => [intro(content, :section, [button(content)])]
    :footer => [
      :paragraph("name", content.heading),
      menu(content),
      :paragraph("text", content.text),
    ]
  })
}

// Whatever was left blank is left out, so that it takes no room.
fn group(class: Literal, take children: List<Element>) -> Element {
  children.retain(child => not child.is_blank())
  :group(class, children)
}

fn Element.is_blank(self) -> Bool {
  match self {
    :group(_, children) => children.is_empty()
    :heading(_, text) | :paragraph(_, text) | :quotation(text) | :link(_, text, _) =>
      text.is_blank()
    :list(lines) => lines.is_empty()
    :image(_, _) | :drawing(_, _, _) => false
  }
}

fn intro(content: Content, level: Level, after: [Element]) -> Element {
  var parts: List<Element> = [:heading(level, content.heading), :paragraph("text", content.text)]
  parts.extend(after)
  group("intro", parts)
}

fn button(content: Content) -> Element { :link("action", content.button, content.link) }

fn menu(content: Content) -> Element {
  group("links", content.items.map(item => Element.link("text", item.title, item.text)))
}

fn grid(content: Content, cell: fn(Item) -> Element) -> List<Element> {
  [intro(content, :section, []), group("grid", content.items.map(item => cell(item)))]
}

fn feature(item: Item) -> Element {
  symbol = Element.drawing("symbol", "0 0 24 24", [Shape { class: "line", path: item.symbol.path }])
  group("tile", [symbol, :heading(:item, item.title), :paragraph("text", item.text)])
}

fn quote(item: Item) -> Element {
  group("tile", [
    :quotation(item.text),
    :paragraph("author", item.title),
    :paragraph("text", item.detail),
  ])
}

fn number(item: Item) -> Element {
  group("fact", [:paragraph("amount", item.title), :paragraph("text", item.text)])
}

fn plan(item: Item, content: Content) -> Element {
  lines = item.text.lines().filter(line => not line.is_blank()).map(line => "{line}")
  group("tile", [
    :heading(:item, item.title),
    :paragraph("amount", item.detail),
    :list(lines),
    button(content),
  ])
}

// `Url.picture` refuses any address that would load something from elsewhere.
fn image(content: Content) -> Element? {
  claim if result is some(:image(address, _)) { address.starts_with("data:image/") }
  claim (result is not none)
    == (content.picture is some(own) and Url.picture(own.address) is not none)

  picture = try content.picture
  :image(try Url.picture(picture.address), picture.description)
}

// A banner has this, in the theme's colors, until it's given a picture.
fn sunrise() -> Element {
  :drawing("artwork", "0 0 500 400", [
    Shape { class: "sky", path: "M0 0h500v400H0z" },
    Shape { class: "ring", path: "M-50 250a300 300 0 1 0 600 0 300 300 0 1 0-600 0" },
    Shape { class: "ring", path: "M15 250a235 235 0 1 0 470 0 235 235 0 1 0-470 0" },
    Shape { class: "ring", path: "M75 250a175 175 0 1 0 350 0 175 175 0 1 0-350 0" },
    Shape { class: "ring", path: "M128 250a122 122 0 1 0 244 0 122 122 0 1 0-244 0" },
    Shape { class: "sun", path: "M175 250a75 75 0 1 0 150 0 75 75 0 1 0-150 0" },
    Shape { class: "ridge", path: "M0 250q80-45 180 15t200-10 120-25v170H0z" },
    Shape { class: "hill", path: "M0 325q110-60 240-10t260-25v110H0z" },
    Shape { class: "hill", path: "M0 345q130 40 270 10t230 5v40H0z" },
  ])
}
