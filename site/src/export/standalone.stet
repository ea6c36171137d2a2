// Writes a design as one HTML file, which has no scripts and loads nothing.
import markup
import ../rules/blocks { Block }
import ../rules/design { Design }
import ../rules/links
import ./elements { Element, Shape }
import ./styles

// Whatever a person typed goes through an Html, which escapes it. None of it is in the styles.
pub fn html(design: Design) -> Text {
  title: Html = "<title>{design.title}</title>"
  sections = Html.join(design.blocks.map(block => section(block)))
  """
    <!doctype html>
    <html>
    <head>
    <meta charset="utf-8">
    <meta name="viewport" content="width=device-width, initial-scale=1">
    {title.text()}
    <style>
    {styles.sheet(design, :media)}
    </style>
    </head>
    <body class="page">
    {sections.text()}</body>
    </html>

    """
}

fn section(block: Block) -> Html {
  classes = elements.classes(block)
  "<section id=\"{block.anchor()}\" class=\"{classes}\">\n{write(elements.inside(block))}</section>\n"
}

fn write(element: Element) -> Html {
  match element {
    :group(class, children) => "<div class=\"{class}\">\n{children.map(it => write(it))}</div>\n"
    :heading(:page, text) => "<h1>{text}</h1>\n"
    :heading(:section, text) => "<h2>{text}</h2>\n"
    :heading(:item, text) => "<h3>{text}</h3>\n"
    :paragraph(class, text) => "<p class=\"{class}\">{text}</p>\n"
    :quotation(text) => "<blockquote>{text}</blockquote>\n"
    :list(lines) => "<ul>{lines.map(line => list_item(line))}</ul>\n"
    :link(class, text, target) => "<a class=\"{class}\" href=\"{links.address(target)}\">{text}</a>"
    :image(address, description) => "<img src=\"{address}\" alt=\"{description}\">\n"
    :drawing(class, view_box, shapes) => {
      paths = shapes.map(shape => path(shape))
      "<svg class=\"{class}\" viewBox=\"{view_box}\" aria-hidden=\"true\">{paths}</svg>\n"
    }
  }
}

fn list_item(line: Str) -> Html { "<li>{line}</li>" }

fn path(shape: Shape) -> Html { "<path class=\"{shape.class}\" d=\"{shape.path}\"/>" }
