import html as html_reader { Tag, tokens }
import ../rules/blocks { Content, Item, Picture }
import ../rules/design { Design }
import ../rules/kinds { Kind }
import ../rules/sample
import ../rules/symbols { Symbol }
import ../rules/themes { Theme, Typeface }

fn page_with(content: Content) -> Text {
  var design = Design()
  design.title = content.heading
  design.cascade.rename(1, "</style><script>")
  _ = design.insert(0, :invitation, content)
  html(design)
}

test "the sample stands alone, and its links lead to its sections" {
  page = html(sample.page())
  expect page.starts_with("<!doctype html>") and page.ends_with("</html>\n")
  expect page.contains("<h1>Wake up to your own sunrise</h1>")
  expect page.contains(`href="#pricing-6"`)
  expect page.contains(`<section id="pricing-6" class="block pricing tone-tinted pricing-6">`)
  expect page.contains("<ul><li>Sunrise and sunset</li><li>Fits in a suitcase</li></ul>")
  expect not page.contains(each("<script", "<link", "src=", "url(", "@import", "@container"))
}

test "typed text can't become markup or a script" {
  attack = "</title></style><script>"
  page = page_with(Content { heading: attack, button: attack, link: "javascript:steal()" })
  expect page.contains("<h2>&lt;/title&gt;&lt;/style&gt;&lt;script&gt;</h2>")
  expect not page.contains("<script") and not page.contains("javascript:")
}

test "a blank heading or button is left out" {
  page = page_with(Content { heading: " ", text: "Just this", link: "#top" })
  expect page.contains("<div class=\"intro\">\n<p class=\"text\">Just this</p>\n</div>")
}

// All that an export may have. Anything else fails, so a new tag has to be thought about here.
table attributes_of(tag: Str) -> Str? {
  "html" or "head" or "title" or "style" => ""
  "h1" or "h2" or "h3" or "blockquote" or "ul" or "li" => ""
  "body" or "div" or "p"                 => "class"
  "meta"                                 => "charset name content"
  "section"                              => "id class"
  "a"                                    => "class href"
  "img"                                  => "src alt"
  "svg"                                  => "class viewbox aria-hidden"
  "path"                                 => "class d"
  else                                   => none
}

const link_schemes: List<Text> = ["http", "https", "mailto", "tel", "sms"]
const picture_formats: List<Text> = ["png", "jpeg", "gif", "webp", "avif", "bmp"]

// A browser skips some spaces and control characters, so that "java\tscript:" is a scheme too.
fn scheme_of(address: Str) -> Text? {
  seen = address.bytes.filter(byte => byte > ' ').utf8_lossy().lower_ascii()
  (scheme, some(_)) = seen.cut(':') else return none
  if scheme.bytes.all(byte => byte is 'a'..='z' | '0'..='9' | '+' | '-' | '.') {
    scheme
  } else {
    none
  }
}

// Reads the file as a browser does, and expects nothing in it that could run or load.
fn expect_to_stand_alone(page: Str) {
  var is_in_style = false
  for token in tokens(page) {
    match token {
      :start(tag) => expect_harmless(tag)
      :text(css) if is_in_style => for loader in ["url(", "image-set(", "src(", "@import", "\\"] {
        expect not css.lower_ascii().contains(loader)
      }
      else => {}
    }

    is_in_style = token is :start(tag) and tag.name == "style"
  }
}

fn expect_harmless(tag: Tag) {
  allowed = attributes_of(tag.name) else panic("the export has a <{tag.name}>")
  for (name, value) in tag.attributes {
    expect allowed.words().list().has(name)
    if name == "href" and scheme_of(value) is some(scheme) { expect link_schemes.has(scheme) }
    if name == "src" {
      expect picture_formats.any(it => value.lower_ascii().starts_with("data:image/{it};base64,"))
    }
  }
}

const pixel = "data:image/gif;base64,R0lGODlhAQABAAAAACw="

// Has every kind of block, with this text in every field but the picture's address.
fn page_full_of(text: Str, address: Str) -> Text {
  content = Content {
    heading: text,
    text,
    button: text,
    link: text,
    items: [Item { title: text, text, detail: text }],
    picture: Picture { address, description: text },
  }

  var design = Design()
  design.title = text
  for kind in Kind.all { _ = design.insert(0, kind, content) }
  html(design)
}

fn tags(page: Str) -> List<Tag> {
  tokens(page).filter_map(token => if token is :start(tag) { some(tag) } else { none })
}

const attacks: List<Text> = [
  "</title></style></svg><script>steal()</script>",
  "<p>A tag that's allowed</p><!--",
  `"><img src=//example.com/a.png onerror=steal()>`,
  `" onload="steal()`,
  "' onload='steal()",
  "a onload=steal()",
  `https://example.com/"onclick="steal()`,
  "https://example.com/a.png",
  "//example.com/a.png",
  "a.png",
  " JavaScript:steal()",
  "java\tscript:steal()",
  "\u{1}javascript:steal()",
  "javascript&colon;steal()//:",
  "data:text/html,<script>steal()</script>",
  "data:image/svg+xml;base64,PHN2Zy8+",
  `data:image/png;base64,AAAA" onerror="steal()`,
]

test "no field of any kind of block can add a tag, run a script or load anything" {
  attack = attacks[each(0..attacks.size)]
  page = page_full_of(attack, pixel)
  expect_to_stand_alone(page)
  expect tags(page).map(it => it.name) == tags(page_full_of("Hello", pixel)).map(it => it.name)
  [image] = tags(page).filter(it => it.name == "img") else panic("the banner has a picture")
  expect image.get("src") == pixel and image.get("alt") == attack
}

test "a picture that isn't written out in full gives way to the banner's drawing" {
  page = page_full_of("Hello", attacks[each(0..attacks.size)])
  expect_to_stand_alone(page)
  expect not page.contains("<img") and page.contains(`<svg class="artwork"`)
}

test "an export stands alone whatever is typed around an attack" (
  before: Text,
  choice: u8,
  after: Text,
) {
  text = "{before}{attacks[choice % attacks.size]}{after}"
  for address in [text, "{pixel}", "{pixel}{text}"] {
    expect_to_stand_alone(page_full_of(text, address))
  }
}

test "no theme, typeface or symbol makes the export load anything" {
  var design = sample.page()
  design.theme = Theme.all[each(0..Theme.all.size)]
  design.typeface = Typeface.all[each(0..Typeface.all.size)]
  _ = design.insert(0, :features, Content {
    items: Symbol.all.map(symbol => Item { title: "A", symbol }),
  })

  expect_to_stand_alone(html(design))
}
