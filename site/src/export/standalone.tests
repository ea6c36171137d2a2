import ../rules/blocks { Content }
import ../rules/design { Design }
import ../rules/sample

fn page_with(content: Content) -> Text {
  var design = Design()
  design.title = content.heading
  design.cascade.rename(1, "</style><script>")
  _ = design.insert(0, :invitation, content)
  html(design)
}

test "the sample stands alone, and its links lead to its sections" {
  page = html(sample.page())
  expect page.starts_with("<!doctype html>") and page.ends_with("</html>\n")
  expect page.contains("<h1>Wake up to your own sunrise</h1>")
  expect page.contains(`href="#pricing-6"`)
  expect page.contains(`<section id="pricing-6" class="block pricing tone-tinted pricing-6">`)
  expect page.contains("<ul><li>Sunrise and sunset</li><li>Fits in a suitcase</li></ul>")
  expect not page.contains(each("<script", "<link", "src=", "url(", "@import", "@container"))
}

test "typed text can't become markup or a script" {
  attack = "</title></style><script>"
  page = page_with(Content { heading: attack, button: attack, link: "javascript:steal()" })
  expect page.contains("<h2>&lt;/title&gt;&lt;/style&gt;&lt;script&gt;</h2>")
  expect not page.contains("<script") and not page.contains("javascript:")
}

test "a blank heading or button is left out" {
  page = page_with(Content { heading: " ", text: "Just this", link: "#top" })
  expect page.contains("<div class=\"intro\">\n<p class=\"text\">Just this</p>\n</div>")
}
