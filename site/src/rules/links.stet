import ./blocks { Block }

// Turns what someone typed as a link into an address, or none if it isn't safe to publish. People
// leave the scheme off, and a browser would then look for "example.com" as a file beside the page.
pub fn address(typed: Str) -> Href? {
  claim if result is some(href) { is_safe_link(href) }

  // The export is one file, so a visitor is never sent to look for another beside it.
  claim if result is some(href) {
    href.starts_with("#") or href.starts_with("/") or may_name_scheme(href)
  }

  text = typed.trim()
  if text.is_empty() { return safe_href("#") }
  if text.starts_with("#") or text.starts_with("/") or text.has(':') { return safe_href(text) }
  safe_href(if text.has('@') and not text.has('/') { "mailto:{text}" } else { "https://{text}" })
}

// Why a link wouldn't work on a page that has these blocks.
pub fn problem(typed: Str, page: [Block]) -> Text? {
  text = typed.trim()
  if text.is_empty() or text == "#" { return "This doesn't lead anywhere yet." }
  if address(text) is none {
    return "This isn't a web, mail or phone link, so it won't be exported."
  }

  anchor = try text.strip_prefix("#")
  if page.any(block => block.anchor() == anchor) {
    none
  } else {
    "There's no such block on the page."
  }
}
