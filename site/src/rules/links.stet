import unicode
import ./blocks { Block }

// Turns what someone typed into an address, or none if it isn't a link that's safe to publish.
// People leave the scheme off, and a browser would then take "example.com" for the name of a file.
pub fn address(typed: Str) -> Href? {
  claim if result is some(href) { is_safe_link(href) }

  // The export is one file, so a visitor is never sent to look for another beside it.
  claim if result is some(href) {
    href.starts_with("#") or href.starts_with("/") or may_name_scheme(href)
  }

  text = trimmed(typed)
  if text.is_empty() { return safe_href("#") }
  if text.starts_with("#") or text.starts_with("/") or has_scheme(text) { return safe_href(text) }

  // The place is a site or a mailbox. A colon or an at sign in the rest says nothing about which.
  (place, rest) = unicode.split_prefix_where(text, c => c is not '/' | '?' | '#')
  if place.has(' ') or not place.has('.') { return none }
  is_mailbox = place.has('@') and not rest.starts_with("/")
  safe_href(if is_mailbox { "mailto:{text}" } else { "https://{text}" })
}

// An address that's copied from a document often brings unseen characters with it.
fn trimmed(typed: Str) -> Str {
  unicode.trim_where(typed, c => c.is_space() or unicode.is_default_ignorable(c))
}

fn has_scheme(text: Str) -> Bool {
  text.cut(':') is (scheme, some(_)) and scheme.bytes.all(byte => byte is 'a'..='z' | 'A'..='Z')
}

// Why a link wouldn't work on a page that has these blocks.
pub fn problem(typed: Str, page: [Block]) -> Text? {
  text = trimmed(typed)
  if text.is_empty() or text == "#" { return "This doesn't lead anywhere yet." }
  if address(text) is none {
    return "This isn't a web, mail or phone link, so it won't be exported."
  }

  anchor = try text.strip_prefix("#")
  if page.any(block => block.anchor() == anchor) {
    none
  } else {
    "There's no such block on the page."
  }
}
