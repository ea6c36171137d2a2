import unicode
import ./blocks { Block }

// Turns what someone typed into an address, or none if it isn't a link that's safe to publish.
// People leave the scheme off, and a browser would then take "example.com" for the name of a file.
pub fn address(typed: Str) -> Href? {
  claim if result is some(href) { is_safe_link(href) }

  // The export is one file, so a visitor is never sent to look for another beside it.
  claim if result is some(href) {
    href.starts_with("#") or href.starts_with("/") or may_name_scheme(href)
  }

  text = trimmed(typed)
  if text.is_empty() { return safe_href("#") }
  if text.starts_with("#") or text.starts_with("/") or has_scheme(text) { return safe_href(text) }

  // The place is a site or a mailbox. A colon or an at sign in the rest says nothing about which.
  (place, rest) = unicode.split_prefix_where(text, c => c is not '/' | '?' | '#')
  if place.has(' ') or not place.has('.') { return none }
  is_mailbox = place.has('@') and not rest.starts_with("/")
  safe_href(if is_mailbox { "mailto:{text}" } else { "https://{text}" })
}

// An address that's copied from a document often brings unseen characters with it.
fn trimmed(typed: Str) -> Str {
  unicode.trim_where(typed, c => c.is_space() or unicode.is_default_ignorable(c))
}

fn has_scheme(text: Str) -> Bool {
  text.cut(':') is (scheme, some(_)) and scheme.bytes.all(byte => byte is 'a'..='z' | 'A'..='Z')
}

// `outside` is another site or page, a mailbox or a phone, none of which is ever tried.
pub type Destination = nowhere | refused | outside | top | missing | block(position: Size)

// Where a link leads from a page that has these blocks.
pub fn destination(typed: Str, page: [Block]) -> Destination {
  spec is_blank = trimmed(typed) == "" or trimmed(typed) == "#"
  spec name = trimmed(typed).strip_prefix("#")
  claim (result == :nowhere) == is_blank
  claim (result == :refused) == (not is_blank and address(trimmed(typed)) is none)
  claim match result {
    :nowhere | :refused => true
    :outside => name is none
    :top => name is some(it) and it.equals_no_case_ascii("top")
    :missing => name is some(it)
      and not it.equals_no_case_ascii("top")
      and every block in page { block.anchor() != it }
    :block(position) => position < page.size and name == page[position].anchor()
  }

  text = trimmed(typed)
  if text.is_empty() or text == "#" { return :nowhere }
  if address(text) is none { return :refused }
  anchor = text.strip_prefix("#") else return :outside
  if anchor.equals_no_case_ascii("top") { return :top }
  :block(page.find_where(block => block.anchor() == anchor) else return :missing)
}
