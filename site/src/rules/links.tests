import ./blocks { Content }
import ./dead_links
import ./design { Design }

test "a link gets the scheme that was left off, and can't run a script" {
  expect address(" example.com/@halo ") == "https://example.com/@halo"
  expect address("hello@example.com") == "mailto:hello@example.com"
  expect address("#pricing-6") == "#pricing-6"
  expect address("javascript:alert(1)") is none
  expect address("user1:secret@example.com/") is none
}

test "a colon or an at sign further on doesn't change what kind of link it is" {
  expect address("example.com/sale?ends=18:00") == "https://example.com/sale?ends=18:00"
  expect address("example.com?from=al@mail.org") == "https://example.com?from=al@mail.org"
  expect address("hi@example.com?subject=Re:Halo") == "mailto:hi@example.com?subject=Re:Halo"
}

test "a pasted address loses the unseen characters around it" {
  expect address("\u{a0}https://example.com\u{200b}") == "https://example.com"
}

test "a word or a number isn't taken for a site, and she's told so" {
  typed = each("pricing-6", "555-0100", "https//example.com", "@halo", "Call us: 555 0100")
  expect address(typed) is none
  var design = Design()
  _ = design.insert(0, :banner, Content { link: typed })
  expect dead_links.reason(design, design.blocks[0], :button)?.describe(design)
    == "This isn't a web, mail or phone link, so it won't be exported."
}

table Place | scheme: Str | start: Str {
  site      | "https://"  | "example.com"
  with_port | "https://"  | "shop.example.com:8443"
  accented  | "https://"  | "münchen.example"
  mailbox   | "mailto:"   | "al.b+halo@example.com"
}

table Piece | text: Str {
  word      | "sale"
  slash     | "/"
  query     | "?a="
  fragment  | "#"
  colon     | ":"
  at_sign   | "@"
  dot       | "."
  scheme    | "https://"
}

table Padding     | text: Str {
  nothing         | ""
  space           | " "
  no_break_space  | "\u{a0}"
  zero_width      | "\u{200b}"
  direction_mark  | "\u{200e}"
  byte_order_mark | "\u{feff}"
}

test "a link leads to the place that it starts with, with its scheme or without" (
  place: Place,
  rest: List<Piece>,
  padding: Padding,
) {
  opening = if place == :mailbox { "?" } else { each("/", "?", "#") }
  short = "{place.start}{opening}{rest.map(it => it.text).join("")}"
  whole = "{place.scheme}{short}"
  for typed in [short, whole] {
    expect address("{padding.text}{typed}{padding.text}").map(it => "{it}") == whole
  }
}
