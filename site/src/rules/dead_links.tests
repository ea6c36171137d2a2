import html { tokens }
import ../export/standalone
import ../export/styles
import ../helpers/style_rules { read_back }
import ./blocks { Content, Item }
import ./kinds { Kind }
import ./sample

fn warning_for(design: Design, typed: Str) -> Text? {
  banner = Block { ..design.blocks[1], content: Content { link: typed } }
  reason(design, banner, :button)?.describe(design)
}

test "a link is given the first reason that applies" {
  design = sample.page()
  for typed in ["", " ", "#", "\u{a0}#\u{200b}"] {
    expect warning_for(design, typed) == "This doesn't lead anywhere yet."
  }

  for typed in ["buy now", `#no\such`] {
    expect warning_for(design, typed)
      == "This isn't a web, mail or phone link, so it won't be exported."
  }

  for typed in ["#pricing", "#Pricing-6", "#pricing-60", "#topmost", "# top"] {
    expect warning_for(design, typed) == "There's no such block on the page."
  }

  expect warning_for(design, " #numbers-4 ") == "Numbers is hidden on Phone."
}

test "the top of the page is good, and so is anything outside it" {
  typed = each("#top", " #Top\u{200b}", "/gone.html#numbers-4", "example.com#x", "tel:5550100")
  expect warning_for(sample.page(), typed) is none
}

test "a hidden block is named as the outline has it, with each breakpoint where the link shows" {
  var design = sample.page()
  _ = design.duplicate(6)
  design.cascade.set(design.blocks[6].slot(:visibility), 0, settings.hidden)
  expect warning_for(design, "#pricing-6") is none
  expect warning_for(design, "#pricing-9") == "Pricing 2 is hidden on Desktop, Tablet and Phone."

  banner = design.blocks[1].slot(:visibility)
  design.cascade.set(banner, 1, settings.hidden)
  expect warning_for(design, "#pricing-9") == "Pricing 2 is hidden on Desktop."
  design.cascade.set(banner, 2, settings.shown)
  expect warning_for(design, "#pricing-9") == "Pricing 2 is hidden on Desktop and Phone."
  expect warning_for(design, "#banner-2") is none
}

expect find(Design()).is_empty()
expect find(sample.page()).is_empty()

// A plain model of a visitor, who has only the exported file. It doesn't know the kinds of block.
data Written { section: Text, is_in_menu: Bool, href: Text?, words: Text = "" }

fn links_in(page: Str) -> List<Written> {
  var found = List<Written>(), section = "", open: Written? = none
  for token in tokens(page) {
    match token {
      :start(tag) if tag.name == "section" => section = tag.get("id") else panic("it has an id")
      :start(tag) if tag.name == "a" => {
        href = tag.get("href").map(it => "{it}")
        open = Written { section, is_in_menu: tag.get("class") != "action", href }
      }
      :text(words) => if open.take() is some(link) {
        // Only Pricing's plans repeat a link, since `page_with_links` numbers a menu's words.
        worded = Written { ..link, words }
        if not found.has(worded) { found.push(worded) }
      }
      else => {}
    }
  }

  found
}

// Each link that a visitor can see and that does nothing, with the breakpoints if it's for
// reason 4.
fn found_by_visitors(design: Design) -> List<(Text, Text, List<Size>)> {
  screens = [1024, 640, 0].map(width => read_back(styles.layout_rules(design, :media), width))
  links_in(standalone.html(design)).filter_map(link => {
    href = link.href else ""
    var is_dead = false, hidden_on = List<Size>()
    for at, screen in screens {
      if screen.get((".{link.section}", "display")) == "none;" { continue }
      if link.is_in_menu and screen.get((".{link.section}", "--links-display")) == "none;" {
        continue
      }

      if href == "" { is_dead = true }
      if href.strip_prefix("#") is some(id) and id != "top" {
        display = screen.get((".{id}", "display"))
        if display != "block;" { is_dead = true }
        if display == "none;" { hidden_on.push(at) }
      }
    }

    if is_dead { some((link.section, link.words, hidden_on)) } else { none }
  })
}

type Aim = blank | hash | words | top | gone | site | block(u8) | first_block | last_block
data Link { has_words: Bool, aim: Aim }
data Toggle { is_for_links: Bool, at: u8, is_hidden: Bool }
data BlockLinks { kind: Kind, button: Link, items: List<Link>, toggles: List<Toggle> }

fn Aim.typed(self, page: [Block]) -> Text {
  match self {
    :blank => " "
    :hash => "#"
    :words => "buy now"
    :top => "#top"
    :gone => "#banner-0"
    :site => "example.com"
    :block(choice) => "#{page[choice % page.size].anchor()}"
    :first_block => " #{page[0].anchor()}"
    :last_block => "#{page[page.size - 1].anchor()}\u{200b}"
  }
}

// Every kind gets a button and items, even if it doesn't use them, as in a design from a file.
fn page_with_links(page_links: [BlockLinks]) -> Design {
  var design = Design()
  for wanted in reverse page_links { _ = design.insert(0, wanted.kind, Content {}) }
  page = copy design.blocks
  for position, wanted in page_links {
    var content = Content {
      button: if wanted.button.has_words { "Go" } else { " " },
      link: wanted.button.aim.typed(page),
    }

    for i, item in wanted.items {
      title = if item.has_words { "Link {i}" } else { " " }
      content.items.push(Item { title, text: item.aim.typed(page) })
    }

    design.set_content(page[position].id, content)
    for toggle in wanted.toggles {
      slot = page[position].slot(if toggle.is_for_links { :links } else { :visibility })
      design.cascade.set(
        slot,
        toggle.at % 3,
        if toggle.is_hidden { settings.hidden } else { settings.shown },
      )
    }
  }

  design
}

test "the list has just what visitors would find dead in the file, in its order" (
  page_links: List<BlockLinks>,
) {
  design = page_with_links(page_links)
  listed = find(design).map(link => {
    block = design.blocks[link.position]
    hidden_on: List<Size> = if link.reason is :hidden(_, breakpoints) { breakpoints } else { [] }
    ("{block.anchor()}", "{link.place.words(block)}", hidden_on)
  })

  expect listed == found_by_visitors(design)
}
