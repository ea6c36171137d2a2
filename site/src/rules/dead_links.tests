import ./blocks { Content }
import ./sample

fn warning_for(design: Design, typed: Str) -> Text? {
  banner = Block { ..design.blocks[1], content: Content { link: typed } }
  reason(design, banner, :button)?.describe(design)
}

test "a link is given the first reason that applies" {
  design = sample.page()
  for typed in ["", " ", "#", "\u{a0}#\u{200b}"] {
    expect warning_for(design, typed) == "This doesn't lead anywhere yet."
  }

  for typed in ["buy now", `#no\such`] {
    expect warning_for(design, typed)
      == "This isn't a web, mail or phone link, so it won't be exported."
  }

  for typed in ["#pricing", "#Pricing-6", "#pricing-60", "#topmost", "# top"] {
    expect warning_for(design, typed) == "There's no such block on the page."
  }

  expect warning_for(design, " #numbers-4 ") == "Numbers is hidden on Phone."
}

test "the top of the page is good, and so is anything outside it" {
  typed = each("#top", " #Top\u{200b}", "/gone.html#numbers-4", "example.com#x", "tel:5550100")
  expect warning_for(sample.page(), typed) is none
}

test "a hidden block is named as the outline has it, with each breakpoint where the link shows" {
  var design = sample.page()
  _ = design.duplicate(6)
  design.cascade.set(design.blocks[6].slot(:visibility), 0, settings.hidden)
  expect warning_for(design, "#pricing-6") is none
  expect warning_for(design, "#pricing-9") == "Pricing 2 is hidden on Desktop, Tablet and Phone."

  banner = design.blocks[1].slot(:visibility)
  design.cascade.set(banner, 1, settings.hidden)
  expect warning_for(design, "#pricing-9") == "Pricing 2 is hidden on Desktop."
  design.cascade.set(banner, 2, settings.shown)
  expect warning_for(design, "#pricing-9") == "Pricing 2 is hidden on Desktop and Phone."
  expect warning_for(design, "#banner-2") is none
}
