// The page that's there on a first visit. It has some overrides, to show how they flow.
import ./design { Design }
import ./kinds { Kind }
import ./settings { Setting }
import ./templates

const order: List<Kind> = [
  :navigation, :banner, :features, :numbers, :quotes, :pricing, :invitation, :footer,
]

table override_for(kind: Kind, setting: Setting, breakpoint: Str) -> Int? {
  _                                  | :gutter       | "Tablet" => 36
  _                                  | :gutter       | "Phone"  => 20
  :navigation                        | :links        | "Phone"  => settings.hidden
  :banner                            | :heading_size | "Tablet" => 44
  :banner                            | :gap          | "Tablet" => 32
  :banner                            | :alignment    | "Phone"  => settings.center
  :features or :numbers              | :columns      | "Tablet" => 2
  :pricing                           | :gap          | "Tablet" => 12
  :numbers                           | :visibility   | "Phone"  => settings.hidden
  :navigation or :numbers or :footer | _             | _        => none
  _                                  | :padding      | "Tablet" => 56
  _                                  | :columns      | "Phone"  => 1
  :banner                            | _             | _        => none
  _                                  | :heading_size | "Phone"  => 32
  _                                  | _             | _        => none
}

pub fn page() -> Design {
  var design = Design()
  design.title = "Halo, the sunrise lamp"
  for kind in order {
    _ = design.insert(design.blocks.size, kind, templates.content_for(kind))
  }

  for slot in design.slots() {
    for at in 0..design.cascade.count() {
      name = design.cascade.breakpoints[at].name
      if override_for(slot.kind, slot.setting, name) is some(value) {
        design.cascade.set(slot, at, value)
      }
    }
  }

  link_blocks(edit design)
  design
}

fn link_blocks(edit design: Design) {
  targets = [Kind.features, Kind.quotes, Kind.pricing].map(kind => link_to(design, kind))
  for block in copy design.blocks {
    var content = block.content
    if content.link == "#" { content.link = link_to(design, :pricing) }
    if block.kind is :navigation | :footer {
      for i, target in targets { content.items[i].text = target }
    }

    design.set_content(block.id, content)
  }
}

fn link_to(design: Design, kind: Kind) -> Text {
  block = design.blocks.first_where(it => it.kind == kind) else panic("the sample has every kind")
  "#{block.anchor()}"
}

test "the sample's features go from three columns to one, and its menu leads to its blocks" {
  design = page()
  columns = design.blocks[2].slot(:columns)
  expect [1280, 800, 390].map(width => design.cascade.value_at_width(columns, width)) == [3, 2, 1]
  expect design.blocks[0].content.items.map(it => it.text)
    == ["#features-3", "#quotes-5", "#pricing-6"]
}
