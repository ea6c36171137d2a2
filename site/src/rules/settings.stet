// The things about a block that can differ from one width to another. Each value is a whole
// number, which is a size in pixels, a count, or the position of a choice.

pub type Measure = pixels | count | visibility | alignment | order

// No two settings share a CSS property, so a style rule for one can't disturb another.
pub table Setting | label: Str       | property: Str       | measure: Measure | least: Int | most: Int {
  visibility      | "Visibility"     | "display"           | :visibility      | 0          | 1
  columns         | "Columns"        | "--columns"         | :count           | 1          | 4
  gap             | "Gap"            | "--gap"             | :pixels          | 0          | 120
  padding         | "Top and bottom" | "padding-block"     | :pixels          | 0          | 200
  gutter          | "Sides"          | "padding-inline"    | :pixels          | 0          | 120
  heading_size    | "Heading size"   | "--heading-size"    | :pixels          | 16         | 96
  text_size       | "Text size"      | "font-size"         | :pixels          | 12         | 28
  alignment       | "Alignment"      | "text-align"        | :alignment       | 0          | 2
  picture         | "Picture"        | "--picture-display" | :visibility      | 0          | 1
  order           | "Order"          | "--picture-order"   | :order           | 0          | 1
  links           | "Links"          | "--links-display"   | :visibility      | 0          | 1
}

claim every a: Setting {
  every b: Setting { a == b or a.property != b.property }
}

pub const shown = 0
pub const hidden = 1
pub const left = 0
pub const center = 1
pub const words_first = 0

pub fn Setting.allows(self, value: Int) -> Bool { @least <= value <= @most }

// A value as the inspector words it.
pub fn Setting.describe(self, value: Int) -> Text {
  require @allows(value)

  match @measure {
    :pixels => "{value}px"
    :count => "{value}"
    :visibility => ["Shown", "Hidden"][value]
    :alignment => ["Left", "Center", "Right"][value]
    :order => ["Words first", "Picture first"][value]
  }
}

// A value as a style sheet spells it.
pub fn Setting.css_value(self, value: Int) -> Text {
  require @allows(value)

  match @measure {
    :pixels => "{value}px"
    :count => "{value}"
    :visibility => ["block", "none"][value]
    :alignment => ["left", "center", "right"][value]
    :order => ["1", "-1"][value]
  }
}

test "two values are written alike only if they're equal" (setting: Setting) {
  var written = Set<Text>()
  for value in setting.least..=setting.most { written.add(setting.css_value(value)) }
  expect written.size == setting.most - setting.least + 1
}
