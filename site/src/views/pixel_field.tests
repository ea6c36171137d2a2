import test_tabs { css, open_tab }
import ../helpers/editor { enter, origin_of, pixel_fields }

with test_tabs

test "every field for pixels takes a whole number, with or without px" {
  unit = each("", "px", " px ")
  tab = open_tab("/")
  tab.click("Change breakpoints")
  for (field, number, shown) in pixel_fields {
    expect not tab.has_text(css(".editor"), shown)
    enter(tab, field, "{number}{unit}")
    expect tab.has_text(css(".editor"), shown) and tab.count(css(".toast")) == 0
  }
}

test "the inherited number with px after it is no more an override than it is without" {
  tab = open_tab("/")
  tab.click("Edit Phone")
  enter(tab, "Top and bottom in pixels", each("56", "56px"))
  expect origin_of(tab, "padding") == "From Tablet" and tab.is_disabled("Undo")
  expect tab.value("Top and bottom in pixels") == "56"
}
