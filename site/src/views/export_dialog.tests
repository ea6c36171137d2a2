import test_tabs { css, open_tab }

with test_tabs

test "a repeat is listed as left out, and isn't in the file that's downloaded" {
  tab = open_tab("/")
  tab.click("Select Feature row")
  tab.click("Edit Phone")
  tab.click("Columns: 2")
  tab.click("Export")
  tab.click("Download index.html")
  [file] = tab.downloads() else panic("there should be one download")

  // The sample has 18 overrides on Tablet and 19 on Phone, and one of those is now a repeat.
  expect tab.texts(css(".stats dd"))
    == ["36", "1", "{(F64(file.body.size) / 1000.0).to_fixed(1)} kB"]
  rows = tab.texts(css("tbody tr")).filter(row => not row.is_empty())
  expect rows[..2]
    == ["Phone Feature row Columns 2 → 2 Left out", "Tablet Navigation Sides 56px → 36px Written"]

  page = file.text()
  [_, tablet, phone] = page.split_text("@media").list() else panic("there should be two queries")
  expect tablet.starts_with(" (max-width: 1023px)") and phone.starts_with(" (max-width: 639px)")
  expect tablet.contains(".features-3 \{\n    --columns: 2;")
  expect phone.contains(".features-3 \{\n    padding-inline: 20px;\n    --heading-size: 32px;\n  }")
  expect (tablet + phone).lines().count(line => line.ends_with(";")) == 36
}

test "the dialog shows the rules and the file, and closes" {
  tab = open_tab("/")
  tab.click("Export")
  tab.click("Layout rules")
  expect tab.has_text(css(".part"), ".navigation-1")
  tab.click("Whole file")
  expect tab.has_text(css(".part"), "Halo, the sunrise lamp")
  tab.click("Close")
  expect tab.count(css(".part")) == 0
}
