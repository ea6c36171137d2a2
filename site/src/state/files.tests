import test_tabs { css, open_tab }
import ../helpers/editor { click_all, outline_of, stream_of }
import ../rules/sample

with test_tabs

test "a design that was saved to a file opens again, after a blank page has replaced it" {
  tab = open_tab("/")
  tab.type("Gap", "100")
  click_all(tab, ["More", "Save the design to a file", "More", "Start a blank page", "Replace"])
  expect tab.is_visible("This page is empty. Drop in a banner to begin.")
  tab.add_file("mine.json", "application/json", tab.downloads()[0].body)
  tab.type(css("input[type=file]"), "mine.json")
  expect outline_of(tab).size == 8 and stream_of(tab, "gap") == ["100px", "32px", "32px"]
}

test "the page stays if the file is wrong, or if the person changes their mind" {
  tab = open_tab("/")
  tab.add_file("other.json", "application/json", `{"title": "Hi"}`)
  tab.type(css("input[type=file]"), "other.json")
  expect tab.is_visible("other.json isn't a design that Downstream saved.")
  click_all(tab, ["More", "Start a blank page", "Cancel"])
  expect outline_of(tab).size == 8 and tab.is_disabled("Undo")
}

test "a page with a title but no blocks isn't replaced without asking" {
  tab = open_tab("/")
  click_all(tab, ["More", "Start a blank page", "Replace"])
  tab.type("Title in the browser's tab", "Mine")
  click_all(tab, ["More", "Start from the sample"])
  expect tab.value("Title in the browser's tab") == "Mine" and tab.is_visible("Replace your page?")
}

test "any change to a blank page is asked about, however the page is replaced" {
  tab = open_tab("/")
  click_all(tab, ["More", "Start a blank page", "Replace", "Change breakpoints"])
  tab.click(each("Lagoon", "Typed", "Add", "Remove Phone", "Add Footer"))
  made = tab.stored(:local, "design")
  for choice in ["Start a blank page", "Start from the sample"] {
    click_all(tab, ["More", choice, "Cancel"])
  }

  tab.add_file("sample.json", "application/json", json.encode(sample.page()))
  tab.type(css("input[type=file]"), "sample.json")
  tab.click("Cancel")
  expect tab.stored(:local, "design") == made
}

test "a file with two Desktops is refused, unless it's of the first version, which is mended" {
  tab = open_tab("/")
  click_all(tab, ["More", "Save the design to a file"])
  twins = tab.downloads()[0].text().replace(`"Tablet"`, `"Desktop"`)
  tab.add_file("new.json", "application/json", twins)
  tab.type(css("input[type=file]"), "new.json")
  expect tab.is_visible("new.json isn't a design that Downstream saved.")
  tab.add_file("old.json", "application/json", twins.replace(`"stet_version":2,`, ""))
  tab.type(css("input[type=file]"), "old.json")
  tab.click("Replace")
  tab.reload()
  expect tab.texts(css(".breakpoint b")) == ["Desktop", "Unnamed", "Phone"]
  expect stream_of(tab, "gap") == ["64px", "32px", "32px"]
}

test "a page that a later version saved can be got back after an edit to the sample" {
  tab = open_tab("/")
  tab.click("Add Footer")
  saved = tab.stored(:local, "design") else panic("nothing was saved")
  later = saved.replace(`"stet_version":2`, `"stet_version":3`)
  tab.store(:local, "design", later)
  tab.reload()
  expect tab.has_text(css(".top-bar"), "couldn't be read")
  click_all(tab, ["Lagoon", "More", "Save the unreadable page to a file"])
  expect tab.downloads()[0].text() == later
}

test "text that can't be read can always go to a file, whatever has been done since" {
  tab = open_tab("/")
  tab.click("More")
  expect not tab.is_visible("Save the unreadable page to a file")
  tab.press("escape")
  damaged = `{"title":"Tromsø","casc`
  tab.store(:local, "design", damaged)
  for step in each("", "reload", "edit", "reload edit edit", "edit reload edit").words() {
    if step == "reload" { tab.reload() } else { tab.click("Add Footer") }
  }

  click_all(tab, ["More", "Save the unreadable page to a file"])
  expect tab.downloads()[0].text() == damaged
}

test "a blank page takes a dropped block, and exports with no queries" {
  tab = open_tab("/")
  click_all(tab, ["More", "Start a blank page", "Replace"])
  tab.drag("Add Banner", css(".blank"))
  expect outline_of(tab) == ["Banner"]
  tab.click("Export")
  tab.click("Overrides")
  expect tab.is_visible("No narrower width overrides anything.")
  tab.click("Download index.html")
  expect not tab.downloads()[0].text().contains("@media")
}
