import test_tabs { BrowserTab, css, in_row }
import ../helpers/editor { click_all, enter, open_in_window, origin_of, outline_of, stream_of }

with test_tabs

// The words of every block, and those in one field.
fn words_of(tab: BrowserTab, field: Str) -> (List<Text>, Text) {
  (tab.texts(css(".page")), tab.value(field))
}

// Each field is emptied, and then the button makes the editor put other words there.
test "wherever Undo and Redo are pressed, the page and its fields only get words that they've had" {
  (field, button) = each(
    (in_row("Plan 1", "Price"), "Remove Plan 1"),
    (in_row("Plan 1", "Name"), "Move Plan 2 up"),
    ("Heading", "Undo"),
    ("Title in the browser's tab", "Undo"),
    ("Preview width", "Edit Phone"),
    (css("input.named.at-1"), "Remove Tablet"),
    ("Phone goes up to", "Edit Phone"),
    ("New breakpoint goes up to", "Edit Phone"),
  )
  tab = open_in_window(1440, 900)
  click_all(tab, ["Select Pricing", "Content", "Change breakpoints"])
  var had = [words_of(tab, field)].list()
  for key in ["ctrl+a", "backspace"] { tab.press_in(field, key) }
  had.push(words_of(tab, field))
  tab.click(button)
  had.push(words_of(tab, field))
  tab.click(each(field, "Export"))
  for key in ["ctrl+z", "ctrl+y", "ctrl+z", "ctrl+z", "ctrl+shift+z"] {
    tab.press(key)
    (page, text) = words_of(tab, field)
    expect had.any(it => it.0 == page) and had.any(it => it.1 == text)
  }
}

test "in any field, Ctrl+Z takes back what's just been typed, and its redo brings that back" {
  (opener, field) = each(
    ("Layout", "Gap in pixels"),
    ("Layout", "Preview width"),
    ("Layout", "Title in the browser's tab"),
    ("Content", "Text"),
    ("Content", "Button's link"),
    ("Change breakpoints", "Name of Phone"),
    ("Change breakpoints", "New breakpoint's name"),
  )
  tab = open_in_window(1440, 900)
  click_all(tab, ["Lagoon", opener])
  before = tab.value(field)
  for key in ["ctrl+end", "1", "2"] { tab.press_in(field, key) }
  for redo in ["ctrl+shift+z", "ctrl+y"] {
    tab.press("ctrl+z")
    expect tab.value(field) == before and tab.attribute("Lagoon", "aria-pressed") == "true"
    tab.press(redo)
    expect tab.value(field) == "{before}12"
  }
}

test "typing goes on from the same place after Ctrl+Z" {
  tab = open_in_window(1440, 900)
  tab.click("Content")
  for key in ["home", "right", "x", "ctrl+z", "h"] { tab.press_in("Button", key) }
  expect tab.value("Button") == "Thry it for 60 nights"
}

test "a number that Ctrl+Z brings back is sent as a typed one is" {
  tab = open_in_window(1440, 900)
  tab.click("Edit Phone")
  enter(tab, "Gap in pixels", "10")
  for key in ["ctrl+z", "tab"] { tab.press(key) }
  expect stream_of(tab, "gap")[2] == "32px" and origin_of(tab, "gap") == "Repeats Tablet"
}

test "in a field of words, Ctrl+Z undoes the design's last step, even if that added its block" {
  tab = open_in_window(1440, 900)
  click_all(tab, ["Content", "Add Quotations", "Heading"])
  tab.press("ctrl+z")
  expect outline_of(tab).size == 8
  tab.press("ctrl+shift+z")
  expect outline_of(tab)[1..3] == ["Banner", "Quotations 2"]
}

test "in a number's field, Ctrl+Z goes back an Enter at a time, and leaves the design alone" {
  tab = open_in_window(1440, 900)
  tab.click("Lagoon")
  for number in ["10", "20"] { enter(tab, "Gap in pixels", number) }
  for expected in ["10", "64", "64"] {
    tab.press("ctrl+z")
    expect tab.value("Gap in pixels") == expected and stream_of(tab, "gap")[0] == "20px"
    expect tab.attribute("Lagoon", "aria-pressed") == "true"
  }

  tab.press("enter")
  expect stream_of(tab, "gap")[0] == "64px" and origin_of(tab, "gap") == "Set here"
}

test "Ctrl+Z doesn't put a price that was emptied into the plan that took its place" {
  tab = open_in_window(1440, 900)
  click_all(tab, ["Select Pricing", "Content"])
  for key in ["ctrl+a", "backspace"] { tab.press_in(in_row("Plan 1", "Price"), key) }
  tab.click(each("Remove Plan 1", "Move Plan 2 up"))
  tab.click("Heading")
  for key in ["ctrl+z", "ctrl+shift+z"] {
    tab.press(key)
    expect tab.texts(css(".pricing .amount")) == ["$139", "$239"]
  }
}

test "Ctrl+Z doesn't join an old address to one that was picked, and still takes back typing" {
  tab = open_in_window(1440, 900)
  click_all(tab, ["Select Navigation", "Content"])
  address = in_row("Link 1", "Leads to")
  for key in ["ctrl+a", "backspace"] { tab.press_in(address, key) }
  tab.click("#invitation-7")
  tab.press("ctrl+z")
  expect tab.value(address) == "#features-3"
  click_all(tab, ["Select Banner", "Heading"])
  for key in ["end", "space", "n", "o", "w"] { tab.press(key) }
  expect tab.value("Heading") == "Wake up to your own sunrise now"
  tab.press("ctrl+z")
  expect tab.texts(css(".banner h1")) == ["Wake up to your own sunrise"]
}
