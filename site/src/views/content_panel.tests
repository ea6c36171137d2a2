import test_tabs { css, open_tab }

with test_tabs

test "words are shared by every width, and each field's typing is one step to undo" {
  tab = open_tab("/")
  tab.click("Edit Phone")
  tab.double_click(css(".banner h1"))
  tab.type("Heading", "<b>Hi")
  tab.type("Button", "Go")
  tab.click("Edit Desktop")
  expect tab.texts(css(".banner h1, .banner a")) == ["<b>Hi", "Go"]
  tab.click("Undo")
  expect tab.texts(css(".banner h1, .banner a")) == ["<b>Hi", "Try it for 60 nights"]
  expect tab.value("Button") == "Try it for 60 nights"
}

test "features are added, moved, removed and reworded" {
  tab = open_tab("/")
  tab.click("Select Feature row")
  tab.click("Content")
  tab.click("Add a feature")
  tab.click("Move Feature 4 up")
  tab.click("Remove Feature 1")
  tab.type(css("[aria-label='Feature 3'] input"), "Owls")
  expect tab.texts(css(".features h3")) == ["An easy dusk", "New feature", "Owls"]
}

test "a link that wouldn't work is pointed out" {
  tab = open_tab("/")
  tab.click("Content")
  expect tab.count(css(".problem")) == 0
  tab.type("Button's link", "#x")
  expect tab.texts(css(".problem")) == ["There's no such block on the page."]
  tab.type("Button's link", "data:x")
  expect tab.has_text(css(".problem"), "won't be exported")
}
