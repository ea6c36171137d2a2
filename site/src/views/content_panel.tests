import test_tabs { becomes_true, css, open_tab }
import ../helpers/editor { click_all }

with test_tabs

test "words are shared by every width, and each field's typing is one step to undo" {
  tab = open_tab("/")
  tab.click("Edit Phone")
  tab.double_click(css(".banner h1"))
  tab.type("Heading", "<b>Hi")
  tab.type("Button", "Go")
  tab.click("Edit Desktop")
  expect tab.texts(css(".banner h1, .banner a")) == ["<b>Hi", "Go"]
  tab.click("Undo")
  expect tab.texts(css(".banner h1, .banner a")) == ["<b>Hi", "Try it for 60 nights"]
  expect tab.value("Button") == "Try it for 60 nights"
}

test "features are added, moved, removed and reworded" {
  tab = open_tab("/")
  tab.click("Select Feature row")
  tab.click("Content")
  tab.click("Add a feature")
  tab.click("Move Feature 4 up")
  tab.double_click("Remove Feature 1")
  tab.type(css("[aria-label='Feature 3'] input"), "Owls")
  expect tab.texts(css(".features h3")) == ["An easy dusk", "New feature", "Owls"]
}

test "a link that wouldn't work is pointed out" {
  tab = open_tab("/")
  tab.click("Content")
  expect tab.count(css(".problem")) == 0
  tab.type("Button's link", "#x")
  expect tab.texts(css(".problem")) == ["There's no such block on the page."]
  tab.type("Button's link", "data:x")
  expect tab.has_text(css(".problem"), "won't be exported")
}

test "a link to a hidden block is pointed out, unless the link is hidden there too" {
  tab = open_tab("/")
  click_all(tab, ["Select Pricing", "Edit Phone", "Visibility: Hidden", "Edit Desktop"])
  click_all(tab, ["Select Navigation", "Content"])
  expect tab.texts(css(".problem")) == ["Pricing is hidden on Phone."]
  tab.type("Button's link", "#top")
  expect tab.count(css(".problem")) == 0
  tab.click("Select Footer")
  expect tab.texts(css("[aria-label='Link 3'] .problem")) == ["Pricing is hidden on Phone."]
}

// A gray BMP file that's 2400 pixels by 4.
fn wide_picture() -> List<u8> {
  var bytes = concat(["BM"])
  for word in [54 + 2400 * 4 * 3, 0, 54, 40, 2400, 4, 0x18_0001, 0, 0, 0, 0, 0, 0] {
    bytes.put_le32(u32(word))
  }

  bytes.grow_by(2400 * 4 * 3, 128)
  bytes
}

test "a picture goes inside the export, and a file that isn't one is refused" {
  tab = open_tab("/")
  tab.click("Content")
  tab.add_file("notes.png", "image/png", "not a picture")
  tab.add_file("lamp.bmp", "image/bmp", wide_picture())
  tab.drop_files(css(".drop"), ["notes.png", "lamp.bmp"])
  expect becomes_true(10s, () => tab.count(css(".banner img")) == 1)
  expect tab.has_text(css(".toast"), "notes.png couldn't be read")
  tab.type("What the picture shows", "Fog")
  click_all(tab, ["Export", "Download index.html"])
  page = tab.downloads()[0].text()
  expect page.contains(`<img src="data:image/webp;base64,`) and page.contains(`alt="Fog"`)
}

test "a quotation shows each of its fields, on the background that was chosen" {
  tab = open_tab("/")
  click_all(tab, ["Select Quotations", "Content", "Remove Quotation 2", "Dark"])
  tab.type("Who said it", "Al")
  tab.type("Who they are", "Vet")
  tab.type("What they said", "Yes")
  expect tab.texts(css(".quotes.tone-night .tile > *")) == ["Yes", "Al", "Vet"]
}

test "a link can be picked from the page's blocks" {
  tab = open_tab("/")
  tab.click("Content")
  tab.type("Button's link", "#f")
  expect tab.texts(css("[role=option]")) == ["#features-3", "#footer-8"]
  tab.click("#footer-8")
  expect tab.value("Button's link") == "#footer-8" and tab.count(css(".problem")) == 0
}
