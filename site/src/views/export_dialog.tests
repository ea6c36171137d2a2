import json
import test_tabs { BrowserTab, css, open_tab, role, wait }
import ../helpers/editor { click_all, enter, last_toast, open_in_window, open_page }
import ../rules/blocks { Content, Item }
import ../rules/kinds { Kind }
import ../rules/sample

with test_tabs

test "a repeat is listed as left out, and isn't in the file that's downloaded" {
  tab = open_tab("/")
  tab.click("Select Feature row")
  tab.click("Edit Phone")
  tab.click("Columns: 2")
  tab.click("Export")
  tab.click("Overrides")
  tab.click("Download index.html")
  [file] = tab.downloads() else panic("there should be one download")

  // The sample has 18 overrides on Tablet and 19 on Phone, and one of those is now a repeat.
  expect tab.texts(css(".stats dd"))
    == ["36", "1", "{(F64(file.body.size) / 1000.0).to_fixed(1)} kB"]
  rows = tab.texts(css("tbody tr")).filter(row => not row.is_empty())
  expect rows[..2]
    == ["Phone Feature row Columns 2 → 2 Left out", "Tablet Navigation Sides 56px → 36px Written"]

  page = file.text()
  [_, tablet, phone] = page.split_text("@media").list() else panic("there should be two queries")
  expect tablet.starts_with(" (max-width: 1023px)") and phone.starts_with(" (max-width: 639px)")
  expect tablet.contains(".features-3 \{\n    --columns: 2;")
  expect phone.contains(".features-3 \{\n    padding-inline: 20px;\n    --heading-size: 32px;\n  }")
  expect (tablet + phone).lines().count(line => line.ends_with(";")) == 36
}

fn download(tab: BrowserTab) -> Text {
  click_all(tab, ["Export", "Download index.html", "Close"])
  tab.downloads().last()?.text() else panic("nothing was downloaded")
}

test "an override adds just its own line to the file, and clearing it gives the first file back" {
  tab = open_in_window(1440, 900)
  first = download(tab)
  tab.click("Edit Phone")
  enter(tab, "Gap in pixels", "10")
  second = download(tab)
  expect first.size == 11_546 and second.size == 11_563
  expect second.replace("    --gap: 10px;\n", "") == first
  tab.click("Clear Gap")
  expect download(tab) == first
}

test "the dialog shows the rules and the file, and closes" {
  tab = open_tab("/")
  tab.click("Export")
  tab.click("Layout rules")
  expect tab.has_text(css(".part"), ".navigation-1")
  tab.click("Whole file")
  expect tab.has_text(css(".part"), "Halo, the sunrise lamp")
  tab.click("Close")
  expect tab.count(css(".part")) == 0
}

const nowhere = "This doesn't lead anywhere yet."
const missing = "There's no such block on the page."

fn set_on(tab: BrowserTab, breakpoint: Str, block: Str, choice: Str) {
  tab.click("Select {block}")
  tab.click("Edit {breakpoint}")
  click_all(tab, ["Layout", choice])
}

// Opens Export, checks that its count agrees with its list, and closes it again.
fn listed(tab: BrowserTab) -> List<Text> {
  tab.click("Export")
  rows = tab.texts(css(".dead-links tbody tr")).filter(row => not row.is_empty())
  verdict: Text = match rows.size {
    0 => "No links are dead."
    1 => "1 link is dead."
    else => "{rows.size} links are dead."
  }

  expect tab.is_visible(verdict)
  tab.click("Close")
  rows
}

test "the sample has no dead links, though Numbers is hidden on Phone" {
  tab = open_tab("/")
  expect listed(tab).is_empty()
  click_all(tab, ["Export", "Dead links"])
  expect tab.is_visible("There's nothing to mend.")
}

test "deleting Pricing leaves four dead links, which are downloaded as they are" {
  tab = open_tab("/")
  click_all(tab, ["Select Pricing", "Delete from every width"])
  expect listed(tab) == [
    "Navigation Pricing {missing}",
    "Navigation Order {missing}",
    "Banner Try it for 60 nights {missing}",
    "Footer Pricing {missing}",
  ]

  click_all(tab, ["Export", "Download index.html", "Close", "Undo"])
  var design = sample.page()
  design.remove(6)
  page = tab.downloads()[0].text()
  expect page == standalone.html(design)
  expect page.split_text(`href="#pricing-6"`).list().size - 1 == 4
  expect listed(tab).is_empty()
}

test "a link to a hidden block is listed only if the link shows there" {
  tab = open_tab("/")
  set_on(tab, "Phone", "Pricing", "Visibility: Hidden")
  expect listed(tab) == [
    "Navigation Order Pricing is hidden on Phone.",
    "Banner Try it for 60 nights Pricing is hidden on Phone.",
    "Footer Pricing Pricing is hidden on Phone.",
  ]

  click_all(tab, ["Select Banner", "Content"])
  expect tab.texts(css(".problem")) == ["Pricing is hidden on Phone."]
  set_on(tab, "Phone", "Banner", "Visibility: Hidden")
  set_on(tab, "Tablet", "Footer", "Links: Hidden")
  expect listed(tab) == ["Navigation Order Pricing is hidden on Phone."]
}

test "a block that inherits being hidden counts as hidden" {
  tab = open_tab("/")
  set_on(tab, "Tablet", "Pricing", "Visibility: Hidden")
  expect listed(tab) == [
    "Navigation Pricing Pricing is hidden on Tablet.",
    "Navigation Order Pricing is hidden on Tablet and Phone.",
    "Banner Try it for 60 nights Pricing is hidden on Tablet and Phone.",
    "Footer Pricing Pricing is hidden on Tablet and Phone.",
  ]

  set_on(tab, "Phone", "Pricing", "Visibility: Shown")
  expect listed(tab) == [
    "Navigation Pricing Pricing is hidden on Tablet.",
    "Navigation Order Pricing is hidden on Tablet.",
    "Banner Try it for 60 nights Pricing is hidden on Tablet.",
    "Footer Pricing Pricing is hidden on Tablet.",
  ]
}

test "a link isn't listed if it has no words, or shows at no width" {
  tab = open_tab("/")
  click_all(tab, ["More", "Start a blank page", "Replace"])
  click_all(tab, ["Add Navigation", "Add Banner", "Add Footer"])
  navigation = ["Features", "Reviews", "Pricing", "Order"].map(it => "Navigation {it} {nowhere}")
  footer = ["Features", "Reviews", "Pricing"].map(it => "Footer {it} {nowhere}")
  expect listed(tab) == navigation + ["Banner Try it for 60 nights {nowhere}"] + footer
  click_all(tab, ["Select Banner", "Content"])
  tab.type("Button", "")
  expect listed(tab) == navigation + footer
  set_on(tab, "Desktop", "Footer", "Visibility: Hidden")
  expect listed(tab) == navigation
  set_on(tab, "Phone", "Footer", "Visibility: Shown")
  expect listed(tab) == navigation + footer
}

test "the link that the plans share is listed once, and not at all without them" {
  tab = open_tab("/")
  click_all(tab, ["Select Pricing", "Content"])
  tab.type("Button's link", "buy now")
  expect listed(tab)
    == ["Pricing Order now This isn't a web, mail or phone link, so it won't be exported."]
  click_all(tab, ["Remove Plan 3", "Remove Plan 2", "Remove Plan 1"])
  expect listed(tab).is_empty()
}

// Opens the sample, with this many dead links in its footer.
fn with_long_menu(count: Size) -> BrowserTab {
  var design = sample.page()
  design.set_content(8, Content {
    items: List.filled_by(count, i => Item { title: "Page {i + 1}" }),
  })

  tab = open_in_window(1280, 720)
  tab.store(:local, "design", json.encode(design))
  tab
}

fn is_inside(tab: BrowserTab, inner: Str, outer: Str) -> Bool {
  (box, frame) = (tab.bounding_box(inner), tab.bounding_box(outer))
  frame.y <= box.y and box.y + box.height <= frame.y + frame.height
}

test "the count and Download stay in sight, however long the list is" {
  tab = with_long_menu(300)
  tab.click("Export")
  expect tab.is_visible("300 links are dead.")
  expect is_inside(tab, css("#link-verdict"), css(".export"))
  expect is_inside(tab, "Download index.html", css(".export"))
  box = tab.bounding_box(css(".export"))
  expect box.y >= 0.0 and box.y + box.height <= 720.0
}

test "long words and reasons aren't cut off" {
  tab = open_in_window(700, 720)
  tab.click("Content")
  tab.type("Button", "Sunrise".repeat(9))
  tab.type("Button's link", "buy now")
  tab.click("Export")
  expect not tab.overflows_horizontally(css(".export, .dead-links, .dead-links td"))
}

fn address_of(item: Int) -> Text { css("[aria-label='Link {item}'] [role=combobox]") }

test "choosing an entry leads to its address, where it can be mended" {
  tab = open_tab("/")
  click_all(tab, ["Select Pricing", "Delete from every width", "Export", "Mend Pricing in Footer"])
  expect tab.count(css(".export")) == 0 and tab.texts(css(".inspector h2")) == ["Footer"]
  expect tab.is_focused(address_of(3)) and tab.texts(css(".problem")) == [missing]
  tab.type(address_of(3), "#top")
  expect tab.count(css(".problem")) == 0
  expect listed(tab).size == 3
}

test "an entry can be chosen by keys alone, which changes nothing and leaves nothing to undo" {
  set_time_limit(2m)
  tab = with_long_menu(40)
  saved = tab.stored(:local, "design")
  tab.press("e")
  tab.focus(role(:tab, "Dead links"))
  for _ in 0..50 {
    if not tab.is_focused("Mend Page 40 in Footer") { tab.press("tab") }
  }

  tab.press(each("enter", "space"))
  expect tab.is_focused(address_of(40))
  expect tab.stored(:local, "design") == saved and tab.is_disabled("Undo")
}

test "the chosen address and its warning are in sight, even where the inspector wasn't" {
  tab = with_long_menu(12)
  if each(false, true) {
    tab.resize(390, 720)
    tab.click("Whole page")
  }

  // The second time, the block is already selected, and the field is above those in sight.
  for item in [6, 1] {
    tab.click("Export")
    tab.click("Mend Page {item} in Footer")
    expect tab.is_focused(address_of(item))
    expect is_inside(tab, css("[aria-label='Link {item}'] .link-field"), css(".inspector"))
  }
}

test "a button's entry leads to the button's link, from anywhere in its row, by one click or two" {
  tab = open_in_window(1280, 720)
  click_all(tab, ["Add Navigation", "Select Numbers", "Export"])
  saved = tab.stored(:local, "design")
  row = css(".dead-links tr:has([aria-label='Mend Order in Navigation 2'])")
  if each(false, true) { tab.double_click(row) } else { tab.click(row) }
  expect tab.texts(css(".inspector h2")) == ["Navigation 2"] and tab.is_focused("Button's link")
  expect tab.stored(:local, "design") == saved
}

test "the toast about a deleted block doesn't cover the chosen address" {
  tab = open_tab("/")
  click_all(tab, ["Select Pricing", "Delete from every width"])
  tab.resize(390, 800)
  click_all(tab, ["Export", "Mend Order in Navigation"])
  field = tab.bounding_box("Button's link")
  expect field.y + field.height <= tab.bounding_box(css(".toast")).y
}

test "the focus doesn't go back to the field that Export was opened from" {
  tab = open_tab("/")
  click_all(tab, ["Add Footer", "Content"])
  tab.type("Brand name", "Dawn")
  tab.press("ctrl+k")
  tab.click(css("[role=option]", showing: "Export the page"))
  tab.click("Mend Reviews in Footer 2")
  expect tab.is_focused(address_of(2))
}

fn cramped_rows(tab: BrowserTab) -> List<Text> {
  tab.texts(css(".cramped-blocks tbody tr")).filter(row => not row.is_empty())
}

fn open_part(tab: BrowserTab) -> List<Text> {
  tab.texts(css(".export [role=tab][aria-selected=true]"))
}

test "Export opens on what's cramped, if anything is and no link is dead" {
  tab = open_tab("/")
  tab.click("Export")
  expect tab.is_visible("No blocks are cramped.") and open_part(tab) == ["Overrides"]
  tab.click("Close")
  set_on(tab, "Phone", "Numbers", "Visibility: Shown")
  tab.click("Export")
  expect tab.is_visible("1 block is cramped.") and open_part(tab) == ["Cramped"]
  expect cramped_rows(tab) == ["Numbers Phone Columns (1), Heading size (33px)"]
  tab.click("Download index.html")
  expect tab.downloads().size == 1
  click_all(tab, ["Close", "Select Pricing", "Delete from every width", "Export"])
  expect tab.is_visible("1 block is cramped.") and open_part(tab) == ["Dead links"]
}

test "one block of each kind is listed in order, and is fitted while Export stays open" {
  tab = open_page(Kind.all)
  tab.resize(1280, 1200)
  click_all(tab, ["Export", "Cramped"])
  expect tab.is_visible("8 blocks are cramped.")
  expect cramped_rows(tab) == [
    "Navigation Phone Sides (24px), Heading size (24px)",
    "Banner Tablet Heading size (38px)",
    "Banner Phone Sides (24px), Columns (1), Heading size (16px)",
    "Feature row Tablet Columns (2)",
    "Feature row Phone Sides (24px), Columns (1), Heading size (24px)",
    "Quotations Phone Sides (24px), Columns (1), Heading size (24px)",
    "Numbers Tablet Columns (2)",
    "Numbers Phone Sides (24px), Columns (1), Heading size (24px)",
    "Pricing Tablet Columns (2)",
    "Pricing Phone Sides (24px), Columns (1), Heading size (24px)",
    "Call to action Phone Sides (24px), Heading size (24px)",
    "Footer Phone Sides (24px), Heading size (24px)",
  ]

  tab.click(css(".export button", text: "Fit page"))
  expect last_toast(tab) == "Added 22 overrides. No settings are still cramped."
  expect tab.is_visible("No blocks are cramped.") and tab.is_visible("There's nothing to fit.")
  expect tab.texts(css(".stats dd"))[..2] == ["22", "0"]
  click_all(tab, ["Close", "Undo", "Export"])
  expect tab.is_visible("8 blocks are cramped.")
}

test "Download stays in sight under a long list of cramped blocks, and clear of Fit's toasts" {
  tab = open_page(Kind.all)
  tab.resize(1280, 720)
  click_all(tab, ["Export", "Cramped"])
  box = tab.bounding_box(css(".export"))
  expect box.y >= 0.0 and box.y + box.height <= 720.0
  expect is_inside(tab, css("#cramped-verdict"), css(".export"))
  expect is_inside(tab, "Download index.html", css(".export"))
  for _ in 0..3 { tab.click(css(".export button", text: "Fit page")) }
  toasts = tab.bounding_boxes(css(".toast"))
  download = tab.bounding_box("Download index.html")
  expect toasts.size == 3 and toasts.all(it => it.y + it.height <= download.y)
}

test "all of Export's tabs fit on a phone" {
  tab = open_page(Kind.all)
  tab.resize(390, 720)
  click_all(tab, ["Export", "Cramped"])
  expect not tab.overflows_horizontally(css(".export, .parts, .cramped-blocks"))
  expect is_inside(tab, "Download index.html", css(".export"))
}

test "choosing a cramped entry leads to its first setting, by one click or two, or by a key" {
  tab = open_in_window(1280, 720)
  set_on(tab, "Phone", "Numbers", "Visibility: Shown")
  click_all(tab, ["Edit Desktop", "Select Banner", "Content", "Export"])
  saved = tab.stored(:local, "design")
  row = css(".cramped-blocks tr:has([aria-label='Mend Numbers on Phone'])")
  match each("click", "double click", "enter") {
    "click" => tab.click(row)
    "double click" => tab.double_click(row)
    else => tab.press_in("Mend Numbers on Phone", "enter")
  }

  expect tab.count(css(".export")) == 0 and tab.texts(css(".inspector h2")) == ["Numbers"]
  expect tab.value("Preview width") == "320" and tab.is_focused("Columns: 2")
  expect tab.stored(:local, "design") == saved
}

test "the chosen setting, its warning and its block are in sight, even where the inspector wasn't" {
  set_time_limit(2m)
  tab = open_page([:banner, :features, :quotes, :footer])
  tab.resize(each(1280, 390), 720)
  if tab.is_visible("Whole page") { tab.click("Whole page") }
  for (entry, width, setting, control) in [
    ("Quotations on Phone", "320", "gutter", "Sides in pixels"),
    ("Banner on Tablet", "640", "heading_size", "Heading size in pixels"),
    ("Feature row on Tablet", "640", "columns", "Columns: 3"),
    ("Feature row on Phone", "320", "gutter", "Sides in pixels"),
  ] {
    click_all(tab, ["Export", "Cramped", "Mend {entry}"])
    wait(1s)
    expect tab.value("Preview width") == width and tab.is_focused(control)
    expect is_inside(tab, css("#setting-{setting}"), css(".inspector"))
    [heading, field, block, frame] = [
      css(".scope"),
      control,
      css(".slot.selected"),
      css(".scroller"),
    ].map(it => tab.bounding_box(it)) else panic("there are four")
    expect heading.y + heading.height <= field.y
    expect block.y < frame.y + frame.height and frame.y < block.y + block.height
  }
}

test "the focus goes to the cramped setting, and not back to the field that Export was opened from" {
  tab = open_page([:features])
  tab.type("Gap in pixels", "30")
  tab.press("ctrl+k")
  tab.click(css("[role=option]", showing: "Export the page"))
  tab.click("Mend Feature row on Phone")
  expect tab.is_focused("Sides in pixels")
}
