import test_tabs { css, open_tab }
import ./helpers/editor { click_all, columns_of, enter, open_in_window, origin_of, stream_of }

with test_tabs

test "the sample is laid out differently at each breakpoint" {
  tab = open_tab("/")
  expect tab.texts(css(".breakpoint"))
    == ["Desktop 1024 and up", "Tablet 640–1023", "Phone up to 639"]
  expect columns_of(tab, ".features .tile") == 3
  tab.click("Edit Tablet")
  expect columns_of(tab, ".features .tile") == 2 and tab.is_visible("400 lux")
  tab.click("Edit Phone")
  expect columns_of(tab, ".features .tile") == 1 and not tab.is_visible("400 lux")
}

test "the example in README.md runs as it's shown" {
  tab = open_tab("/")
  tab.click("Edit Phone")
  expect tab.value("Gap in pixels") == "32" and origin_of(tab, "gap") == "From Tablet"
  enter(tab, "Gap in pixels", "10")
  expect origin_of(tab, "gap") == "Set here" and stream_of(tab, "gap") == ["64px", "32px", "10px"]
  click_all(tab, ["Export", "Download index.html"])
  (_, phone) = tab.downloads()[0].text().cut_text("@media (max-width: 639px)")
  expect phone is some(rules) and rules.contains("""
      .banner-2 \{
        --columns: 1;
        --gap: 10px;
        padding-inline: 20px;
        text-align: center;
      }
    """)
}

test "the editor fits a phone, and works there" {
  tab = open_in_window(390, 800)
  click_all(tab, ["Whole page", "Select Feature row", "Selected block", "Columns: 2"])
  expect columns_of(tab, ".features .tile") == 2
  expect not tab.overflows_horizontally(css("html, .top-bar, .inspector"))
}

test "random use doesn't break the editor" {
  set_time_limit(3m)
  open_tab("/").run_random_steps(60)
}
