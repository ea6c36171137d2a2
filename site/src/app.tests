import test_tabs { css, open_tab }
import ./helpers/editor { click_all, columns_of, open_in_window }

with test_tabs

test "the sample is laid out differently at each breakpoint" {
  tab = open_tab("/")
  expect tab.texts(css(".breakpoint"))
    == ["Desktop 1024 and up", "Tablet 640–1023", "Phone up to 639"]
  expect columns_of(tab, ".features .tile") == 3
  tab.click("Edit Tablet")
  expect columns_of(tab, ".features .tile") == 2 and tab.is_visible("400 lux")
  tab.click("Edit Phone")
  expect columns_of(tab, ".features .tile") == 1 and not tab.is_visible("400 lux")
}

test "the editor fits a phone, and works there" {
  tab = open_in_window(390, 800)
  click_all(tab, ["Whole page", "Select Feature row", "Selected block", "Columns: 2"])
  expect columns_of(tab, ".features .tile") == 2
  expect not tab.overflows_horizontally(css("html, .top-bar, .inspector"))
}

test "random use doesn't break the editor" {
  set_time_limit(3m)
  open_tab("/").run_random_steps(60)
}
