import colors { Color }
import palette
import test_tabs { open_tab }
import ../helpers/editor { click_all }

fn contrast(a: Str, b: Str) -> F64 {
  palette.contrast(Color.read(a) else panic("not a color"), Color.read(b) else panic("not a color"))
}

test "text can be read on each background of each theme" {
  for theme in Theme.all {
    for text in [theme.ink, theme.accent] {
      expect min(contrast(text, theme.paper), contrast(text, theme.tint)) >= 4.5
    }

    expect contrast(theme.glow, theme.ink) >= 4.5
  }
}

test "the colors, the lettering and the title reach the export" with test_tabs {
  tab = open_tab("/")
  tab.type("Title in the browser's tab", "Tea")
  click_all(tab, ["Lagoon", "Typed", "Export", "Download index.html"])
  page = tab.downloads()[0].text()
  for part in ["<title>Tea</title>", "--accent: #0b6b80;", "--heading-font: ui-monospace"] {
    expect page.contains(part)
  }
}
