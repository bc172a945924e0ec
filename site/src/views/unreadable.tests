// A saved field that can't be read stays on offer until its user discards it.
import json
import test_tabs { BrowserTab, css, open_tab }
import ../fixtures { enter_at, small_field }

with test_tabs

fn later_format() -> Text {
  json.encode(small_field()).replace(`"stet_version":2`, `"stet_version":99`)
}

fn open_with(text: Str) -> BrowserTab {
  tab = open_tab("/")
  tab.store(:unsent, "field", text)
  tab.reload()
  tab
}

fn is_warned(tab: BrowserTab) -> Bool { tab.has_text(css(".app"), "can't be read") }

test "a field in a later format is offered through edits and reloads, until it's discarded" {
  tab = open_with(later_format())
  enter_at(tab, 1, 27, "777")
  tab.reload()
  expect is_warned(tab)
  tab.click("Download its text")
  expect tab.downloads().map(file => file.text()) == [later_format()]

  tab.click("Discard its text")
  tab.click("Discard")
  tab.reload()
  expect not is_warned(tab) and tab.texts(css("#cell-1-27")) == ["777.00"]
}
