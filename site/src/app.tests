import test_tabs { css, open_tab }

with test_tabs

test "the first visit shows the sample's latest month, and can go back" {
  tab = open_tab("/")
  expect tab.is_visible("December 2026") and tab.is_disabled("Next month")
  tab.click("Previous month")
  expect tab.is_visible("November 2026") and tab.is_disabled("Previous month")
}
