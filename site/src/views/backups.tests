import test_tabs { css, open_tab }
import ../fixtures { small_field }
import ../steps { choose, line_texts, open_backup, open_field }

with test_tabs

test "a backup carries the field to another browser" {
  tab = open_field(small_field())
  choose(tab, "Download a backup")
  other = open_tab("/", browser: "laptop")
  open_backup(other, tab.downloads()[0].body)
  expect line_texts(other, 6) == ["200.00", "135.00", "0.00", "240.00", "575.00"]
}

test "a file that isn't a backup changes nothing" {
  tab = open_field(small_field())
  open_backup(tab, `{"name": "Shopping"}`.bytes)
  expect tab.has_text(css("dialog"), "backup.json isn't a backup") and tab.is_disabled("Undo")
}
