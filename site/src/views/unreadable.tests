// A saved field that can't be read stays on offer until its user discards it.
import json
import random
import test_tabs { BrowserTab, css, open_tab, wait }
import ../fixtures { small_field }
import ../rules/helpers { closed, march, month_end_field }
import ../steps {
  choose, enter_at, last_download, line_texts, open_text, set_text_aside, store_text, stored_text,
}

with test_tabs

fn later_format() -> Text {
  json.encode(small_field()).replace(`"stet_version":3`, `"stet_version":99`)
}

fn is_warned(tab: BrowserTab) -> Bool { tab.has_text(css(".app"), "can't be read") }

test "a saved field that can't be read is reported" {
  tab = open_text("[1, 2")
  expect tab.has_text(css(".app"), "can't be read, so this is the sample")
}

test "wells that were saved with one id are told apart, so hours go to the well they're typed for" {
  first_format = json.encode(small_field()).replace(`"stet_version":3,`, "")
  tab = open_text(first_format.replace(`"id":2`, `"id":1`))
  enter_at(tab, 6, 0, "6")
  expect [line_texts(tab, 5)[0], line_texts(tab, 6)[0]] == ["24", "6"]
}

test "a saved field whose ids have been damaged since then is reported" {
  tab = open_text(json.encode(small_field()).replace(`"id":2`, `"id":1`))
  expect tab.has_text(css(".app"), "can't be read, so this is the sample")
}

test "a saved field whose statements book oil to a well that isn't there is reported" {
  text = json.encode(closed(month_end_field(), march(1)))
  for (well, is_damaged) in [(2, false), (3, true)] {
    tab = open_text(text.replace(`"well":2`, "\"well\":{well}"))
    expect tab.has_text(css(".app"), "can't be read, so this is the sample") == is_damaged
  }
}

test "a field in a later format is offered through edits and reloads, until it's discarded" {
  tab = open_text(later_format())
  enter_at(tab, 1, 27, "777")
  tab.reload()
  expect is_warned(tab)
  tab.click("Download its text")
  expect tab.downloads().map(file => file.text()) == [later_format()]

  tab.click("Discard its text")
  tab.click("Discard")
  tab.reload()
  expect not is_warned(tab) and tab.texts(css("#cell-1-27")) == ["777.00"]
}

// What each warning's button downloads.
fn offered(tab: BrowserTab) -> List<Text> {
  List.filled_by(tab.count(css(".unreadable")), at => {
    // A browser drops any download past ten in one second.
    wait(1s)
    tab.click(css(".unreadable:nth-of-type({at + 1}) button", text: "Download its text"))
    last_download(tab).text()
  })
}

// Each thing that can happen while there's such a text. Another may arrive too, from a later build.
type Event =
  | arrives
  | arrives_unheard
  | entry
  | entry_on_full_disk
  | undo
  | replacement
  | reload
  | discard_declined
  | discard

test "whatever happens, every tab offers just the texts that haven't been discarded" {
  set_time_limit(120s)
  var rng = random.new(each(1, 2)), kept: List<Text> = [later_format()]
  (tab, other) = (open_text(later_format()), open_tab("/"))
  var events = Event.all[..] + Event.all
  rng.shuffle(edit events)
  for count, event in events {
    match event {
      :arrives | :arrives_unheard => {
        // A build that wrote over a text would first have set it aside, as an entry here does.
        enter_at(tab, 1, 0, "{count}.5")
        text = " \{\"name\": \"Peña {count}\"\r\n"
        store_text(tab, text, is_heard: event == :arrives)
        kept.push(text)
        if event == :arrives_unheard {
          enter_at(tab, 1, 0, "{count}")
          tab.press("escape")
          other.reload()
        }
      }
      :entry | :entry_on_full_disk => {
        tab.set_storage_full(event == :entry_on_full_disk)
        enter_at(tab, 1, 0, "{count}")
        tab.set_storage_full(false)
      }
      :undo => if tab.is_enabled("Undo") { tab.click("Undo") }
      :replacement => {
        choose(tab, "Load the sample")
        if tab.is_visible("Replace") { tab.click("Replace") }
      }
      :reload => tab.reload()
      :discard_declined | :discard => if offered(tab).first() is some(first) {
        tab.click(css(".unreadable:nth-of-type(1) button", text: "Discard its text"))
        tab.click(if event == :discard { "Discard" } else { "Cancel" })
        if event == :discard { kept.retain(text => text != first) }
      }
    }

    expect offered(tab).sorted() == kept.sorted() and is_warned(tab) == (kept.size > 0)
    expect other.count(css(".unreadable")) == kept.size
  }
}

test "a text can be discarded before anything is typed, and stays gone" {
  tab = open_text("[1, 2")
  tab.click("Discard its text")
  tab.click("Discard")
  expect not is_warned(tab)
  tab.reload()
  expect not is_warned(tab) and tab.stored_keys(:unsent).is_empty()
}

test "a text that an earlier build set aside is offered, and discarding it spares the open field" {
  text = json.encode(small_field())
  tab = open_text(text)
  set_text_aside(tab, text)
  tab.reload()
  expect offered(tab) == [text] and not tab.has_text(css(".app"), "this is the sample")
  tab.click("Discard its text")
  tab.click("Discard")
  expect not is_warned(tab) and stored_text(tab) == text
}

test "a text that's too large to set aside isn't saved over, and discarding it keeps the entries" {
  set_time_limit(120s)
  text = "x".repeat(3_000_000)
  tab = open_text(text)

  // This takes the test to Chromium, whose storage has a real limit.
  expect not tab.overflows_horizontally(css("html"))
  enter_at(tab, 1, 27, "777")
  expect tab.has_text(css(".app"), "couldn't save your changes") and offered(tab) == [text]
  tab.click("Discard its text")
  tab.click("Discard")
  tab.reload()
  expect not is_warned(tab) and tab.texts(css("#cell-1-27")) == ["777.00"]
}
