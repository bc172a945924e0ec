// The steps that the page's tests share, and their ways of reading the page back.
import json
import test_tabs { BrowserTab, TestFile, css, open_blank_tab, role, wait }
import ./rules/field { Field }

pub fn load_field(tab: BrowserTab, field: Field) {
  tab.visit("/")
  tab.store(:unsent, "field", json.encode(field))
  tab.reload()
}

pub fn open_field(field: Field) -> BrowserTab {
  tab = open_blank_tab()
  load_field(tab, field)
  tab
}

// The field as it's kept in the browser.
pub fn saved(tab: BrowserTab) -> Field? { json.try_decode<Field>(try tab.stored(:unsent, "field")) }

// The texts along one of the sheet's lines, ending with the month's. The wells start at line 5.
pub fn line_texts(tab: BrowserTab, line: Int) -> List<Text> {
  tab.texts(css("#grid tbody tr:nth-child({line + 1}) td"))
}

pub fn cell(line: Int, column: Int) -> Text { css("#cell-{line}-{column}") }

// Types over the current cell, and leaves the entry open.
pub fn type_over(tab: BrowserTab, text: Str) {
  tab.press(text[..1])
  tab.type(css("#cell-editor"), text)
}

pub fn enter_at(tab: BrowserTab, line: Int, column: Int, text: Str) {
  tab.click(cell(line, column))
  type_over(tab, text)
  tab.press("enter")
}

// Types a shipment for the month's first day while the storage is full, and then makes room.
pub fn fail_to_save(tab: BrowserTab) {
  tab.set_storage_full(true)
  enter_at(tab, 1, 0, "123456")
  tab.set_storage_full(false)
}

// The texts down one of a data table's columns, which count from 1.
pub fn column_texts(tab: BrowserTab, column: Int) -> List<Text> {
  tab.texts(css(".listing tbody tr[aria-rowindex] > :nth-child({column})"))
}

// Picks an item from the Field menu.
pub fn choose(tab: BrowserTab, item: Str) {
  tab.click("Field")
  tab.click(item)
}

pub fn record_test(tab: BrowserTab, well: Str, rate: Str, date: Str = "2026-03-31") {
  tab.click(role(:tab, "Tests"))
  tab.click("Record a test")
  tab.type(css("dialog select"), well)
  tab.type(css("dialog [type=date]"), date)
  tab.type(css("dialog [inputmode]"), rate)
  tab.click("Save test")
}

pub fn begin_adding_earlier(tab: BrowserTab) {
  tab.click("More for days")
  tab.click("Add earlier days…")
}

pub fn finish_adding_earlier(tab: BrowserTab, date: Str, level: Str) {
  tab.type("New first day", date)
  tab.type("Tank level at the start of that day, bbl", level)
  tab.click("Add the days")
}

pub fn add_earlier(tab: BrowserTab, date: Str, level: Str) {
  begin_adding_earlier(tab)
  finish_adding_earlier(tab, date, level)
}

pub fn open_statement(field: Field) -> BrowserTab {
  tab = open_field(field)
  tab.click(role(:tab, "Statement"))
  tab
}

// Each of the statement's rows on screen, with commas between its cells.
pub fn shown_rows(tab: BrowserTab) -> List<Text> {
  tab.texts(css(".listing tbody tr[aria-rowindex] > *")).chunks(5).map(cells => cells.join(","))
}

// The statement's own barrels, its adjustments, and both.
pub fn totals(tab: BrowserTab) -> List<Text> { tab.texts(css("#statement-totals dd")) }

pub fn download_statement(tab: BrowserTab) -> TestFile {
  // A browser drops any download past ten in one second.
  wait(200ms)
  tab.click("Download the statement")
  tab.downloads().last() else panic("a file was downloaded")
}

// The lines of the statement's file, after its headings.
pub fn downloaded_rows(tab: BrowserTab) -> List<Text> {
  download_statement(tab).text().lines()[1..].map(line => Text(line))
}

// Closes the month whose statement is showing, which has to be the first that's open.
pub fn close_month(tab: BrowserTab, month: Str) {
  tab.click("Close {month} 2026…")
  tab.click("Close the month")
}
