// The steps that the page's tests share, and their ways of reading the page back.
import json
import test_tabs { BrowserTab, TestFile, css, open_blank_tab, open_tab, role, wait }
import ./rules/field { Field }

// ## The browser's storage

const field_key = "field"

pub fn stored_text(tab: BrowserTab) -> Text? { tab.stored(:unsent, field_key) }

// The texts under every key, to show that nothing at all was written.
pub fn all_stored(tab: BrowserTab) -> List<Text?> {
  tab.stored_keys(:unsent).map(key => tab.stored(:unsent, key))
}

pub fn saved(tab: BrowserTab) -> Field? { json.try_decode<Field>(try stored_text(tab)) }

// Writes as another tab would. A tab that's asleep doesn't hear of it.
pub fn store_text(tab: BrowserTab, text: Str, is_heard: Bool = true) {
  tab.store(:unsent, field_key, text, is_heard: is_heard)
}

pub fn save_elsewhere(tab: BrowserTab, field: Field, is_heard: Bool = true) {
  store_text(tab, json.encode(field), is_heard: is_heard)
}

pub fn miss_save(tab: BrowserTab, field: Field) { save_elsewhere(tab, field, is_heard: false) }

// Puts a text where a save would have kept it, had it found it unreadable.
pub fn set_text_aside(tab: BrowserTab, text: Str) { tab.store(:unsent, "{field_key}.unread", text) }

// Types a shipment for the month's first day while the storage is full, and then makes room.
pub fn fail_to_save(tab: BrowserTab) {
  tab.set_storage_full(true)
  enter_at(tab, 1, 0, "123456")
  tab.set_storage_full(false)
}

// ## Opening the page

pub fn load_field(tab: BrowserTab, field: Field) {
  tab.visit("/")
  save_elsewhere(tab, field)
  tab.reload()
}

pub fn open_field(field: Field) -> BrowserTab {
  tab = open_blank_tab()
  load_field(tab, field)
  tab
}

pub fn open_text(text: Str) -> BrowserTab {
  tab = open_tab("/")
  store_text(tab, text)
  tab.reload()
  tab
}

// ## The sheet and its days

pub fn cell(line: Int, column: Int) -> Text { css("#cell-{line}-{column}") }

// The texts along one of the sheet's lines, ending with the month's. The wells start at line 5.
pub fn line_texts(tab: BrowserTab, line: Int) -> List<Text> {
  tab.texts(css("#grid tbody tr:nth-child({line + 1}) td"))
}

// Types over the current cell, and leaves the entry open.
pub fn type_over(tab: BrowserTab, text: Str) {
  tab.press(text[..1])
  tab.type(css("#cell-editor"), text)
}

pub fn enter_at(tab: BrowserTab, line: Int, column: Int, text: Str) {
  tab.click(cell(line, column))
  type_over(tab, text)
  tab.press("enter")
}

// `day` is the sheet's last, as in "Mar 4".
pub fn remove_from_sheet(tab: BrowserTab, day: Str) {
  tab.click(role(:tab, "Daily sheet"))
  tab.click("More for days")
  tab.click("Remove {day}")
}

pub fn begin_adding_earlier(tab: BrowserTab) {
  tab.click("More for days")
  tab.click("Add earlier days…")
}

pub fn finish_adding_earlier(tab: BrowserTab, date: Str, level: Str) {
  tab.type("New first day", date)
  tab.type("Tank level at the start of that day, bbl", level)
  tab.click("Add the days")
}

pub fn add_earlier(tab: BrowserTab, date: Str, level: Str) {
  begin_adding_earlier(tab)
  finish_adding_earlier(tab, date, level)
}

// ## Wells and their tests

// The texts down one of a data table's columns, which count from 1.
pub fn column_texts(tab: BrowserTab, column: Int) -> List<Text> {
  tab.texts(css(".listing tbody tr[aria-rowindex] > :nth-child({column})"))
}

pub fn begin_adding_well(tab: BrowserTab, name: Str) {
  tab.click(role(:tab, "Wells"))
  tab.click("Add a well")
  tab.type("Name", name)
}

pub fn add_well(tab: BrowserTab, name: Str) {
  begin_adding_well(tab, name)
  tab.click("Save well")
}

pub fn open_well_form(tab: BrowserTab, well: Str) {
  tab.click(role(:tab, "Wells"))
  tab.click("Change {well}")
}

pub fn begin_deleting(tab: BrowserTab, well: Str) {
  open_well_form(tab, well)
  tab.click("Delete well")
}

pub fn delete_well(tab: BrowserTab, well: Str) {
  begin_deleting(tab, well)
  tab.click("Delete")
}

pub fn begin_recording(tab: BrowserTab, well: Str, rate: Str) {
  tab.click(role(:tab, "Tests"))
  tab.click("Record a test")
  tab.type(css("dialog select"), well)
  tab.type(css("dialog [inputmode]"), rate)
}

pub fn record_test(tab: BrowserTab, well: Str, rate: Str, date: Str = "2026-03-31") {
  begin_recording(tab, well, rate)
  tab.type(css("dialog [type=date]"), date)
  tab.click("Save test")
}

// ## The Field menu

// Picks an item from the Field menu.
pub fn choose(tab: BrowserTab, item: Str) {
  tab.click("Field")
  tab.click(item)
}

pub fn rename_field(tab: BrowserTab, name: Str) {
  choose(tab, "Settings…")
  tab.type("Name", name)
  tab.click("Save settings")
}

// The form has to be open. With no first day, it keeps the one that it offers.
pub fn fill_in_new_field(tab: BrowserTab, first_day: Str?, level: Str, wells: Str) {
  if first_day is some(date) { tab.type("First day", date) }
  tab.type("Opening tank level, bbl", level)
  tab.type(css("#well-list"), wells)
}

pub fn start_field(tab: BrowserTab, first_day: Str?, level: Str, wells: Str) {
  fill_in_new_field(tab, first_day, level, wells)
  tab.click("Start the field")
}

pub fn replace_with_new_field(tab: BrowserTab, first_day: Str?, name: Str = "", wells: Str = "") {
  choose(tab, "Start a new field…")
  tab.type("Name", name)
  start_field(tab, first_day, "0", wells)
  tab.click("Replace")
}

pub fn drop_backup(tab: BrowserTab, contents: [u8]) {
  tab.add_file("backup.json", "application/json", contents)
  tab.drop_files(css(".drop-zone"), ["backup.json"])
}

pub fn open_backup(tab: BrowserTab, contents: [u8]) {
  choose(tab, "Open a backup…")
  drop_backup(tab, contents)
}

pub fn replace_with_backup(tab: BrowserTab, field: Field) {
  open_backup(tab, json.encode(field).bytes)
  tab.click("Replace")
}

pub fn last_download(tab: BrowserTab) -> TestFile {
  tab.downloads().last() else panic("a file was downloaded")
}

// ## The statement

pub fn open_statement(field: Field) -> BrowserTab {
  tab = open_field(field)
  tab.click(role(:tab, "Statement"))
  tab
}

// Each of the statement's rows on screen, with commas between its cells.
pub fn shown_rows(tab: BrowserTab) -> List<Text> {
  tab.texts(css(".listing tbody tr[aria-rowindex] > *")).chunks(5).map(cells => cells.join(","))
}

// The statement's own barrels, its adjustments, and both.
pub fn totals(tab: BrowserTab) -> List<Text> { tab.texts(css("#statement-totals dd")) }

pub fn download_statement(tab: BrowserTab) -> TestFile {
  // A browser drops any download past ten in one second.
  wait(200ms)
  tab.click("Download the statement")
  last_download(tab)
}

// The lines of the statement's file, after its headings.
pub fn downloaded_rows(tab: BrowserTab) -> List<Text> {
  download_statement(tab).text().lines()[1..].map(line => Text(line))
}

// Closes the month whose statement is showing, which has to be the first that's open.
pub fn close_month(tab: BrowserTab, month: Str) {
  tab.click("Close {month} 2026…")
  tab.click("Close the month")
}
