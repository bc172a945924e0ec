// Downloads the month's report, its statement or a backup, and opens a backup again.
import browser
import uploads
import widgets/dialog
import ../book
import ../typing
import ../rules/files { month_csv, read_backup, statement_csv, write_backup }
import ../rules/statement { Statement }
import ../switching { replace_field }
import ../viewing

pub fn download_month() {
  Files.download(
    File([month_csv(book.field, viewing.month.name)], "{book.field.name} {viewing.month.name}.csv")
  )
}

pub fn download_statement(statement: Statement) {
  mark = if book.field.is_closed(statement.month) { "" } else { " draft" }
  name = "{statement.field_name} statement {statement.month}{mark}.csv"
  Files.download(File([statement_csv(statement)], name))
}

pub fn download_backup() {
  Files.download(
    File([write_backup(book.field)], "{book.field.name} to {book.field.last_day()}.json")
  )
}

pub view RestoreDialog(on.close) {
  var begun_in = book.stamp
  var problem = ""

  action restore(chosen: List<File>) {
    skip if running

    file = chosen.first() else return
    @problem = ""
    field = read_backup(await Files.read_text(file) else "") else {
      @problem =
        "{Files.name(file)} isn't a backup from this page, or it's damaged. Nothing was changed."
      return
    }

    if await replace_field(@begun_in, field) { await on.close() }
  }

  <dialog.Dialog aria-label="Open a backup" on.close={on.close()}>
    <div class="stack">
      <h2>"Open a backup"</h2>
      <uploads.DropZone class="empty" on.files={restore(value)}>
        <p>"Drop a backup's .json file here."</p>
        <uploads.FileButton accept=".json" multiple={false} on.files={restore(value)}>
          "Choose a file"
        </uploads.FileButton>
      </uploads.DropZone>
      if not @problem.is_empty() { <p class="alert danger" role="alert">{@problem}</p> }
      <div class="row"><button class="end" on.click={on.close()}>"Cancel"</button></div>
    </div>
  </dialog.Dialog>
}

action ask_to_drop() {
  skip if running

  is_sure = await dialog.confirm(
    "Drop this tab's version?",
    detail: "This tab will go on from the saved field. The changes that it couldn't save will be gone for good, unless you've downloaded its version.",
    accept: "Drop",
    is_destructive: true,
  )
  if not is_sure { return }
  typing.cancel()
  book.drop_unsaved()
}

// Says so if the field on screen isn't the one that's saved.
pub view StorageWarning() {
  if book.is_overtaken {
    <div id="overtaken" class="alert danger" role="alert">
      <p>
        "This tab couldn't save your changes, and another tab has saved since. Nothing can be changed here until you drop this tab's version, and go on from the saved field."
      </p>
      <button class="small" on.click={download_backup()}>"Download this tab's version"</button>
      <button class="small ghost danger" on.click={ask_to_drop()}>"Drop this tab's version"</button>
    </div>
  } else if book.has_failed_to_save {
    <p class="alert danger" role="alert">
      "This browser couldn't save your changes. Download a backup from the Field menu before you leave."
    </p>
  }
}
