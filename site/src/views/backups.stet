// Downloads a backup of the field, and opens one again.
import browser
import uploads
import widgets/dialog
import ../book
import ../rules/files { read_backup, write_backup }
import ../switching { replace_field }

pub fn download_backup() {
  Files.download(
    File([write_backup(book.field)], "{book.field.name} to {book.field.last_day()}.json")
  )
}

pub view RestoreDialog(on.close) {
  var begun_in = book.stamp
  var problem = ""

  action restore(chosen: List<File>) {
    skip if running

    file = chosen.first() else return
    @problem = ""
    field = read_backup(await Files.read_text(file) else "") else {
      @problem =
        "{Files.name(file)} isn't a backup from this page, or it's damaged. Nothing was changed."
      return
    }

    if await replace_field(@begun_in, field) { await on.close() }
  }

  <dialog.Dialog aria-label="Open a backup" on.close={on.close()}>
    <div class="stack">
      <h2>"Open a backup"</h2>
      <uploads.DropZone class="empty" on.files={restore(value)}>
        <p>"Drop a backup's .json file here."</p>
        <uploads.FileButton accept=".json" multiple={false} on.files={restore(value)}>
          "Choose a file"
        </uploads.FileButton>
      </uploads.DropZone>
      if not @problem.is_empty() { <p class="alert danger" role="alert">{@problem}</p> }
      <div class="row"><button class="end" on.click={on.close()}>"Cancel"</button></div>
    </div>
  </dialog.Dialog>
}
