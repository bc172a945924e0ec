// Warns that a save has failed, and offers the way out if another tab has saved since.
import widgets/dialog
import ../book
import ../typing
import ./backups { download_backup }

action ask_to_drop() {
  skip if running

  is_sure = await dialog.confirm(
    "Drop this tab's version?",
    detail: "This tab will go on from the saved field. The changes that it couldn't save will be gone for good, unless you've downloaded its version.",
    accept: "Drop",
    is_destructive: true,
  )
  if not is_sure { return }
  typing.cancel()
  book.drop_unsaved()
}

// Says so if the field on screen isn't the one that's saved.
pub view SaveWarning() {
  if book.is_overtaken {
    <div id="overtaken" class="alert danger" role="alert">
      <p>
        "This tab couldn't save your changes, and another tab has saved since. Nothing can be changed here until you drop this tab's version, and go on from the saved field."
      </p>
      <button class="small" on.click={download_backup()}>"Download this tab's version"</button>
      <button class="small ghost danger" on.click={ask_to_drop()}>"Drop this tab's version"</button>
    </div>
  } else if book.has_failed_to_save {
    <p class="alert danger" role="alert">
      "This browser couldn't save your changes. Download a backup from the Field menu before you leave."
    </p>
  }
}
