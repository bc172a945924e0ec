// What can be done with the field as a whole.
import icons { Icon }
import widgets/menus
import ../book
import ../rules/sample { sample_field }
import ../switching { replace_field }
import ../viewing
import ../words
import ./backups { RestoreDialog, download_backup }
import ./csv_downloads { download_month }
import ./field_dialogs { NewFieldDialog, SettingsDialog }

type Showing = new_field | settings | restore

action show_sample() {
  skip if running

  book.catch_up()
  _ = await replace_field(book.stamp, sample_field())
}

pub view FieldMenu() {
  var showing: Showing? = none

  // These don't depend on what's on screen, so a replacement that was missed mustn't refuse them.
  fn begin_replacing(form: Showing) {
    book.catch_up()
    @showing = form
  }

  if book.field.is_sample {
    <button class="wide-only" on.click={begin_replacing(:new_field)}>"Start your own field"</button>
  }
  <menus.Menu class="ghost">
    view label() { "Field" <Icon name={icons.chevron_down}/> }
    <menus.MenuItem on.click={@showing = :settings}>"Settings…"</menus.MenuItem>
    <hr/>
    <menus.MenuItem on.click={download_month()}>
      "Download {words.month(viewing.month.name)} as CSV"
    </menus.MenuItem>
    <menus.MenuItem on.click={download_backup()}>"Download a backup"</menus.MenuItem>
    <menus.MenuItem on.click={begin_replacing(:restore)}>"Open a backup…"</menus.MenuItem>
    <hr/>
    <menus.MenuItem on.click={begin_replacing(:new_field)}>"Start a new field…"</menus.MenuItem>
    <menus.MenuItem on.click={show_sample()}>"Load the sample"</menus.MenuItem>
  </menus.Menu>

  shown = @showing else return

  match shown {
    :new_field => <NewFieldDialog on.close={@showing = none}/>
    :restore => <RestoreDialog on.close={@showing = none}/>
    :settings => <SettingsDialog on.close={@showing = none}/>
  }
}
