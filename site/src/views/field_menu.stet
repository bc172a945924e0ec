// What can be done with the field as a whole.
import icons { Icon }
import widgets/menus
import ../book
import ../rules/sample { sample_field }
import ../switching { replace_field }
import ./field_dialogs { NewFieldDialog, SettingsDialog }

type Showing = new_field | settings

action show_sample() {
  skip if running

  _ = await replace_field(sample_field())
}

pub view FieldMenu() {
  var showing: Showing? = none

  if book.field.is_sample {
    <button class="wide-only" on.click={@showing = :new_field}>"Start your own field"</button>
  }
  <menus.Menu class="ghost">
    view label() { "Field" <Icon name={icons.chevron_down}/> }
    <menus.MenuItem on.click={@showing = :settings}>"Settings…"</menus.MenuItem>
    <hr/>
    <menus.MenuItem on.click={@showing = :new_field}>"Start a new field…"</menus.MenuItem>
    <menus.MenuItem on.click={show_sample()}>"Load the sample"</menus.MenuItem>
  </menus.Menu>

  shown = @showing else return

  match shown {
    :new_field => <NewFieldDialog on.close={@showing = none}/>
    :settings => <SettingsDialog on.close={@showing = none}/>
  }
}
