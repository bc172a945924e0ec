import icons { Icon }
import widgets/tabs
import ../book
import ../edits
import ../history
import ../screen { Tab }
import ../viewing
import ../words
import ./field_menu { FieldMenu }
import ./help { open_help }

pub view TopBar() {
  <header class="top-bar">
    <div class="title">
      <span class="logo"><Icon name={icons.droplet}/></span>
      <hgroup>
        <h1>
          {book.field.name} if book.field.is_sample { " " <span class="badge">"Sample"</span> }
        </h1>
        <p>"Well production allocation"</p>
      </hgroup>
    </div>
    <tabs.Tabs
      id="parts"
      aria-label="Parts"
      items={Tab.all}
      selected={screen.tab}
      on.select={screen.show_tab(value)}
    >
      view label(tab) { {tab.label} }
    </tabs.Tabs>
    if screen.tab != :tests { <MonthPicker/> }
    <div class="tools">
      <IconButton label="Undo" disabled={not history.can_undo} on.click={edits.undo()}>
        <Icon name={icons.undo_2}/>
      </IconButton>
      <IconButton label="Redo" disabled={not history.can_redo} on.click={edits.redo()}>
        <Icon name={icons.redo_2}/>
      </IconButton>
      <IconButton label="Help" on.click={open_help()}>
        <Icon name={icons.circle_question_mark}/>
      </IconButton>
      <FieldMenu/>
    </div>
  </header>
}

view IconButton(label: Str, children: view(), ...button) {
  <button class="ghost icon" aria-label={label} data-tip={label} ...>children()</button>
}

view MonthPicker() {
  live name = viewing.month.name

  fn step(months: Int) { viewing.show_month(@name.plus_months(months) else return) }

  <div class="months" role="group" aria-label="Month">
    <button
      class="ghost icon"
      aria-label="Previous month"
      disabled={@name == book.field.first_day.year_month()}
      on.click={step(-1)}
    >
      <Icon name={icons.chevron_left}/>
    </button>
    <div class="showing" aria-live="polite">
      <h2>{words.month(@name)}</h2>
      if viewing.is_month_closed {
        <span class="badge"><Icon name={icons.lock}/>"Closed"</span>
      }
    </div>
    <button
      class="ghost icon"
      aria-label="Next month"
      disabled={@name == book.field.last_day().year_month()}
      on.click={step(1)}
    >
      <Icon name={icons.chevron_right}/>
    </button>
  </div>
}
