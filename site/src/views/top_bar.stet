import icons { Icon }
import widgets/tabs
import ../book
import ../screen { Tab }
import ../words
import ./field_menu { FieldMenu }

pub view TopBar() {
  <header class="top-bar">
    <div class="title">
      <span class="logo"><Icon name={icons.droplet}/></span>
      <hgroup>
        <h1>
          {book.field.name} if book.field.is_sample { " " <span class="badge">"Sample"</span> }
        </h1>
        <p>"Well production allocation"</p>
      </hgroup>
    </div>
    <tabs.Tabs
      id="parts"
      aria-label="Parts"
      items={Tab.all}
      selected={screen.tab}
      on.select={screen.show_tab(value)}
    >
      view label(tab) { {tab.label} }
    </tabs.Tabs>
    if screen.tab != :tests { <MonthPicker/> }
    <div class="tools">
      <button
        class="ghost icon"
        aria-label="Undo"
        data-tip="Undo"
        disabled={not book.can_undo}
        on.click={book.undo_last()}
      >
        <Icon name={icons.undo_2}/>
      </button>
      <button
        class="ghost icon"
        aria-label="Redo"
        data-tip="Redo"
        disabled={not book.can_redo}
        on.click={book.redo_last()}
      >
        <Icon name={icons.redo_2}/>
      </button>
      <FieldMenu/>
    </div>
  </header>
}

view MonthPicker() {
  live name = book.month.name

  fn step(months: Int) { book.show_month(@name.plus_months(months) else return) }

  <div class="months" role="group" aria-label="Month">
    <button
      class="ghost icon"
      aria-label="Previous month"
      disabled={@name == book.field.first_day.year_month()}
      on.click={step(-1)}
    >
      <Icon name={icons.chevron_left}/>
    </button>
    <h2 aria-live="polite">{words.month(@name)}</h2>
    <button
      class="ghost icon"
      aria-label="Next month"
      disabled={@name == book.field.last_day().year_month()}
      on.click={step(1)}
    >
      <Icon name={icons.chevron_right}/>
    </button>
  </div>
}
