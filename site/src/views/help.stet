// The page's shortcuts, and the dialog that explains how it works.
import widgets/dialog
import widgets/shortcuts { Command }
import ../cursor
import ../edits
import ../layout { Layer }
import ../screen

type Action = undo | redo | show(Layer) | help

const commands: List<Command<Action>> = [
  Command { id: :undo, label: "Undo", keys: "mod+z" },
  Command { id: :redo, label: "Redo", keys: "mod+shift+z" },
  Command { id: :show(:allocated), label: "Show allocated barrels", keys: "a" },
  Command { id: :show(:hours), label: "Show hours open", keys: "h" },
  Command { id: :show(:tests), label: "Show test rates", keys: "t" },
  Command { id: :show(:lost), label: "Show lost barrels", keys: "l" },
  Command { id: :help, label: "Show this help", keys: "?" },
]

var listener = shortcuts.Listener()
var is_open = false

pub fn open_help() { @is_open = true }

pub fn press_shortcut(event: KeyEvent) {
  pressed = @listener.press(event, commands) else return
  match pressed {
    :undo => edits.undo()
    :redo => edits.redo()
    :show(layer) => {
      screen.show_tab(:sheet)
      cursor.show_layer(layer)
    }
    :help => open_help()
  }
}

pub view HelpDialog() {
  if not @is_open { return }
  <dialog.Dialog class="help" aria-label="How it works" on.close={@is_open = false}>
    <div class="stack">
      <h2 tabindex="-1" autofocus>"How it works"</h2>
      <p>"All the wells feed one meter, so each one's oil has to be worked out. For each day:"</p>
      <ol>
        <li>
          <strong>"Measure."</strong>
          " Production is what was shipped, plus what the tank gained. If a reading was missed, the oil up to the next one is spread over its days by their hours open."
        </li>
        <li>
          <strong>"Estimate."</strong>
          " Each well gets its latest accepted test, for the hours that it was open."
        </li>
        <li>
          <strong>"Scale."</strong>
          " One factor makes the estimates add up to production, to the hundredth of a barrel."
        </li>
      </ol>
      <h3>"On the sheet"</h3>
      <ul>
        <li>"Pick a cell and type. A well is open for 24 hours unless you say otherwise."</li>
        <li>
          "Tab moves a day forward, and Shift+Tab a day back. To leave the sheet, press Escape with no entry open, and then Tab or Shift+Tab."
        </li>
        <li>
          "Drag, or hold Shift with the arrows, to select a block. What you type fills it, and Delete clears it."
        </li>
        <li>
          "Copy and paste work with a spreadsheet. Within this tab, hours bring their causes."
        </li>
      </ul>
      <h3>"Closing a month"</h3>
      <p>
        "Closing fixes the month's statement. You can still correct its records, and any difference goes on the next statement as an adjustment."
      </p>
      <shortcuts.Sheet commands={commands}/>
      <p class="muted">
        "Your field is saved in this browser and goes nowhere else, so download a backup now and then."
      </p>
      <div class="row">
        <button class="primary end" on.click={@is_open = false}>"Close"</button>
      </div>
    </div>
  </dialog.Dialog>
}
