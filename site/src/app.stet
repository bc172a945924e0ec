import router
import widgets/dialog
import widgets/tabs
import widgets/toasts
import widgets/tooltips
import ./book
import ./typing
import ./rules/ledger
import ./screen
import ./views/day_panel { DayPanel }
import ./views/help { HelpDialog, press_shortcut }
import ./views/losses_tab { LossesTab }
import ./views/overview { Overview }
import ./views/save_warning { SaveWarning }
import ./views/sheet { Sheet }
import ./views/statement_tab { StatementTab }
import ./views/test_dialog { TestDialog }
import ./views/tests_tab { TestsTab }
import ./views/top_bar { TopBar }
import ./views/unreadable { UnreadableWarnings }
import ./views/well_dialog { WellDialog }
import ./views/wells_tab { WellsTab }
import ./words

// Nothing but the user's own yes erases a saved field that couldn't be read.
claim before book.discard_unreadable(_, _) { dialog.confirm returned true }

// Nor does anything else drop the changes that a tab couldn't save.
claim before book.drop_unsaved() { dialog.confirm returned true }

// Nor does anything else close or reopen a month.
claim before ledger.close_through(_, _, _) { dialog.confirm returned true }
claim before ledger.reopen(_, _) { dialog.confirm returned true }

// No edit can go around `save`, which refuses to write over what another tab has saved.
claim never uses Storage.set except [book.save, book.discard_unreadable]

task guard_unsaved_work {
  run while book.has_failed_to_save or typing.draft?.is_typed_in == true

  await router.ask_before_leaving(words.unsaved_question)
}

view Page() {
  <div
    class="app"
    on.keydown={press_shortcut(event)}
    on.copy={typing.forget_causes()}
    on.cut={typing.forget_causes()}
  >
    <TopBar/>
    <SaveWarning/>
    <UnreadableWarnings/>
    <main>
      <tabs.Panel id="parts" class="part">
        match screen.tab {
          :sheet => {
            <Overview/>
            <div class="workspace"><Sheet/><DayPanel/></div>
          }
          :tests => <TestsTab/>
          :losses => <LossesTab/>
          :wells => <WellsTab/>
          :statement => <StatementTab/>
        }
      </tabs.Panel>
    </main>
    <TestDialog/>
    <WellDialog/>
    <HelpDialog/>
    <dialog.ConfirmDialog/>
    <toasts.ToastList/>
    <tooltips.Tooltips/>
  </div>
}
