import widgets/tabs
import widgets/toasts
import widgets/tooltips
import ./screen
import ./views/day_panel { DayPanel }
import ./views/losses_tab { LossesTab }
import ./views/overview { Overview }
import ./views/sheet { Sheet }
import ./views/test_dialog { TestDialog }
import ./views/tests_tab { TestsTab }
import ./views/top_bar { TopBar }

view Page() {
  <div class="app">
    <TopBar/>
    <main>
      <tabs.Panel id="parts" class="part">
        match screen.tab {
          :sheet => {
            <Overview/>
            <div class="workspace"><Sheet/><DayPanel/></div>
          }
          :tests => <TestsTab/>
          :losses => <LossesTab/>
        }
      </tabs.Panel>
    </main>
    <TestDialog/>
    <toasts.ToastList/>
    <tooltips.Tooltips/>
  </div>
}
