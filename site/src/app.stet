import widgets/toasts
import widgets/tooltips
import ./views/day_panel { DayPanel }
import ./views/overview { Overview }
import ./views/sheet { Sheet }
import ./views/test_dialog { TestDialog }
import ./views/top_bar { TopBar }

view Page() {
  <div class="app">
    <TopBar/>
    <main>
      <Overview/>
      <div class="workspace"><Sheet/><DayPanel/></div>
    </main>
    <TestDialog/>
    <toasts.ToastList/>
    <tooltips.Tooltips/>
  </div>
}
