import widgets/toasts
import widgets/tooltips
import ./views/overview { Overview }
import ./views/sheet { Sheet }
import ./views/top_bar { TopBar }

view Page() {
  <div class="app">
    <TopBar/>
    <main>
      <Overview/>
      <Sheet/>
    </main>
    <toasts.ToastList/>
    <tooltips.Tooltips/>
  </div>
}
