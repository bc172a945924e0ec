import ./views/overview { Overview }
import ./views/top_bar { TopBar }

view Page() {
  <div class="app">
    <TopBar/>
    <main>
      <Overview/>
    </main>
  </div>
}
