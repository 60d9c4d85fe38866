// Timbers Inside a Log: lays out posts and boards within both ends of a tapered log.
import ./views/layout { LayoutScreen }

view Page() {
  <div class="app">
    <header class="masthead">
      <h1>"Timbers Inside a Log"</h1>
    </header>
    <main><LayoutScreen/></main>
  </div>
}
