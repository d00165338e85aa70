import ./session
import ./views/stage { Stage }

view Page() {
  <div class="app dark">
    <header class="masthead">
      <h1>"Inkbrood"</h1>
    </header>
    <main>
      <Stage/>
    </main>
  </div>
}
