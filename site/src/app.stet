import ./session
import ./views/breed { BreedScreen }

view Page() {
  <div class="app dark">
    <header class="masthead">
      <h1>"Inkbrood"</h1>
    </header>
    <main>
      <BreedScreen/>
    </main>
  </div>
}
