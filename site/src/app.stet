import ./slate { Slate }
import ./tray { Tray }
import ./visit

view Page() {
  <main class="dark">
    <header>
      <h1>"The Ever Higher Toll Bridge"</h1>
      <p class="date">{visit.valley.time.label()}</p>
    </header>
    <div class="frame">
      <Slate/>
      <Tray/>
    </div>
  </main>
}
