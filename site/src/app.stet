import ./chalked { Chalked }
import ./notes/notes { Notes }
import ./slate { Slate }
import ./tray { Tray }
import ./visit

view Page() {
  <main class="dark">
    <header>
      <h1><Chalked text="The Ever Higher Toll Bridge"/></h1>
      <p class="date"><Chalked text={visit.valley.time.label()}/></p>
    </header>
    <div class="frame">
      <Slate/>
      <Tray/>
    </div>
    <Notes/>
  </main>
}
