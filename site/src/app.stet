// The Ever Higher Toll Bridge. The valley's rules are in rules/, and its drawing is in picture/.
import widgets/tooltips
import ./almanac { Almanac }
import ./chalked { Chalked }
import ./notes/notes { Notes }
import ./slate { Slate }
import ./tray { Tray }

view Page() {
  <main class="dark" on.keydown={tray.press_key(event)}>
    <h1><Chalked text="The Ever Higher Toll Bridge"/></h1>
    <Almanac/>
    <div class="frame">
      <Slate/>
      <Tray/>
    </div>
    <Notes/>
    <tooltips.Tooltips/>
  </main>
}
