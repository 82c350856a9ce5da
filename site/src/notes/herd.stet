// The goats by name, and the working of the one that was touched.
import ../chalked { Chalked }
import ../picture/goats { coats }
import ../rules/goat { Goat }
import ../tray { Button }
import ../visit
import ../working { Line }

pub view Herd() {
  <div class="herd" role="group" aria-label="The goats">
    for goat in visit.valley.goats key goat.id {
      <button
        style.color={coats[goat.id].css}
        aria-pressed={visit.watched_goat == goat.id}
        on.click={visit.toggle_watching(goat.id)}
      >
        {goat.name()}
      </button>
    }
  </div>
  if visit.watched_goat is some(id) {
    <Working goat={visit.valley.goats[id]}/>
  } else {
    <Welcome/>
  }
}

view Welcome() {
  <p>
    "Each goat that crosses pays one stone more than the last, and the trolls wedge the takings "
    "under their bridge. Nobody has asked where the stones come from. Goats and rain strain the "
    "bridge, and too much brings it down."
  </p>
  <ul class="hints">
    <li>
      <Chalked text="Touch any goat"/>" to see its working, where you can nudge it to think again."
    </li>
    <li class="rain"><Chalked text="Smudge the sky"/>" for rain, which deepens the ford."</li>
    <li class="clover">
      <Chalked text="Sketch on a bank"/>" for clover, which tempts the goats on the other side."
    </li>
  </ul>
}

view Working(goat: Goat) {
  <section class="working" aria-label="The goat's working">
    <header>
      <h2 style.color={coats[goat.id].css}>
        <Chalked text="{goat.name()} is {goat.sum.temperament.name}"/>
      </h2>
      // It isn't `disabled`, which would lose the keyboard's focus.
      <Button control={:nudge} class="nudge" aria-disabled={goat.is_nudged}>
        if goat.is_nudged { "Thinking…" } else { "Think again" }
      </Button>
    </header>
    <Lines lines={working.wish_lines(goat.sum)}/>
    <Lines lines={working.cost_lines(goat.sum)}/>
    <p class="decision">
      "{working.reason(goat.sum)} "
      <strong><Chalked text={working.verdict(goat.sum.decision())}/></strong>
    </p>
    <p class="doing">{working.doing(goat, visit.valley.river, visit.valley.time)}</p>
    <p class="worked-out">{working.date(goat.sum)}</p>
    <p class="footnote">
      "These are the figures when it did this sum. The price allows for any goats ahead of it."
    </p>
  </section>
}

view Lines(lines: List<Line>) {
  <dl class="lines">
    for line in lines { <div><dt>{line.label}</dt><dd>{line.figures}</dd></div> }
  </dl>
}
