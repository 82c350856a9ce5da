// The valley's figures as they stand.
import ../chalked { Chalked }
import ../rules/strain { most_borne }
import ../rules/valley { Valley }
import ../visit

pub view Figures() {
  <dl class="figures">
    <Figure label="Toll" text="{visit.valley.river.toll}" class="toll"/>
    <Figure
      label="Ford"
      text={match visit.valley.time.water() {
        :open => "{visit.valley.depth()} deep"
        :frozen => "frozen"
        :flood => "flooded"
      }}
      class="ford"
    />
    <Figure
      label="Clover, W : E"
      text="{visit.valley.meadow.clover(:west)} : {visit.valley.meadow.clover(:east)}"
      class="clover"
    />
  </dl>
  <Census/>
  <p class="strain">"Strain: {strain_working(visit.valley)}"</p>
}

fn strain_working(valley: Valley) -> Text {
  (load, is_shut) = (valley.strain(), valley.river.is_shut(valley.time))
  match valley.time.water() {
    :frozen if is_shut => "not counted in winter, and the bridge is shut"
    :open if is_shut => "not counted while the bridge is shut"
    :frozen => "not counted in winter"
    :flood => "not counted in the flood"
    :open => "{load.tolls.with_noun("toll", "tolls")} + {load.goats} for goats"
      + " + {load.rain} for rain = {load.total()} of {most_borne}"
  }
}

view Figure(label: Str, text: Str, ...div) {
  <div ...><dt>{label}</dt><dd><Chalked text={text}/></dd></div>
}

// The total is added up from the three places, so that anyone can see that it holds.
view Census() {
  live in_river = visit.valley.river.stones.bed.size
  live in_mouths = visit.valley.river.stones.in_mouths()
  live in_piers = visit.valley.river.stones.piers.size

  <div class="census-bar" aria-hidden="true">
    <span class="in-river" style.flex-grow={@in_river}></span>
    <span class="in-mouths" style.flex-grow={@in_mouths}></span>
    <span class="in-piers" style.flex-grow={@in_piers}></span>
  </div>
  <p class="census">
    <span class="in-river">"river {@in_river}"</span>" + "
    <span class="in-mouths">"mouth {@in_mouths}"</span>" + "
    <span class="in-piers">"pier {@in_piers}"</span>
    " = {@in_river + @in_mouths + @in_piers} stones"
  </p>
}
