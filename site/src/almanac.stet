// The date, and how far it is through the year.
import ./chalked { Chalked }
import ./rules/calendar { Season, year_length }
import ./visit

pub view Almanac() {
  live percent = (100.0 * F64(visit.valley.time.of_year()) / F64(year_length)).round_to(1)

  <div class="almanac">
    <p class="date"><Chalked text={visit.valley.time.label()}/></p>
    <div class="year" aria-hidden="true">
      for season in Season.all {
        <span class="season-{season.name}" style.flex-grow={season.days}></span>
      }
      <span class="today" style.left="{@percent}%"></span>
    </div>
  </div>
}
