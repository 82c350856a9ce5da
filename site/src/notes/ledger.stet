// The trolls' latest sums, for reading at leisure, and the bridges that they've lost.
import fields
import extra/data_table
import ../chalked { Chalked }
import ../visit

pub data Loss { year: Int, goats: Int, stones: Int }
pub Loss is fields.Fields

pub view Ledger() {
  live losses = visit.valley.river.ghosts.map(ghost => {
    Loss { year: ghost.year, goats: ghost.crossings, stones: ghost.stones }
  })

  live columns = [
    data_table.column("year", "Year", width: 84),
    data_table.column("goats", "Tolls", width: 90, numeric: true),
    data_table.column("stones", "Takings", width: 94, numeric: true),
  ]
  live table = data_table.table(
    @losses,
    loss => "{loss.year}",
    @columns,
    default_sort: "-year",
    is_paged: false,
  )

  if visit.valley.reckoning is some(reckoning) {
    <h2><Chalked text="The latest forecast"/></h2>
    <ul class="sums">
      for line in reckoning.sums() { <li>{line}</li> }
    </ul>
    <p class="theory">{reckoning.theory()}</p>
  }
  <h2><Chalked text="Temporary setbacks"/></h2>
  <data_table.Table table={@table} label="Fallen bridges" class="losses" cards={false}/>
}
