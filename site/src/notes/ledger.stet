// The trolls' latest sums, for reading at leisure, and the bridges that they've lost.
import fields
import extra/data_table
import ../chalked { Chalked }
import ../visit

pub data Loss { number: Int, year: Int, goats: Int, stones: Int, fell_to: Text }
pub Loss is fields.Fields

pub view Ledger() {
  live losses = visit.valley.river.ghosts.map(ghost => {
    Loss {
      number: ghost.number,
      year: ghost.year,
      goats: ghost.crossings,
      stones: ghost.stones,
      fell_to: ghost.fell_to.name,
    }
  })

  // A year can lose several bridges, so the years are sorted by the bridges' numbers.
  live columns = [
    data_table.column("number", "Year", width: 58),
    data_table.column("goats", "Tolls", width: 58, numeric: true),
    data_table.column("stones", "Takings", width: 74, numeric: true),
    data_table.column("fell_to", "Fell to", width: 78),
  ]
  live table = data_table.table(
    @losses,
    loss => "{loss.number}",
    @columns,
    default_sort: "-number",
    is_paged: false,
  )

  if visit.valley.reckoning is some(reckoning) {
    <h2><Chalked text="The latest forecast"/></h2>
    <ul class="sums">
      for line in reckoning.sums() { <li>{line}</li> }
    </ul>
    <p class="theory">{reckoning.theory()}</p>
  }
  <h2><Chalked text="Temporary setbacks"/></h2>
  <data_table.Table table={@table} label="Fallen bridges" class="losses" cards={false}>
    view cell(loss, field) {
      {if field == "number" { "{loss.year}" } else { @table.cell_text(loss, field) }}
    }
  </data_table.Table>
}
