// Finds any one of the valley's stones, by its number.
import ../chalked { Chalked }
import ../rules/goat { characters }
import ../rules/stones { Place, stone_count }
import ../visit

pub view Finder() {
  <h2><Chalked text="Follow a stone"/></h2>
  <p>"Every one of the {stone_count} is on the slate. Touch one, or give its number."</p>
  <label class="finder">
    "Stone number"
    <input inputmode="numeric" value={visit.stone_number} on.input={visit.ask_for_stone(value)}/>
  </label>
  <p class="found" role="status">
    if visit.followed is some(stone) {
      "Stone {stone} is {whereabouts(visit.valley.river.stones.find(stone))}."
    } else if not visit.stone_number.is_blank() {
      "The stones are numbered from 1 to {stone_count}, whatever the trolls may forecast."
    }
  </p>
}

fn whereabouts(place: Place) -> Text {
  match place {
    :river => "in the river, at the ford"
    :mouth(id) => "in {characters[id].name}'s mouth"
    :pier => "in a pier, holding up the bridge"
  }
}
