// The whole valley, which moves on one tick at a time. The same seed gives the same story.
import random { Rng }
import ./calendar { Time }
import ./fresh_sum { depth_of, first_sum, sum_behind }
import ./goat { Goat, nudged }
import ./growth { grow_clover }
import ./herd { is_fair_herd, tend_herd }
import ./land { Bank, Spot }
import ./meadow { Meadow, tufts_on }
import ./reckoning { Reckoning, reckon }
import ./river { River, ghost_of, still_stands }
import ./specs/collapse
import ./specs/nudge
import ./specs/queue
import ./specs/tick_proof
import ./specs/true_sum
import ./specs/turn { Scene }
import ./stones { GoatId, goat_count, stone_count }
import ./strain { Strain, creaks_from, most_borne }
import ./weather { Weather }

part tick

pub type Valley {
  pub readonly time: Time,
  pub readonly river: River,
  pub readonly goats: List<Goat>,
  pub readonly meadow: Meadow,
  pub readonly weather: Weather,
  // What the trolls worked out at the last nightfall.
  pub readonly reckoning: Reckoning?,
  rng: Rng,
}
  claim is_fair_herd(@goats, @river)
  // The queue holds each price once and can be paid for, and there's none on ice or in a flood.
  claim queue.is_orderly(@goats, @river)
  claim @time.water() == :open or queue.length(@goats) == 0
  // Whoever is on the bridge got on after this year's flood, and will be off before the next.
  claim every goat in @goats {
    if goat.task is :crossing(:bridge, length) {
      calendar.flood_length
        <= @time.of_year()
        < calendar.year_length - (length - goat.ticks_at_task)
    }
  }
  // A bridge that's shut has had no toll, and has nobody on it or making for it.
  claim if @river.is_shut(@time) {
    @river.toll == 1 and every goat in @goats {
      not goat.task.needs_stones() and goat.task is not :crossing(:bridge, _)
    }
  }
  // No visitor can move a stone, change the toll, push a goat about or skip a flood.
  claim every pub method except [step] { identical(@river, old @river) and @time == old @time }
  claim every pub method except [step, nudge] { identical(@goats, old @goats) }
  // Nor does a cloud strain the bridge until time has passed.
  claim every pub method except [step] { @weather.swell() == old @weather.swell() }

// A valley begins in the last tick of a flood, with every goat at home and every stone in the ford.
pub fn Valley.new(seed: Int) -> Valley {
  claim result.time.water() == :flood and result.weather.swell() == 0
  claim result.river.toll == 1 and result.river.stones.bed.size == stone_count
  claim not result.river.is_shut(result.time)
  claim every goat in result.goats { goat.bank == :west and not goat.is_nudged }
  claim every goat in result.goats {
    true_sum.holds_in(goat.sum, goat, result.scene(), result.river.toll)
  }

  var rng = random.new(seed), goats = List<Goat>()
  time = Time { tick: calendar.flood_length - 1 }
  river = River()
  meadow = Meadow(edit rng)
  for id in 0..goat_count {
    invariant goats.size == id and every earlier in 0..id { goats[earlier].id == earlier }
    invariant every goat in goats {
      goat.bank == :west
        and not goat.is_nudged
        and goat.sum == first_sum(goat.id, goat.hunger, river, meadow, time)
    }

    spot = meadow.pick_spot(id, :west, Spot { out: 200.0, along: 130.0 * F64(id) }, edit rng)
    goats.push(Goat(id, :west, spot, first_sum(id, rng.below(12), river, meadow, time)))
  }

  Valley { time, river, goats, meadow, weather: Weather(), reckoning: none, rng }
}

// The ford's depth, in hooves.
pub fn Valley.depth(self) -> Int {
  claim result == 3 + (stone_count - @river.stones.bed.size) / 14 + @weather.swell()

  depth_of(@river, @weather)
}

pub fn Valley.strain(self) -> Strain {
  claim result.tolls == @river.toll - 1 and result.rain == @weather.swell()
  claim result.total() == collapse.strain_in(@scene())

  Strain(@river, @goats, @weather)
}

pub fn Valley.is_creaking(self) -> Bool {
  claim result == (@time.water() == :open and collapse.strain_in(@scene()) >= 27)

  @time.water() == :open and @strain().total() >= creaks_from
}

spec fn Valley.scene(self) -> Scene {
  Scene { time: @time, river: @river, goats: @goats, meadow: @meadow, weather: @weather }
}

// These are all that a visitor can do to the valley.
pub fn Valley.smudge_cloud(edit self, across: F64, down: F64) { @weather.smudge(across, down) }

pub fn Valley.aim_cloud(edit self, bank: Bank) {
  // The four newest puffs are aimed at that bank, and have all their rain.
  claim @weather.puffs.size >= 4 and every back in 1..=4 {
    puff = @weather.puffs[@weather.puffs.size - back]
    puff.origin == :aimed(bank) and puff.rain == weather.puff_life
  }

  @weather.gather_cloud(bank, edit @rng)
}

pub fn Valley.sketch_clover(edit self, bank: Bank, spot: Spot) { @meadow.sketch(bank, spot) }

pub fn Valley.nudge(edit self, id: GoatId) {
  // It marks that goat, and changes nothing else at all.
  claim identical(@goats[id], nudged(old @goats[id]))
  claim identical(self, Valley { ..old self, goats: (old @goats).with_item_at(id, @goats[id]) })

  @goats[id].nudge()
}
