// The whole valley, which moves on one tick at a time. The same seed gives the same story.
import random { Rng }
import ./calendar { Time }
import ./fresh_sum { depth_of, sum_behind }
import ./goat { Goat, characters, nudged }
import ./growth { grow_clover }
import ./herd { is_fair_herd, tend_herd }
import ./land { Bank, Spot }
import ./meadow { Meadow, tufts_on }
import ./reckoning { Reckoning, reckon }
import ./river { River, ghost_of, still_stands }
import ./specs/collapse
import ./specs/nudge
import ./specs/queue
import ./specs/turn { Scene }
import ./stones { GoatId, goat_count, stone_count }
import ./strain { Strain, creaks_from, most_borne }
import ./sum { Sum }
import ./weather { Weather }

pub type Valley {
  pub readonly time: Time,
  pub readonly river: River,
  pub readonly goats: List<Goat>,
  pub readonly meadow: Meadow,
  pub readonly weather: Weather,
  // What the trolls worked out at the last nightfall.
  pub readonly reckoning: Reckoning?,
  rng: Rng,
}
  claim is_fair_herd(@goats, @river)
  // The queue holds each price once and can be paid for, and there's none on ice or in a flood.
  claim queue.is_orderly(@goats, @river)
  claim @time.water() == :open or queue.length(@goats) == 0
  // Whoever is on the bridge got on after this year's flood, and will be off before the next.
  claim every goat in @goats {
    if goat.task is :crossing(:bridge, length) {
      calendar.flood_length
        <= @time.of_year()
        < calendar.year_length - (length - goat.ticks_at_task)
    }
  }
  // A bridge that's shut has had no toll, and has nobody on it or making for it.
  claim if @river.is_shut(@time) {
    @river.toll == 1 and every goat in @goats {
      not goat.task.needs_stones() and goat.task is not :crossing(:bridge, _)
    }
  }
  // No visitor can move a stone, change the toll, push a goat about or skip a flood.
  claim every pub method except [step] { identical(@river, old @river) and @time == old @time }
  claim every pub method except [step, nudge] { identical(@goats, old @goats) }
  // Nor does a cloud strain the bridge until time has passed.
  claim every pub method except [step] { @weather.swell() == old @weather.swell() }

proof fn only_the_queue_holds_stones(goats: [Goat], river: River) {
  require is_fair_herd(goats, river)
  claim if queue.length(goats) == 0 {
    river.stones.bed.size + river.stones.piers.size == stone_count
  }

  // A goat with a stone in its mouth would be in the queue.
  prove every id, mouth in river.stones.mouths { mouth.is_empty() or goats[id].task.needs_stones() }
}

spec fn has_true_first_sum(goat: Goat, meadow: Meadow, time: Time) -> Bool {
  goat.bank == :west
    and goat.sum.time == time
    and goat.sum.temperament == characters[goat.id].temperament
    and goat.sum.hunger == goat.hunger
    and goat.sum.greener == tufts_on(meadow, :east) - tufts_on(meadow, :west)
    and goat.sum.price == 1
    and goat.sum.spare_stones == stone_count
    and goat.sum.depth == 3
    and goat.sum.water == :flood
    and not goat.sum.is_shut
}

// A valley begins in the last tick of a flood, with every goat at home and every stone in the ford.
pub fn Valley.new(seed: Int) -> Valley {
  claim every goat in result.goats { has_true_first_sum(goat, result.meadow, result.time) }
  claim every goat in result.goats { not goat.is_nudged }

  var rng = random.new(seed), goats = List<Goat>()
  time = Time { tick: calendar.flood_length - 1 }
  river = River()
  meadow = Meadow(edit rng)
  for id in 0..goat_count {
    invariant goats.size == id and every earlier in 0..id { goats[earlier].id == earlier }
    invariant every goat in goats {
      has_true_first_sum(goat, meadow, time) and not goat.is_nudged
    }

    spot = meadow.pick_spot(id, :west, Spot { out: 200.0, along: 130.0 * F64(id) }, edit rng)
    sum = Sum {
      time,
      temperament: characters[id].temperament,
      hunger: rng.below(12),
      greener: meadow.greener_than(:west),
      price: river.toll,
      spare_stones: river.stones.bed.size,
      depth: river.dry_depth(),
      water: time.water(),
      is_shut: false,
    }

    goats.push(Goat(id, :west, spot, sum))
  }

  Valley { time, river, goats, meadow, weather: Weather(), reckoning: none, rng }
}

// The ford's depth, in hooves.
pub fn Valley.depth(self) -> Int {
  claim result == 3 + (stone_count - @river.stones.bed.size) / 14 + @weather.swell()

  depth_of(@river, @weather)
}

pub fn Valley.strain(self) -> Strain {
  claim result.tolls == @river.toll - 1 and result.rain == @weather.swell()
  claim result.total() == collapse.strain_in(@scene())

  Strain(@river, @goats, @weather)
}

pub fn Valley.is_creaking(self) -> Bool {
  claim result == (@time.water() == :open and collapse.strain_in(@scene()) >= 27)

  @time.water() == :open and @strain().total() >= creaks_from
}

spec fn Valley.scene(self) -> Scene {
  Scene { time: @time, river: @river, goats: @goats, meadow: @meadow, weather: @weather }
}

// A tick is `advance`, which has claims of its own, and then perhaps a collapse.
pub fn Valley.step(edit self) {
  spec weighed = advanced(old self).scene()
  claim @time.tick == old @time.tick + 1

  // The two counts of ticks would overflow after millions of years at a gallop.
  claim never panics except [Time.next, Goat.count_tick]

  // The bridge collapses exactly when its strain is over 30 on open water.
  claim if collapse.is_due(weighed) {
    collapse.leads_to(weighed, @scene())
  } else {
    identical(@scene(), weighed)
  }

  // No bridge is left standing with more than it can bear, and none falls twice in a tick.
  claim not collapse.is_due(@scene())
  claim @river.ghosts.size
    == old @river.ghosts.size + Int(@time.is_flood_crest() or collapse.is_due(weighed))

  // The toll starts over only when the bridge falls.
  claim @river.toll >= old @river.toll or @river.ghosts.size > old @river.ghosts.size

  // Whatever becomes of the bridge, a goat that has paid gets over, and on time.
  claim every id: GoatId { turn.gets_across(old @goats[id], @goats[id]) }
  claim every id: GoatId { turn.lands_in_time(@goats[id]) }

  // No nudge is lost or answered twice, and a goat that's free to think never keeps one waiting.
  claim every id: GoatId { nudge.lasts_until_a_sum(old @goats[id], @goats[id]) }
  claim every id, goat in old @goats {
    if goat.is_nudged and goat.task is :grazing | :feasting(_) | :approaching(:ford | :ice) {
      @goats[id].sum.time == @time and not @goats[id].is_nudged
    }
  }

  @advance()
  if @time.water() == :open and @strain().total() > most_borne { @collapse() }
  if @time.of_day() == calendar.nightfall {
    @reckoning = reckon(@time, @river, @depth(), not @weather.puffs.is_empty(), @reckoning)
  }
}

fn Valley.collapse(edit self) {
  proved require @time.water() == :open
  claim collapse.leads_to(old @scene(), @scene())

  @river.collapse(@time)
  spec was = @goats
  spec ruin = Scene { time: @time, river: @river, goats: was, meadow: @meadow, weather: @weather }
  for id in 0..goat_count {
    invariant @goats.size == goat_count
    invariant every done in 0..id { collapse.befalls(was[done], @goats[done], ruin) }
    invariant every later in id..goat_count { identical(@goats[later], was[later]) }

    edit goat = @goats[id]
    goat.lose_footing()
    if goat.task.needs_stones() {
      goat.rethink(sum_behind(0, 0, goat, @river, @meadow, @weather, @time))
    }
  }

  // No new sum chooses a bridge that's shut.
  prove every goat in @goats { not goat.task.needs_stones() }
  proof queue.is_orderly_when_empty(@goats, @river)
}

// The valley as `advance` would leave it, for claims and tests to look at.
fn advanced(take valley: Valley) -> Valley {
  valley.advance()
  valley
}

// All that happens in a tick before the strain is weighed.
fn Valley.advance(edit self) {
  spec before = old @scene()
  claim @time.tick == old @time.tick + 1

  claim never panics except [Time.next, Goat.count_tick]

  // The flood takes the bridge at each crest and at no other time. Only then does the toll drop.
  claim if @time.is_flood_crest() {
    @river.toll == 1
      and @river.stones.piers.is_empty()
      and @river.ghosts == old @river.ghosts + [ghost_of(old @river, @time.year() - 1, :flood)]
      and @river.bridge != old @river.bridge
      and @river.ford != old @river.ford
      and @river.collapsed_at == old @river.collapsed_at
  } else {
    @river.toll >= old @river.toll and still_stands(old @river, @river)
  }

  // No goat goes down with it, and the new ford has every stone.
  claim if @time.is_flood_crest() {
    @river.stones.bed.size == stone_count
      and every goat in @goats { goat.task is not :crossing(:bridge, _) }
  }

  // Otherwise the toll rises by one, and the piers by its price, for each goat that steps on.
  claim if not @time.is_flood_crest() { turn.has_taken_tolls(before, @scene(), goat_count) }

  // Every goat does exactly what its sum says.
  claim every id: GoatId { turn.keeps_to_its_sum(old @goats[id], @goats[id]) }
  claim every id: GoatId { turn.holds_its_course(before, @scene(), id) }
  claim every id: GoatId { turn.lands_in_time(@goats[id]) }
  claim every id: GoatId { turn.pays_its_price(before, @scene(), id) }
  claim every id: GoatId { turn.looks_before_it_leaps(before, @scene(), id) }

  // A nudged goat thinks as soon as it can, and loses nothing by it.
  claim every id: GoatId { nudge.is_answered(before, @scene(), id) }

  // And its sum tells it the truth.
  claim every id: GoatId { turn.has_true_figures(before, @scene(), id) }
  claim every id: GoatId { turn.sees_true_clover(@scene(), id, goat_count) }

  // A sum is dated with the tick on which it's done, and keeps that date until it's rubbed out.
  claim every id: GoatId {
    @goats[id].sum.time
      == if turn.has_new_sum(@goats[id]) { @time } else { old @goats[id].sum.time }
  }

  // No clover goes, but for the tufts that goats bite off.
  claim every bank: Bank {
    turn.clover_met(@scene(), bank, 0, goat_count) >= tufts_on(old @meadow, bank)
  }

  // The valley is whole again only once every goat has caught up with the time. Until then, the
  // helpers get just the parts that they need.
  @time = @time.next()
  @weather.step(@time.season(), edit @rng)
  grow_clover(edit @meadow, :west, @weather, @time.season(), edit @rng)
  grow_clover(edit @meadow, :east, @weather, @time.season(), edit @rng)
  spec grown = @meadow
  prove every bank: Bank { tufts_on(grown, bank) >= tufts_on(old @meadow, bank) }
  tend_herd(edit @goats, edit @river, edit @meadow, @weather, @time, edit @rng)

  // The banks have only grown, and then been bitten.
  prove every bank: Bank {
    turn.clover_met(
      Scene { time: @time, river: @river, goats: @goats, meadow: @meadow, weather: @weather },
      bank,
      0,
      goat_count,
    ) == tufts_on(grown, bank)
  }

  // The crest comes in a flood, when nobody is queueing and nobody has paid.
  prove @time.of_year() == (old @time.of_year() + 1) % calendar.year_length
  prove @time.water() == :open or (queue.length(@goats) == 0 and queue.dues(@goats) == 0)
  prove @time.water() == :flood or not @time.is_flood_crest()
  proof only_the_queue_holds_stones(@goats, @river)
  prove @time.water() != :flood or every goat in @goats { not turn.has_just_paid(goat) }
  prove @time.water() != :flood
    or (@river.toll == old @river.toll and @river.stones.piers.size == old @river.stones.piers.size)

  if @time.is_flood_crest() { @river.topple(@time.year() - 1, @rng.below(1000)) }
  proof queue.is_orderly_when_empty(@goats, @river)
}

// These are all that a visitor can do to the valley.
pub fn Valley.smudge_cloud(edit self, across: F64, down: F64) { @weather.smudge(across, down) }

pub fn Valley.aim_cloud(edit self, bank: Bank) {
  // The four newest puffs are aimed at that bank, and have all their rain.
  claim @weather.puffs.size >= 4 and every back in 1..=4 {
    puff = @weather.puffs[@weather.puffs.size - back]
    puff.origin == :aimed(bank) and puff.rain == weather.puff_life
  }

  @weather.gather_cloud(bank, edit @rng)
}

pub fn Valley.sketch_clover(edit self, bank: Bank, spot: Spot) { @meadow.sketch(bank, spot) }

pub fn Valley.nudge(edit self, id: GoatId) {
  // It marks that goat, and changes nothing else at all.
  claim identical(@goats[id], nudged(old @goats[id]))
  claim identical(self, Valley { ..old self, goats: (old @goats).with_item_at(id, @goats[id]) })

  @goats[id].nudge()
}
