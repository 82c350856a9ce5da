// One tick of the valley. The clock and the weather move on, clover grows, and the goats take their
// turns. Then the bridge may fall, and at nightfall the trolls reckon.
part of valley

// A tick is `advance`, which has claims of its own, and then perhaps a collapse.
pub fn Valley.step(edit self) {
  spec weighed = advanced(old self).scene()
  claim @time.tick == old @time.tick + 1

  // The two counts of ticks would overflow after millions of years at a gallop.
  claim never panics except [Time.next, Goat.count_tick]

  // The bridge collapses exactly when its strain is over 30 on open water.
  claim if collapse.is_due(weighed) {
    collapse.leads_to(weighed, @scene())
  } else {
    identical(@scene(), weighed)
  }

  // No bridge is left standing with more than it can bear, and none falls twice in a tick.
  claim not collapse.is_due(@scene())
  claim @river.ghosts.size
    == old @river.ghosts.size + Int(@time.is_flood_crest() or collapse.is_due(weighed))

  // The toll starts over only when the bridge falls.
  claim @river.toll >= old @river.toll or @river.ghosts.size > old @river.ghosts.size

  // Whatever becomes of the bridge, a goat that has paid gets over, and on time.
  claim every id: GoatId { turn.gets_across(old @goats[id], @goats[id]) }
  claim every id: GoatId { turn.lands_in_time(@goats[id]) }

  // No nudge is lost or answered twice, and a goat that's free to think never keeps one waiting.
  claim every id: GoatId { nudge.lasts_until_a_sum(old @goats[id], @goats[id]) }
  claim every id, goat in old @goats {
    if goat.is_nudged and goat.task is :grazing | :feasting(_) | :approaching(:ford | :ice) {
      @goats[id].sum.time == @time and not @goats[id].is_nudged
    }
  }

  @advance()
  if @time.water() == :open and @strain().total() > most_borne { @collapse() }
  if @time.of_day() == calendar.nightfall {
    @reckoning = reckon(@time, @river, @depth(), not @weather.puffs.is_empty(), @reckoning)
  }
}

// All that happens in a tick before the strain is weighed.
fn Valley.advance(edit self) {
  spec before = old @scene()
  claim @time.tick == old @time.tick + 1

  claim never panics except [Time.next, Goat.count_tick]

  // The flood takes the bridge at each crest and at no other time. Only then does the toll drop.
  claim if @time.is_flood_crest() {
    @river.toll == 1
      and @river.stones.piers.is_empty()
      and @river.ghosts == old @river.ghosts + [ghost_of(old @river, @time.year() - 1, :flood)]
      and @river.bridge != old @river.bridge
      and @river.ford != old @river.ford
      and @river.collapsed_at == old @river.collapsed_at
  } else {
    @river.toll >= old @river.toll and still_stands(old @river, @river)
  }

  // No goat goes down with it, and the new ford has every stone.
  claim if @time.is_flood_crest() {
    @river.stones.bed.size == stone_count
      and every goat in @goats { goat.task is not :crossing(:bridge, _) }
  }

  // Otherwise the toll rises by one, and the piers by its price, for each goat that steps on.
  claim if not @time.is_flood_crest() { turn.has_taken_tolls(before, @scene(), goat_count) }

  // Every goat does exactly what its sum says.
  claim every id: GoatId { turn.keeps_to_its_sum(old @goats[id], @goats[id]) }
  claim every id: GoatId { turn.holds_its_course(before, @scene(), id) }
  claim every id: GoatId { turn.lands_in_time(@goats[id]) }
  claim every id: GoatId { turn.pays_its_price(before, @scene(), id) }
  claim every id: GoatId { turn.looks_before_it_leaps(before, @scene(), id) }

  // A nudged goat thinks as soon as it can, and loses nothing by it.
  claim every id: GoatId { nudge.is_answered(before, @scene(), id) }

  // And its sum tells it the truth.
  claim every id: GoatId { true_sum.held_at_its_turn(before, @scene(), id, goat_count) }

  // A sum is dated with the tick on which it's done, and keeps that date until it's rubbed out.
  claim every id: GoatId {
    @goats[id].sum.time
      == if turn.has_new_sum(@goats[id]) { @time } else { old @goats[id].sum.time }
  }

  // No clover goes, but for the tufts that goats bite off.
  claim every bank: Bank {
    turn.clover_met(@scene(), bank, 0, goat_count) >= tufts_on(old @meadow, bank)
  }

  // The valley is whole again only once every goat has caught up with the time. Until then, the
  // helpers get just the parts that they need.
  @time = @time.next()
  @weather.step(@time.season(), edit @rng)
  grow_clover(edit @meadow, :west, @weather, @time.season(), edit @rng)
  grow_clover(edit @meadow, :east, @weather, @time.season(), edit @rng)
  spec grown = Scene { ..before, time: @time, meadow: @meadow, weather: @weather }
  tend_herd(edit @goats, edit @river, edit @meadow, @weather, @time, edit @rng)
  spec tended = Scene { ..grown, river: @river, goats: @goats, meadow: @meadow }
  proof tick_proof.end_turns(before, grown, tended)
  if @time.is_flood_crest() { @river.topple(@time.year() - 1, @rng.below(1000)) }
  proof queue.is_orderly_when_empty(@goats, @river)
}

// The valley as `advance` would leave it, for claims and tests to look at.
fn advanced(take valley: Valley) -> Valley {
  valley.advance()
  valley
}

fn Valley.collapse(edit self) {
  proved require @time.water() == :open
  claim collapse.leads_to(old @scene(), @scene())

  @river.collapse(@time)
  spec was = @goats
  spec ruin = Scene { time: @time, river: @river, goats: was, meadow: @meadow, weather: @weather }
  for id in 0..goat_count {
    invariant @goats.size == goat_count
    invariant every done in 0..id { collapse.befalls(was[done], @goats[done], ruin) }
    invariant every later in id..goat_count { identical(@goats[later], was[later]) }

    edit goat = @goats[id]
    goat.lose_footing()
    if goat.task.needs_stones() {
      goat.rethink(sum_behind(0, 0, goat, @river, @meadow, @weather, @time))
    }
  }

  // No new sum chooses a bridge that's shut.
  prove every goat in @goats { not goat.task.needs_stones() }
  proof queue.is_orderly_when_empty(@goats, @river)
}
