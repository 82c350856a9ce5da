// The valley's clock. Everything that happens there is counted in ticks.

// At an amble, which is the slowest pace.
pub const ticks_per_second = 60

// A day begins at dawn, and its night runs from nightfall to the next dawn.
pub const day_length = 1200
pub const nightfall = 800
pub const days_per_year = 9
pub const year_length = day_length * days_per_year

// The flood opens the year. It topples the bridge at its crest, and is gone before that night.
pub const flood_crest = 300
pub const flood_length = 660

pub table Season | label: Str | first_day: Int | days: Int {
  spring         | "Spring"   | 0              | 2
  summer         | "Summer"   | 2              | 3
  autumn         | "Autumn"   | 5              | 2
  winter         | "Winter"   | 7              | 2
}

pub type Water = open | frozen | flood

pub data Time { tick: Size }

pub fn Time.next(self) -> Time { Time { tick: @tick + 1 } }
pub fn Time.of_day(self) -> Int { @tick % day_length }
pub fn Time.of_year(self) -> Int { @tick % year_length }
pub fn Time.year(self) -> Int { @tick / year_length + 1 }
pub fn Time.is_night(self) -> Bool { @of_day() >= nightfall }
pub fn Time.is_flood_crest(self) -> Bool { @of_year() == flood_crest }
pub fn Time.seconds(self) -> F64 { F64(@tick) / F64(ticks_per_second) }

pub fn Time.season(self) -> Season {
  day = @of_year() / day_length
  if day >= Season.winter.first_day { return :winter }
  if day >= Season.autumn.first_day { return :autumn }
  if day >= Season.summer.first_day { :summer } else { :spring }
}

// The ticks since this season began.
pub fn Time.of_season(self) -> Int { @of_year() - @season().first_day * day_length }

pub fn Time.water(self) -> Water {
  if @season() == :winter { :frozen } else if @of_year() < flood_length { :flood } else { :open }
}

pub fn Time.label(self) -> Text {
  part = if @is_night() { "night" } else { "day" }
  "Year {@year()}, {@season().name}, {part} {@of_season() / day_length + 1} of {@season().days}"
}

// The valley's claims ask the calendar when it floods and freezes, so this holds it to every year.
pub proof fn every_year_floods_and_freezes(time: Time) {
  spec of_year = time.tick % year_length
  claim time.is_flood_crest() == (of_year == flood_crest)
  claim (time.water() == :flood) == (of_year < flood_length)
  claim (time.water() == :frozen) == (of_year >= year_length - Season.winter.days * day_length)
  claim 0 <= flood_crest < flood_length
}

// They also ask it for a ghost's year, and whether it's night.
pub proof fn years_count_from_one_and_days_end_in_night(time: Time) {
  claim (time.year() - 1) * year_length <= time.tick < time.year() * year_length
  claim time.is_night() == (time.tick % day_length >= nightfall)
  claim 0 < nightfall < day_length
}
