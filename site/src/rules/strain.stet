// What the bridge has to bear.
import ./goat { Goat }
import ./river { River }
import ./weather { Weather }

pub const most_borne = 30
pub const creaks_from = 27
const per_goat = 2

// Its three parts. `goats` is what those on the bridge add, and not how many they are.
pub data Strain { tolls: Int, goats: Int, rain: Int }

pub fn Strain.new(river: River, goats: [Goat], weather: Weather) -> Strain {
  Strain {
    tolls: river.toll - 1,
    goats: per_goat * goats.count(goat => goat.task is :crossing(:bridge, _)),
    rain: weather.swell(),
  }
}

pub fn Strain.total(self) -> Int { @tolls + @goats + @rain }
