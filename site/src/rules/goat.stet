// A goat, whose task can only ever be the one that its sum calls for.
import ./land { Bank, Spot }
import ./stones { GoatId }
import ./sum { Decision, Sum, Temperament, Way }

pub const most_hunger = 30

// The ticks that it takes to swallow a bite.
pub const per_chew = 130
pub type Chewing = Int where 0 <= it <= per_chew

pub data Character { name: Text, temperament: Temperament }

pub const characters = [
  Character { name: "Gruff", temperament: :sensible },
  Character { name: "Biscuit", temperament: :greedy },
  Character { name: "Duchess", temperament: :dainty },
  Character { name: "Farthing", temperament: :stingy },
  Character { name: "Wobble", temperament: :nervous },
  Character { name: "Puddle", temperament: :amphibious },
  Character { name: "Euclid", temperament: :sensible },
  Character { name: "Pip", temperament: :nervous },
]

// How a goat gets over, and the way that its sum chose. It swims if the bridge collapses under it.
pub table Passage | way: Way {
  bridge          | :bridge
  swim            | :bridge
  ford            | :ford
  ice             | :ice
}

pub type Task =
  | grazing
  // Going to the ford for stones, or picking them up.
  | fetching
  | approaching(Way)
  // `length` is how many ticks the crossing takes.
  | crossing(passage: Passage, length: Int)
  // Over, and eating what it came for.
  | feasting(Passage)

// The decision that a task carries out.
pub fn Task.purpose(self) -> Decision {
  match self {
    :grazing => :stay
    :fetching => :cross(:bridge)
    :approaching(way) => :cross(way)
    :crossing(passage, _) | :feasting(passage) => :cross(passage.way)
  }
}

pub fn Task.needs_stones(self) -> Bool { self is :fetching | :approaching(:bridge) }

pub type Goat {
  pub readonly id: GoatId,
  pub readonly bank: Bank,
  pub readonly sum: Sum,
  // The bank on which it did that sum.
  pub readonly summed_on: Bank,
  pub readonly task: Task,
  // Whether a visitor is waiting for its next sum.
  pub readonly is_nudged: Bool,
  pub ticks_at_task: Size,
  pub hunger: Size,
  // The ticks until it has swallowed its last bite.
  pub chewing: Chewing,
  pub spot: Spot,
  // Where it means to eat next.
  pub goal: Spot,
}
  // Every goat does what its sum says.
  claim @task.purpose() == @sum.decision()
  // It has changed banks since that sum only if it has finished the crossing that the sum chose.
  claim (@bank != @summed_on) == (@task is :feasting(_))

pub fn Goat.new(id: GoatId, bank: Bank, spot: Spot, sum: Sum) -> Goat {
  task = first_task(sum.decision())
  Goat {
    id,
    bank,
    sum,
    summed_on: bank,
    task,
    is_nudged: false,
    ticks_at_task: 0,
    hunger: sum.hunger,
    chewing: 0,
    spot,
    goal: spot,
  }
}

fn first_task(decision: Decision) -> Task {
  match decision {
    :stay => :grazing
    :cross(:bridge) => :fetching
    :cross(way) => :approaching(way)
  }
}

pub fn Goat.name(self) -> Text { characters[@id].name }

pub fn Goat.count_tick(edit self) { @ticks_at_task += 1 }

pub fn Goat.nudge(edit self) { @is_nudged = true }

pub spec fn nudged(goat: Goat) -> Goat { Goat { ..goat, is_nudged: true } }

// Rubs out the old sum, and starts on what the new one says. Any new sum answers a nudge.
pub fn Goat.rethink(edit self, sum: Sum) {
  proved require @task is not :crossing(_, _)

  (@sum, @summed_on, @task, @ticks_at_task) = (sum, @bank, first_task(sum.decision()), 0)
  @is_nudged = false
}

pub fn Goat.join_queue(edit self) {
  proved require @task == :fetching

  (@task, @ticks_at_task) = (:approaching(:bridge), 0)
}

pub fn Goat.set_off(edit self, passage: Passage, length: Int) {
  proved require @task == :approaching(passage.way) and passage != :swim

  (@task, @ticks_at_task) = (:crossing(passage, length), 0)
}

// If it's on the bridge, it swims the rest of the way in the time that's left.
pub fn Goat.lose_footing(edit self) {
  if @task is :crossing(:bridge, length) { @task = :crossing(:swim, length) }
}

pub fn Goat.arrive(edit self, passage: Passage) {
  proved require @task is :crossing(crossed_by, _) and crossed_by == passage

  (@bank, @task, @ticks_at_task) = (@bank.other(), :feasting(passage), 0)
}
