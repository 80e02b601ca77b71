// The stages that tests draw at random.
import ./budget { Millis }
import ./fake_processes { Behavior, Growth, Temper }
import ./simulation { sorter }

pub table Pace | speed: Size {
  stalled      | 0
  crawling     | 3
  slow         | 30
  quick        | 200
}

pub type Tenths = Int where 0 <= it <= 60
pub type Percent = Int where 0 <= it < 100

// The sample writer's speed. In its finish time of 6 s, the slowest of these can only just record
// 64 KiB.
pub type SampleSpeed = Int where 11 <= it <= 100

pub data Quirks {
  pace: Pace,
  finish: Tenths,
  crashes_at: Tenths?,
  forks_at: Tenths?,
  temper: Temper,
  growth: Growth,
  leaves_strays: Bool,
}

pub type Middle = List<Quirks> where it.size <= 3

pub fn Quirks.behavior(self) -> Behavior {
  crashes_at: Millis? = if @crashes_at is some(tenths) { tenths * 100 } else { none }
  Behavior {
    speed: @pace.speed,
    finish: @finish * 100,
    crashes_at,
    forks_at: @forks_at.map(tenths => tenths * 100),
    temper: @temper,
    growth: @growth,
    leaves_strays: @leaves_strays,
  }
}

pub fn behaviors_of(source: Quirks, middle: [Quirks], writer: Behavior) -> List<Behavior> {
  [source.behavior()] + middle.map(quirks => quirks.behavior()) + [writer]
}

// When a stage first writes: at once, after so many tenths of a second, or when its input ends.
pub type Release = at_once | after(Tenths) | at_the_end
pub data Hoarder { quirks: Quirks, release: Release }
pub type Hoarders = List<Hoarder> where 1 <= it.size <= 3

pub fn Hoarder.behavior(self) -> Behavior {
  hoards_until = match @release {
    :at_once => 0
    :after(tenths) => tenths * 100
    :at_the_end => sorter.hoards_until
  }

  Behavior { ..@quirks.behavior(), hoards_until }
}
