// How fast a version may be played, and how near to the announcer it has to finish.
import json { Json }
import ./promises { fills }
import ./timeline { Time }

// The music always leaves this long, in tenths of a second, for the announcer to draw breath.
pub const breath = 2

// A bar's length in tenths of a second, multiplied by its tempo. That's four beats, at 600 tenths
// to a minute and 100 hundredths to a beat a minute.
pub const bar_time = 240_000

pub type Bpm = Int where 50 <= it <= 200, "Choose a tempo from 50 to 200."

// How far the tempo may stray either way, as a percentage.
pub type Leeway = Int where 0 <= it <= 10

// The longest silence before the announcer speaks, in tenths of a second.
pub type Silence = Int where breath < it <= 30

// In hundredths of a beat a minute.
pub type Tempo = Int where 4_500 <= it <= 22_000

pub data Pace { bpm: Bpm, leeway: Leeway = 4, silence: Silence = 10 }

pub Pace is Json

pub fn Pace.written(self) -> Tempo { @bpm * 100 }

pub fn Pace.slowest(self) -> Tempo { @bpm * (100 - @leeway) }

pub fn Pace.fastest(self) -> Tempo { @bpm * (100 + @leeway) }

// The tempo nearest to the written one at which `count` bars fill the gap.
pub fn Pace.tempo_for(self, gap: Time, count: Size) -> Tempo? {
  require 1 <= count <= @most_bars(gap)
  claim if result is some(tempo) { fills(self, gap, count, tempo) }
  claim every other: Tempo {
    if fills(self, gap, count, other) {
      result is some(tempo) and (tempo - @bpm * 100).abs() <= (other - @bpm * 100).abs()
    }
  }

  low = max(@slowest(), (count * bar_time).ceil_div(gap - breath))
  high = if gap <= @silence {
    @fastest()
  } else {
    min(@fastest(), count * bar_time / (gap - @silence))
  }

  if low > high { return none }
  @written().clamp(low, high)
}

// Whether any of these numbers of bars would fill the gap.
pub fn Pace.can_fill(self, gap: Time, counts: [Size]) -> Bool {
  most = @most_bars(gap)
  counts.any(count => 1 <= count <= most and @tempo_for(gap, count) is not none)
}

// No more bars than this can be played in the gap.
pub fn Pace.most_bars(self, gap: Time) -> Size {
  claim every count: Size {
    every tempo: Tempo {
      if count >= 1 and fills(self, gap, count, tempo) { count <= result }
    }
  }

  max(gap - breath, 0) * @fastest() / bar_time
}
