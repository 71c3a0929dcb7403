// How times, tempos and joins are put into words.
import ../rules/opening { Opening }
import ../rules/pace { Pace, Tempo }
import ../rules/tune { Join, Tune }
import ../rules/version { Version }

// As in "1:05.5".
pub fn clock(tenths: Int) -> Text { "{minutes(tenths)}.{tenths % 10}" }

// As in "1:05".
pub fn minutes(tenths: Int) -> Text { "{tenths / 600}:{(tenths / 10 % 60).zero_pad(2)}" }

pub fn seconds(tenths: Int) -> Text { "{tenths / 10}.{tenths % 10} s" }

pub fn bpm(tempo: Tempo) -> Text {
  if tempo % 100 == 0 { "{tempo / 100}" } else { "{tempo / 100}.{(tempo % 100).zero_pad(2)}" }
}

pub fn tempo_range(pace: Pace) -> Text {
  if pace.leeway == 0 { return "{pace.bpm} bpm" }
  "{bpm(pace.slowest())} to {bpm(pace.fastest())} bpm"
}

pub fn tempo_change(pace: Pace, tempo: Tempo) -> Text {
  if tempo == pace.written() { return "as written" }
  percent = F64((tempo - pace.written()).abs()) / F64(pace.bpm)
  amount = if percent < 0.05 { "a hair" } else { "{percent.to_fixed(1)}%" }
  if tempo > pace.written() { "{amount} faster" } else { "{amount} slower" }
}

pub fn join_name(join: Join) -> Text { "{join.from + 1} → {join.to + 1}" }

pub fn join_effect(join: Join) -> Text {
  bars = join.span().with_noun("bar", "bars")
  if join.is_repeat() { "Repeats {bars}" } else { "Skips {bars}" }
}

pub fn opening_name(opening: Opening) -> Text {
  match opening {
    :top => "From the top"
    :somewhere_new => "Somewhere new"
    :at(bar) => "At bar {bar + 1}"
  }
}

pub fn bar_range(first: Int, last: Int) -> Text {
  if first == last { "{first + 1}" } else { "{first + 1}–{last + 1}" }
}

// The bars that are played, as in "1–5, 18–21".
pub fn route(version: Version) -> Text {
  cuts = [0] + version.splices().map(splice => Int(splice.position)) + [version.bars.size]
  runs = List.filled_by(
    cuts.size - 1,
    i => bar_range(version.bars[cuts[i]], version.bars[cuts[i + 1] - 1]),
  )
  runs.join(", ")
}

expect clock(655) == "1:05.5" and seconds(7) == "0.7 s"
expect bpm(12_000) == "120" and bpm(11_905) == "119.05"
expect tempo_change(Pace { bpm: 120 }, 11_760) == "2.0% slower"
expect tempo_change(Pace { bpm: 120 }, 12_001) == "a hair faster"
expect route(Version { bars: [0, 0, 1, 2, 6, 7], tempo: 12_000 }) == "1, 1–3, 7–8"
