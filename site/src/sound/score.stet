// Puts every note and syllable at its time. Times here are in milliseconds.
import ../rules/arrangement { Arrangement }
import ../rules/pace { Tempo, breath }
import ../rules/promises { leaves_announcer_alone }
import ../rules/show { Show }
import ../rules/timeline { Break, Span, Time }
import ../rules/tune { BarIndex, Join }
import ../rules/version { Version }
import ./band { Hit, Instrument, ticks_per_bar }
import ./hearing
import ./mumble { Syllable }

pub const ms_per_tenth = 100

pub type Source = note(instrument: Instrument, pitch: Int, level: F64) | speech(Syllable)

// It's silent before `start` and from `end` on, however long its instrument would go on sounding.
//
// `ring_ms` is none unless Ring out is on and this is a note that rings. Then it's how much of the
// note comes after the last bar line. So 0 isn't off: that note has no room to ring, and is still
// faded out, inside the last bar.
pub data Sound { start: Int, end: Int, source: Source, ring_ms: Int? = none }
  where 0 <= start <= end and 0 <= (ring_ms else 0) <= end - start

// How long after its start a version reaches a tick.
pub fn tick_time(tempo: Tempo, tick: Int) -> Int { tick * 1_000_000 / tempo }

pub fn duration(version: Version) -> Int {
  tick_time(version.tempo, version.bars.size * ticks_per_bar)
}

// How long a version rings on past its last bar, if nothing is in its way.
pub fn full_ring(show: Show, version: Version) -> Int {
  if version.bars.last() == show.tune.bars.size - 1 { show.ring_out * ms_per_tenth } else { 0 }
}

// The ring gives way to the announcer's breath, which the version itself was fitted to leave.
fn ring_in_gap(show: Show, gap: Span, version: Version) -> Int {
  min(full_ring(show, version), (gap.length() - breath) * ms_per_tenth - duration(version))
}

// How much of a gap is left when its version has rung out, to the nearest tenth of a second.
pub fn silence_after(show: Show, gap: Span, version: Version) -> Int {
  heard = duration(version) + ring_in_gap(show, gap, version)
  gap.length() - (heard + ms_per_tenth / 2) / ms_per_tenth
}

// A bar as it's played, with the join that led to it if there was one.
pub data Place { bar: BarIndex, join: Join? }

// The last bar is still sounding for as long as it rings.
pub fn place_in(version: Version, ring_ms: Int, ms: Int) -> Place? {
  is_ringing = 0 <= ms - duration(version) < ring_ms
  position = if is_ringing {
    version.bars.size - 1
  } else {
    ms * version.tempo / (ticks_per_bar * 1_000_000)
  }

  bar = try version.bars.get(position)
  Place { bar, join: version.splices().first_where(splice => splice.position == position)?.join }
}

pub fn place_in_show(arranged: Arrangement, ms: Int) -> Place? {
  index = try arranged.show.timeline.gap_at(ms / ms_per_tenth)
  version = try arranged.versions[index]
  gap = arranged.gap(index)
  place_in(version, ring_in_gap(arranged.show, gap, version), ms - gap.start * ms_per_tenth)
}

pub fn whole_show(arranged: Arrangement) -> List<Sound> {
  claim every sound in result { hearing.is_in_turn(arranged.show.timeline, sound) }

  // The band plays each gap's version, all of it, and nothing else.
  claim every index in 0..arranged.versions.size { hearing.has_gap(result, arranged, index) }
  claim every sound in result {
    sound.source is :speech(_)
      or any index in 0..arranged.versions.size { hearing.is_from_gap(sound, arranged, index) }
  }

  // With Ring out off, no sound is held or faded.
  claim if arranged.show.ring_out == 0 {
    every sound in result { sound.ring_ms is none }
  }

  // No gap that's fitted is silent, or loses its ending.
  claim every index in 0..arranged.versions.size {
    hearing.is_gap_heard(result, arranged, index)
  } by {
    hearing.hits_suffice_for_gap(result, arranged, index)
  }

  claim never panics

  var sounds = List<Sound>()
  for index in 0..arranged.versions.size { sounds.append(gap_music(arranged, index)) }
  for talk in arranged.show.timeline.breaks { sounds.append(speech(talk)) }
  sounds
}

fn gap_music(arranged: Arrangement, index: Size) -> List<Sound> {
  require index < arranged.versions.size
  claim every sound in result { hearing.is_in_turn(arranged.show.timeline, sound) }
  claim hearing.has_gap(result, arranged, index)
  claim every sound in result { hearing.is_from_gap(sound, arranged, index) }

  version = arranged.versions[index] else return []
  prove leaves_announcer_alone(arranged.show, arranged.show.timeline.gap(index).start, version)
  gap = arranged.gap(index)
  music(arranged.show, version, gap.start, ring_in_gap(arranged.show, gap, version))
}

pub fn music(show: Show, version: Version, start: Time, ring_ms: Int) -> List<Sound> {
  require 0 <= ring_ms <= show.ring_out * 100
  claim hearing.has_version(result, show, start, version, ring_ms)
  claim every sound in result {
    hearing.is_from_version(sound, show, start, version, ring_ms)
  }

  claim every sound in result {
    sound.source is :note(_, _, _)
      and start * 100 <= sound.start
      and (sound.end - ring_ms - start * 100) * version.tempo <= version.bars.size * 24_000_000
  }

  var sounds = List<Sound>()
  last_tick = version.bars.size * ticks_per_bar
  for position, bar in version.bars {
    for hit in show.band.play(show.tune.bars[bar], bar == show.tune.bars.size - 1) {
      tick = position * ticks_per_bar + hit.tick
      end = start * ms_per_tenth + tick_time(version.tempo, min(tick + hit.ticks, last_tick))
      ring = if hit.rings_out and show.ring_out > 0 { some(ring_ms) } else { none }
      sounds.push(Sound {
        start: start * ms_per_tenth + tick_time(version.tempo, tick),
        end: end + (ring else 0),
        source: :note(hit.instrument, hit.pitch, hit.level),
        ring_ms: ring,
      })
    }
  }

  sounds
}

fn speech(talk: Break) -> List<Sound> {
  claim every sound in result {
    sound.source is :speech(_)
      and sound.ring_ms is none
      and hearing.is_within(sound, talk.start * 100, talk.end * 100)
  }

  // The announcer finishes a little early, so as not to tread on the first note.
  length = talk.length() * ms_per_tenth - 150
  slices = mumble.speak(talk.words, length)
  var sounds = List<Sound>()
  for index, slice in slices {
    syllable = slice else continue
    start = talk.start * ms_per_tenth + length * index / slices.size
    end = talk.start * ms_per_tenth + length * (index + 1) / slices.size
    sounds.push(Sound { start, end, source: :speech(syllable) })
  }

  sounds
}
