// What a listener is promised about a score. None of this runs, and it works out its own times.
import ../rules/arrangement { Arrangement }
import ../rules/bar { Bar, Chord, Note }
import ../rules/show { Show }
import ../rules/timeline { Time, Timeline }
import ../rules/version { Version }
import ./band { Band, Hit }
import ./score { Sound }

// The announcer speaks only in a break. The band is silent in all of them, and for 200 ms before
// each of them and the show's end, however long it's told to ring.
pub spec fn is_in_turn(timeline: Timeline, sound: Sound) -> Bool {
  match sound.source {
    :speech(_) => timeline.breaks.any(talk => is_within(sound, talk.start * 100, talk.end * 100))
    :note(_, _, _) => sound.end <= timeline.length * 100 - 200 and every talk in timeline.breaks {
      sound.end <= talk.start * 100 - 200 or talk.end * 100 <= sound.start
    }
  }
}

pub spec fn is_within(sound: Sound, start: Int, end: Int) -> Bool {
  start <= sound.start and sound.end <= end
}

// The millisecond at which a version reaches a tick. There are six ticks to a beat, so at a tempo
// of one hundredth of a beat a minute, each would last a thousand seconds.
pub spec fn time_of(start: Time, version: Version, tick: Int) -> Int {
  start * 100 + tick * 1_000_000 / version.tempo
}

// A gap's version rings for as long as Ring out says, or else until 200 ms before the gap ends.
pub spec fn ring_of(show: Show, index: Size, version: Version) -> Int {
  gap = show.timeline.gap(index)
  min(
    show.ring_out * 100,
    gap.end * 100 - 200 - time_of(gap.start, version, version.bars.size * 24),
  )
}

// The sound is this hit, in the bar at `position`. It's cut short only by the version's end, and
// goes on for `ring` milliseconds more only if it's one that rings out and Ring out is on.
pub spec fn is_hit(
  sound: Sound,
  show: Show,
  start: Time,
  version: Version,
  ring: Int,
  position: Int,
  hit: Hit,
) -> Bool {
  tick = position * 24 + hit.tick
  end = time_of(start, version, min(tick + hit.ticks, version.bars.size * 24))
  identical(sound.source, :note(hit.instrument, hit.pitch, hit.level))
    and sound.start == time_of(start, version, tick)
    and if hit.rings_out and show.ring_out > 0 {
      sound.end == end + ring and sound.ring_ms is some(ms) and ms == ring
    } else {
      sound.end == end and sound.ring_ms is none
    }
}

// Nothing is left out: every hit of every bar is there, at its time.
pub spec fn has_version(
  sounds: [Sound],
  show: Show,
  start: Time,
  version: Version,
  ring: Int,
) -> Bool {
  every position, bar in version.bars {
    bar < show.tune.bars.size
      and show.band.play(show.tune.bars[bar], bar == show.tune.bars.size - 1) returns _
      and every hit in show.band.play(show.tune.bars[bar], bar == show.tune.bars.size - 1) {
        sounds.any(sound => is_hit(sound, show, start, version, ring, position, hit))
      }
  }
}

// Nothing is added: the sound is a hit of one of the version's bars, at that bar's time.
pub spec fn is_from_version(
  sound: Sound,
  show: Show,
  start: Time,
  version: Version,
  ring: Int,
) -> Bool {
  any position, bar in version.bars {
    any hit in show.band.play(show.tune.bars[bar], bar == show.tune.bars.size - 1) {
      is_hit(sound, show, start, version, ring, position, hit)
    }
  }
}

pub spec fn has_gap(sounds: [Sound], arranged: Arrangement, index: Size) -> Bool {
  if arranged.versions[index] is some(version) {
    show = arranged.show
    has_version(
      sounds,
      show,
      show.timeline.gap(index).start,
      version,
      ring_of(show, index, version),
    )
  }
}

pub spec fn is_from_gap(sound: Sound, arranged: Arrangement, index: Size) -> Bool {
  version = arranged.versions[index] else return false
  show = arranged.show
  is_from_version(
    sound,
    show,
    show.timeline.gap(index).start,
    version,
    ring_of(show, index, version),
  )
}

// What the writer would miss, said without the band's parts: a gap that's fitted has the melody and
// the bass of each of its bars, and the last that's heard in it is the marked ending.
pub spec fn is_gap_heard(sounds: [Sound], arranged: Arrangement, index: Size) -> Bool {
  version = arranged.versions[index] else return true
  Show { tune, band, timeline, .. } = arranged.show
  start = timeline.gap(index).start
  has_bars = every position, bar in version.bars {
    is_bar_heard(sounds, band, tune.bars[bar], start, version, position)
  }

  has_bars and every bar in tune.ending..tune.bars.size {
    position = version.bars.size - (tune.bars.size - bar)
    is_bar_heard(sounds, band, tune.bars[bar], start, version, position)
  }
}

spec fn is_bar_heard(
  sounds: [Sound],
  band: Band,
  bar: Bar,
  start: Time,
  version: Version,
  position: Int,
) -> Bool {
  sounds.any(sound => is_root(sound, bar.chord, time_of(start, version, position * 24)))
    and every note in bar.notes {
      sounds.any(sound => is_note(sound, band, note, start, version, position))
    }
}

spec fn is_root(sound: Sound, chord: Chord, time: Int) -> Bool {
  sound.source is :note(:bass, pitch, level)
    and pitch % 12 == chord.root
    and level >= 0.1
    and sound.start == time
    and sound.end > time
}

// A step is three ticks, and a swung note comes one tick late.
spec fn is_note(
  sound: Sound,
  band: Band,
  note: Note,
  start: Time,
  version: Version,
  position: Int,
) -> Bool {
  tick = position * 24 + note.first * 3
  sound.source is :note(instrument, pitch, level)
    and instrument == band.lead
    and pitch == note.pitch
    and level >= 0.1
    and time_of(start, version, tick) <= sound.start <= time_of(start, version, tick + 1)
    and sound.end >= time_of(start, version, position * 24 + (note.last + 1) * 3)
}

// Having every hit of a gap's version is enough for the gap to be heard.
pub proof fn hits_suffice_for_gap(sounds: [Sound], arranged: Arrangement, index: Size) {
  require index < arranged.versions.size and has_gap(sounds, arranged, index)
  claim is_gap_heard(sounds, arranged, index)

  version = arranged.versions[index] else return
  (show, start) = (arranged.show, arranged.show.timeline.gap(index).start)
  prove every position, bar in version.bars {
    is_bar_heard(sounds, show.band, show.tune.bars[bar], start, version, position)
  } by {
    hits_suffice_for_bar(sounds, show, start, version, ring_of(show, index, version), position)
  }
}

proof fn hits_suffice_for_bar(
  sounds: [Sound],
  show: Show,
  start: Time,
  version: Version,
  ring: Int,
  position: Size,
) {
  require position < version.bars.size and ring >= 0
  require has_version(sounds, show, start, version, ring)

  spec bar = show.tune.bars[version.bars[position]]
  claim is_bar_heard(sounds, show.band, bar, start, version, position)
}
