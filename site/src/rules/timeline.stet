// When the announcer talks, and the gaps that this leaves. Times are in tenths of a second.
import json { Json }
import ./opening { Opening }

// A show lasts up to fifteen minutes, so that its recording fits in a browser's memory.
pub const max_length = 9_000
pub const min_length = 10
pub const shortest_break = 10

pub type Time = Int where 0 <= it <= max_length

pub data Span { start: Time, end: Time } where start <= end

// A break holds the choice of the gap that follows it. So when one is laid or deleted, it's the gap
// before it that keeps its choice.
pub data Break { start: Time, end: Time, words: Text = "", next_opening: Opening = :top }
  where start + shortest_break <= end

pub type Timeline {
  pub readonly length: Time,
  pub readonly breaks: List<Break> = [],
  first_opening: Opening = :top,
}
  claim @length >= min_length
  claim every talk in @breaks { talk.end <= @length }
  // The breaks are in order, and the announcer is never booked twice.
  // allow(slow-guard): the test fails by the 901st break, since no more fit in a show.
  claim every later in 0..@breaks.size {
    every earlier in 0..later { @breaks[earlier].end <= @breaks[later].start }
  }

Break is Json
pub Timeline is Json

pub fn Span.length(self) -> Time {
  claim @start + result == @end

  @end - @start
}

pub fn Break.length(self) -> Time {
  claim @start + result == @end

  @end - @start
}

pub fn Timeline.new(length: Time) -> Timeline {
  require length >= min_length

  Timeline { length }
}

// The gap before the break that has this index. One more follows the last break, and any of them
// may be empty.
pub fn Timeline.gap(self, index: Size) -> Span {
  require index <= @breaks.size
  claim never panics
  claim result.end <= @length
  claim every talk in @breaks { talk.end <= result.start or result.end <= talk.start }
  claim result.start == 0 or @breaks.any(talk => talk.end == result.start)
  claim result.end == @length or @breaks.any(talk => talk.start == result.end)

  // The rules are stated through this function, so these say which gap it is, and none is skipped.
  claim if index == 0 { result.start == 0 } else { result.start == @breaks[index - 1].end }
  claim if @breaks.get(index) is some(talk) {
    result.end == talk.start
  } else {
    result.end == @length
  }

  Span {
    start: if index == 0 { 0 } else { @breaks[index - 1].end },
    end: if index == @breaks.size { @length } else { @breaks[index].start },
  }
}

pub fn Timeline.opening(self, gap: Size) -> Opening {
  require gap <= @breaks.size

  if gap == 0 { @first_opening } else { @breaks[gap - 1].next_opening }
}

pub fn Timeline.set_opening(edit self, gap: Size, opening: Opening) {
  require gap <= @breaks.size
  claim @has_times_and_words_of(old self) and @opening(gap) == opening
  claim every other in 0..=@breaks.size {
    other == gap or @opening(other) == (old self).opening(other)
  }

  if gap == 0 { @first_opening = opening } else { @breaks[gap - 1].next_opening = opening }
}

// No gap is set to a bar that a tune of this size doesn't have.
pub fn Timeline.opens_within(self, bars: Size) -> Bool {
  @first_opening.is_within(bars) and @breaks.all(talk => talk.next_opening.is_within(bars))
}

pub spec fn Timeline.has_times_and_words_of(self, before: Timeline) -> Bool {
  @length == before.length
    and @breaks.size == before.breaks.size
    and every i, talk in before.breaks {
      @breaks[i].start == talk.start
        and @breaks[i].end == talk.end
        and @breaks[i].words == talk.words
    }
}

spec fn Timeline.has_openings_of(self, before: Timeline) -> Bool {
  @breaks.size == before.breaks.size
    and every gap in 0..=@breaks.size { @opening(gap) == before.opening(gap) }
}

// The index of the gap that has this time in it, or none while the announcer is talking.
pub fn Timeline.gap_at(self, time: Int) -> Size? {
  for index in 0..=@breaks.size {
    gap = @gap(index)
    if gap.start <= time < gap.end { return index }
  }

  none
}

// Lays a break in a gap, as near to `wanted` as there's room for. It gets the gap's index. Returns
// false if the gap is too short for any break.
pub fn Timeline.lay(edit self, gap: Size, wanted: Span, words: Str = "") -> Bool {
  require gap <= @breaks.size
  claim result == (old @gap(gap).length() >= shortest_break)
  claim if not result { identical(self, old self) }
  claim if result {
    @length == old @length
      and @breaks == (old @breaks)[..gap] + [@breaks[gap]] + (old @breaks)[gap..]
  }

  // The part before the new break keeps the gap's choice, and the part after it gets the default.
  claim if result {
    @opening(gap + 1) == :top and every i in 0..=old @breaks.size {
      @opening(if i <= gap { i } else { i + 1 }) == (old self).opening(i)
    }
  }

  room = @gap(gap)
  if room.length() < shortest_break { return false }
  start = wanted.start.clamp(room.start, room.end - shortest_break)
  end = wanted.end.clamp(start + shortest_break, room.end)
  @breaks.insert(gap, Break { start, end, words })
  true
}

pub fn Timeline.remove(edit self, index: Size) {
  require index < @breaks.size
  claim @length == old @length and @breaks == (old @breaks)[..index] + (old @breaks)[index + 1..]

  // Of the two gaps that are merged, the earlier one's choice stays.
  claim every i in 0..=@breaks.size {
    @opening(i) == (old self).opening(if i <= index { i } else { i + 1 })
  }

  _ = @breaks.remove(index)
}

pub fn Timeline.set_words(edit self, index: Size, words: Str) {
  require index < @breaks.size
  claim @length == old @length and @has_openings_of(old self)
  claim @breaks == (old @breaks).with_item_at(index, Break { ..(old @breaks)[index], words })

  @breaks[index].words = words
}

// Nothing differs but the times of one break, so every script and every choice is kept.
spec fn Timeline.only_retimes(self, before: Timeline, index: Size) -> Bool {
  @length == before.length and @has_openings_of(before) and every i, talk in before.breaks {
    if i == index { @breaks[i].words == talk.words } else { @breaks[i] == talk }
  }
}

// The next three stop at the break's neighbors, and at the ends of the show.
pub fn Timeline.slide(edit self, index: Size, start: Int) {
  require index < @breaks.size
  claim @only_retimes(old self, index)
  claim @breaks[index].length() == old @breaks[index].length()

  length = @breaks[index].length()
  allowed = start.clamp(@gap(index).start, @gap(index + 1).end - length)
  @breaks[index] = Break { ..@breaks[index], start: allowed, end: allowed + length }
}

pub fn Timeline.set_start(edit self, index: Size, start: Int) {
  require index < @breaks.size
  claim @only_retimes(old self, index) and @breaks[index].end == old @breaks[index].end

  @breaks[index].start = start.clamp(@gap(index).start, @breaks[index].end - shortest_break)
}

pub fn Timeline.set_end(edit self, index: Size, end: Int) {
  require index < @breaks.size
  claim @only_retimes(old self, index) and @breaks[index].start == old @breaks[index].start

  @breaks[index].end = end.clamp(@breaks[index].start + shortest_break, @gap(index + 1).end)
}

// The show can't end before its last break does.
pub fn Timeline.set_length(edit self, length: Int) {
  claim @breaks == old @breaks and @has_openings_of(old self)

  @length = length.clamp(max(@gap(@breaks.size).start, min_length), max_length)
}

pub fn Timeline.can_resize_gap(self, index: Size, length: Time) -> Bool {
  require index <= @breaks.size

  min_length <= @length + length - @gap(index).length() <= max_length
}

// Moves everything after a gap, so that no other gap or break changes its length.
pub fn Timeline.resize_gap(edit self, index: Size, length: Time) {
  require index <= @breaks.size and @can_resize_gap(index, length)
  claim @breaks.size == old @breaks.size and @has_openings_of(old self)
  claim @gap(index).length() == length
  claim every other in 0..=@breaks.size {
    other == index or @gap(other).length() == (old self).gap(other).length()
  }

  claim every i, talk in old @breaks { @breaks[i].length() == talk.length() }
  claim every i, talk in old @breaks { @breaks[i].words == talk.words }

  shift = length - @gap(index).length()
  @breaks = List.filled_by(@breaks.size, i => {
    talk = @breaks[i]
    if i < index {
      talk
    } else {
      Break { ..talk, start: talk.start + shift, end: talk.end + shift }
    }
  })

  @length += shift
}
