// Adds a score's sounds together a block at a time, so that a long show starts at once.
import ./score { Sound }
import ./synth { samples_per_ms }

// This leaves room for the loudest chords, so that the soft limit on a sample is seldom heard.
const volume = 0.7

// `waiting` has the latest sound first. `ahead` has what's been mixed from `position` on.
pub type Mixer { waiting: List<Sound>, ahead: List<F64> = [], pub readonly position: Int }

pub fn Mixer.new(sounds: [Sound], from: Int = 0) -> Mixer {
  waiting = sounds.filter(sound => sound.end > from).sorted_by(sound => -sound.start)
  Mixer { waiting, position: from }
}

// The samples for the next so many milliseconds, each between -1 and 1.
pub fn Mixer.next_block(edit self, ms: Int) -> List<F32> {
  // The samples keep time with the score, so nothing drifts into a break.
  claim result.size == ms * samples_per_ms and @position == old @position + ms

  while @waiting.last() is some(sound) and sound.start < @position + ms {
    @add(copy sound)
    _ = @waiting.pop()
  }

  count = ms * samples_per_ms
  @make_room(count)
  block = @ahead[..count].map(sample => F32((sample * volume).tanh()))
  @ahead.remove_range(0, count)
  @position += ms
  block
}

fn Mixer.add(edit self, sound: Sound) {
  samples = synth.render(sound)
  offset = (sound.start - @position) * samples_per_ms
  @make_room(offset + samples.size)
  for i in max(-offset, 0)..samples.size { @ahead[offset + i] += samples[i] }
}

fn Mixer.make_room(edit self, count: Int) {
  if @ahead.size < count { @ahead.grow_by(count - @ahead.size, 0.0) }
}
