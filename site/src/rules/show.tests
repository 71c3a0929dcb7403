import sim { Sim }
import ../sound/score
import ./arrangement { Arrangement }
import ./opening { Opening }

// This is as the Save button writes it, so a change to the format shows up here.
const sample = `{"tune":{"bars":[{"chord":{"root":0,"quality":"major"},"notes":[{"first":0,"last":3,"pitch":72}]},{"chord":{"root":9,"quality":"minor_seventh"},"notes":[]},{"chord":{"root":7,"quality":"seventh"},"notes":[{"first":1,"last":1,"pitch":62},{"first":4,"last":7,"pitch":84}]}],"ending":2,"forbidden":[{"from":1,"to":0}],"marks":[1]},"pace":{"bpm":120,"leeway":4,"silence":10},"timeline":{"length":200,"breaks":[{"start":65,"end":80,"words":"Café at 9?","next_opening":"somewhere_new"},{"start":105,"end":120,"words":"","next_opening":"top"}],"first_opening":{"at":1}},"threshold":40,"band":"music_box","ring_out":15}`

// The same show, as it was saved before there were cues, choices and Ring out.
const older_sample = `{"tune":{"bars":[{"chord":{"root":0,"quality":"major"},"notes":[{"first":0,"last":3,"pitch":72}]},{"chord":{"root":9,"quality":"minor_seventh"},"notes":[]},{"chord":{"root":7,"quality":"seventh"},"notes":[{"first":1,"last":1,"pitch":62},{"first":4,"last":7,"pitch":84}]}],"ending":2,"forbidden":[{"from":1,"to":0}]},"pace":{"bpm":120,"leeway":4,"silence":10},"timeline":{"length":200,"breaks":[{"start":65,"end":80,"words":"Café at 9?"},{"start":105,"end":120,"words":""}]},"threshold":40,"band":"music_box"}`

test "a saved file reads back as it was written" {
  expect json.encode(json.decode<Show>(sample)) == sample
}

test "an older file opens with no marks, the default choices and Ring out off" {
  var show = json.decode<Show>(sample)
  show.ring_out = 0
  expect json.decode<Show>(sample.replace(`,"ring_out":15`, "")) == show
  show.tune.toggle_mark(1)
  for gap in 0..3 { show.timeline.set_opening(gap, :top) }
  expect json.decode<Show>(older_sample) == show and show.tune.marks.is_empty()
}

test "a gap that's set to a bar follows it, and gets the default when it's deleted" {
  var show = json.decode<Show>(sample)
  show.timeline.set_opening(2, :at(0))
  show.insert_bar(1, Bar())
  expect openings(show) == [:at(2), :somewhere_new, :at(0)]
  show.remove_bar(0)
  expect openings(show) == [:at(1), :somewhere_new, :top]
}

fn openings(show: Show) -> List<Opening> { List.filled_by(3, gap => show.timeline.opening(gap)) }

type Digit = Int where 0 <= it <= 9

test "a file with damaged numbers is refused, or else each of its gaps can be played or mended" (
  digits: [Digit; 2],
) {
  var bytes = sample.bytes.list()
  places = List.filled_by(bytes.size, i => i).filter(i => bytes[i].is_digit())
  for digit in digits { bytes[places[Sim.below(places.size)]] = '0' + u8(digit) }
  show = json.try_decode<Show>(bytes.utf8_lossy()) else return
  arranged = Arrangement(show)
  expect score.whole_show(arranged).all(sound => sound.end <= show.timeline.length * 100)
  for index in arranged.flagged() {
    expect not arranged.remedies(index).is_empty()
    for length in arranged.remedies(index) {
      var mended = copy show
      mended.timeline.resize_gap(index, length)
      expect not Arrangement(mended).is_flagged(index)
    }
  }
}
