import widgets/toasts
import ../rules/timeline { Time, max_length }
import ./words

// A field for a time in tenths of a second. `subject` is whatever has that time. The field goes
// back to showing `tenths` after each entry, and whenever the time or its subject changes.
pub view TimeField<T: Equal + Copy + Owned>(label: Str, tenths: Int, subject: T, on.enter: Int) {
  var typed: Text? = none

  task follow_time {
    restart on tenths, subject

    @typed = none
  }

  fn enter(text: Str) {
    @typed = none
    time =
      read_time(text) else return toasts.show("Write a time such as 1:05.5, or 65.5 in seconds.")
    on.enter(time)
  }

  <label>
    {label}
    <input
      value={@typed else words.clock(tenths)}
      on.input={@typed = value}
      on.change={enter(value)}
    />
  </label>
}

// Reads seconds, as in "65.5", or minutes and seconds, as in "1:05.5".
fn read_time(text: Str) -> Int? {
  (minutes, seconds) = match text.trim().cut(':') {
    (before, some(after)) => (try before.parse_digits(10), after)
    (before, none) => (0, before)
  }

  // `to_float` would also take a sign or an exponent.
  if not seconds.bytes.all(byte => byte.is_digit() or byte == '.') { return none }
  total = F64(minutes) * 60.0 + try seconds.to_float()
  (total * 10.0).round().to_int_clamped(0, max_length + 1)
}

expect read_time("65.5") == 655 and read_time(" 1:05.54 ") == 655 and read_time("2:00") == 1_200
expect read_time(each("", "soon", "-3", "1:", ":5", "1:2:3", "NaN", "1:-5")) is none

test "a time reads back as it's shown, and not with a stray sign or letter anywhere in it" (
  tenths: Time,
) {
  text = words.clock(tenths)
  expect read_time(text) == tenths
  for at in 0..=text.size {
    for stray in ["-", "+", "e", ","] {
      expect read_time("{text[..at]}{stray}{text[at..]}") is none
    }
  }
}
