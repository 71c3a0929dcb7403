// Turns a script into syllables, for a voice that has the tune of speech but none of its sense.

const usual_syllable_ms = 190

const stock_script =
  "And now, a word from our announcer. Are you sitting comfortably? Then I'll begin."

// The columns are the mouth's first two resonances, in hertz.
pub table Vowel | low: F64 | high: F64 {
  a             | 700.0    | 1150.0
  e             | 520.0    | 1750.0
  i             | 340.0    | 2100.0
  o             | 500.0    | 880.0
  u             | 360.0    | 950.0
}

// The voice slides from one pitch to the other, in hertz.
pub data Syllable { vowel: Vowel, has_hiss: Bool, from: F64, to: F64 }

// What's said in each equal slice of a break, where none is a pause. A script that's roughly the
// right length is hurried or drawn out, and any other is repeated or cut off.
pub fn speak(script: Str, ms: Int) -> List<Syllable?> {
  require ms >= usual_syllable_ms

  var slices = read_script(script)
  if slices.is_empty() { slices = read_script(stock_script) }
  usual = ms / usual_syllable_ms
  if usual * 2 <= slices.size * 3 and slices.size * 2 <= usual * 3 { return slices }
  slices.push(none)
  List.filled_by(usual, i => slices[i % slices.size])
}

fn read_script(script: Str) -> List<Syllable?> {
  var slices = List<Syllable?>(), pitch = 150.0
  for word in script.words() {
    for index, (vowel, has_hiss) in vowels(word.lower_ascii()) {
      stress = if index == 0 and word.size > 3 { 1.18 } else { 1.0 }
      slices.push(Syllable { vowel, has_hiss, from: pitch * stress, to: pitch * 0.97 })

      // The voice sinks through a sentence, as its breath runs out.
      pitch = max(pitch * 0.975, 105.0)
    }

    glide = final_glide(word[word.size - 1]) else continue
    if slices.is_empty() { continue }
    if edit slices[slices.size - 1] is some(last) { last.to = last.from * glide }
    slices.push(none)
    pitch = 150.0
  }

  while slices.last() is some(none) { _ = slices.pop() }
  slices
}

table final_glide(mark: u8) -> F64? {
  '?'               => 1.5
  ',' or ':' or ';' => 1.1
  '.' or '!'        => 0.72
  else              => none
}

// Each run of vowels is a syllable, and so is each digit and each letter beyond ASCII.
fn vowels(word: Str) -> List<(Vowel, Bool)> {
  var found = List<(Vowel, Bool)>(), has_hiss = false, is_in_vowel = false
  for letter in word.bytes {
    vowel = vowel_of(letter)
    if vowel is some(sound) and (not is_in_vowel or not is_letter(letter)) {
      found.push((sound, has_hiss))
      has_hiss = false
    }

    is_in_vowel = vowel is not none
    if letter is 's' | 'z' | 'c' | 't' | 'f' { has_hiss = true }
  }

  found
}

fn is_letter(byte: u8) -> Bool { byte is 'a'..='z' }

fn vowel_of(byte: u8) -> Vowel? {
  match byte {
    'a' => :a
    'e' => :e
    'i' | 'y' => :i
    'o' => :o
    'u' => :u
    '0'..='9' | 0xc0..=0xff => Vowel.all[byte % 5]
    else => none
  }
}
