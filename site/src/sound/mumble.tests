fn spelled(slices: [Syllable?]) -> Text { slices.map(slice => slice?.vowel.name else " ").join("") }

test "the mumble has the script's vowels, and pauses where it does" {
  expect spelled(speak("Good morning, Radio Shed!", 1_500)) == "ooi aie"
}

test "a short script is repeated, and a long one is cut off" {
  expect spelled(speak("Hello", 1_520)) == "eo eo eo"
  expect spelled(speak("banana ".repeat(50), 1_000)) == "aaaaa"
}

test "a question rises at its end, and a statement falls" {
  question = speak("Is it on the air?", 1_000).last() else none
  statement = speak("It is on the air.", 1_000).last() else none
  expect question is some(syllable) and syllable.to > syllable.from
  expect statement is some(syllable) and syllable.to < syllable.from
}

test "the announcer starts on time, whatever the script" (script: Text) {
  expect speak(script, 1_000)[0] is not none
}

expect speak(each("", "...", "? shh", "こんにちは", "1999"), 1_000)[0] is not none
