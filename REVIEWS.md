# Reviews

## 2027-01-09, at 275be37

I drove the built page in headless Chromium 156, with a mouse, keys and emulated touch. Nothing was
heard by ear, or tried on a real phone.

### Bugs

**1. Download WAV all but stops while its tab is hidden.**

- Input: load the page, and play nothing. Set Show length to 15:00, press Download WAV, and switch
  to another tab while you wait.
- Right: the file in "10 to 30 s", as README.md says. With the tab in front, this show took 14 s.
- Seen: 17% after a minute, and 20% after 15 minutes, with no file and no warning. At that rate it
  would take about six hours. The Breakfast Programme, unchanged, took 46 s in place of 3 s.
- It picks up again when the tab is brought back. It also ran at full speed when I had pressed play
  since loading the page. To see it, start Chromium without the flag
  `--disable-background-timer-throttling`, which site/test/chromium.py passes.

**2. On a touch screen, a time that's typed for one break goes to another, or is dropped.**

- Input: open The Breakfast Programme, 390 px wide with touch. Tap the announcer's lane at about
  0:10, which lays a 4 s break. Tap Lasts, and replace what's there with `6`. Without pressing
  Enter, tap the lane at about 0:01.
- Right: the break at 0:10 lasts 6 s, since that's the one it was typed for. It does when the same
  steps are made with a mouse.
- Seen: the break at 0:10 still lasts 4 s, and the new one at 0:01 lasts 6 s. Nothing is said.
- Another input: in the unchanged example, tap Break 1, type `9` in Starts at or Lasts, and tap
  Break 2. With a mouse, Break 1 gets the 9 s. By touch, the entry is lost without a word.

### For the owner to decide

- **A full gap doesn't ring out.** The ticket says that the last bar rings "in every gap with
  music", and README.md has the ring give way to the announcer. With Ring out at 2.0 s, gap 2 of The
  Breakfast Programme has no ring, and its last chord fades sooner than with Ring out off: it's 9 to
  10 dB quieter just before the bar line. Its panel doesn't say why. Should it?
- **A long script is cut short without a word.** Paste 2,500 characters into "What the announcer
  says", and 2,000 are kept. That's two or three minutes of talk, and README.md gives no limit.
- **An eleventh replaced show drops the oldest without a word,** as README.md allows. It's gone for
  good after a reload, unless it was saved to a file.
- **Scrolling a phone's page with a finger on the piano roll stops the playback,** though the show
  isn't changed. The roll covers most of the screen there.

### Tried, with nothing wrong

- **The proved rules of fitting,** on 400 random shows with 1 to 32 bars, against a model of my own.
  I read 202 fitted gaps and 1,025 flagged ones back from the page: their bars, endings, joins,
  tempos, openings, "Stops" and offers.
- **The WAV,** with each band: the ticket's case 2, and silence in the last 0.2 s of each gap of The
  Breakfast Programme with Ring out at 2.0 s.
- **Files** that are cut short, empty or deeply nested, or that break a rule, 18 in all. Each was
  refused. One with a byte order mark opens.
- **Scripts** with emoji, other alphabets, a NUL or only punctuation, played after a reload.
- **Doing things twice and going back:** double clicks, Undo by key, two tabs, the browser's Back,
  and reopening a replaced show after a reload.
- **2,400 random clicks, drags and keys,** with keys in the middle of drags. Nothing panicked, and
  each of 16 reloads kept the show.
- **The largest show:** 15 minutes, 32 bars and every join, with 0, 300 and 818 breaks. No edit took
  more than about 0.2 s.
