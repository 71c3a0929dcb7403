# Reviews

## 2027-01-09, at 275be37

I drove the built page in headless Chromium 156, with a mouse, keys and emulated touch. Nothing was
heard by ear, or tried on a real phone.

### Bugs

**1. Download WAV all but stops while its tab is hidden.**

- Input: load the page, and play nothing. Set Show length to 15:00, press Download WAV, and switch
  to another tab while you wait.
- Right: the file in "10 to 30 s", as README.md says. With the tab in front, this show took 14 s.
- Seen: 17% after a minute, and 20% after 15 minutes, with no file and no warning. At that rate it
  would take about six hours. The Breakfast Programme, unchanged, took 46 s in place of 3 s.
- It picks up again when the tab is brought back. It also ran at full speed when I had pressed play
  since loading the page. To see it, start Chromium without the flag
  `--disable-background-timer-throttling`, which site/test/chromium.py passes.

**2. On a touch screen, a time that's typed for one break goes to another, or is dropped.**

- Input: open The Breakfast Programme, 390 px wide with touch. Tap the announcer's lane at about
  0:10, which lays a 4 s break. Tap Lasts, and replace what's there with `6`. Without pressing
  Enter, tap the lane at about 0:01.
- Right: the break at 0:10 lasts 6 s, since that's the one it was typed for. It does when the same
  steps are made with a mouse.
- Seen: the break at 0:10 still lasts 4 s, and the new one at 0:01 lasts 6 s. Nothing is said.
- Another input: in the unchanged example, tap Break 1, type `9` in Starts at or Lasts, and tap
  Break 2. With a mouse, Break 1 gets the 9 s. By touch, the entry is lost without a word.

### For the owner to decide

- **A full gap doesn't ring out.** The ticket says that the last bar rings "in every gap with
  music", and README.md has the ring give way to the announcer. With Ring out at 2.0 s, gap 2 of The
  Breakfast Programme has no ring, and its last chord fades sooner than with Ring out off: it's 9 to
  10 dB quieter just before the bar line. Its panel doesn't say why. Should it?
- **A long script is cut short without a word.** Paste 2,500 characters into "What the announcer
  says", and 2,000 are kept. That's two or three minutes of talk, and README.md gives no limit.
- **An eleventh replaced show drops the oldest without a word,** as README.md allows. It's gone for
  good after a reload, unless it was saved to a file.
- **Scrolling a phone's page with a finger on the piano roll stops the playback,** though the show
  isn't changed. The roll covers most of the screen there.

### Tried, with nothing wrong

- **The proved rules of fitting,** on 400 random shows with 1 to 32 bars, against a model of my own.
  I read 202 fitted gaps and 1,025 flagged ones back from the page: their bars, endings, joins,
  tempos, openings, "Stops" and offers.
- **The WAV,** with each band: the ticket's case 2, and silence in the last 0.2 s of each gap of The
  Breakfast Programme with Ring out at 2.0 s.
- **Files** that are cut short, empty or deeply nested, or that break a rule, 18 in all. Each was
  refused. One with a byte order mark opens.
- **Scripts** with emoji, other alphabets, a NUL or only punctuation, played after a reload.
- **Doing things twice and going back:** double clicks, Undo by key, two tabs, the browser's Back,
  and reopening a replaced show after a reload.
- **2,400 random clicks, drags and keys,** with keys in the middle of drags. Nothing panicked, and
  each of 16 reloads kept the show.
- **The largest show:** 15 minutes, 32 bars and every join, with 0, 300 and 818 breaks. No edit took
  more than about 0.2 s.

## 2027-01-09, at 719e471

A second review of the same code, in headless Chromium 156, looking where the first didn't. Its two
bugs are still open, and I didn't try them again. Touch was emulated, and nothing was heard by ear.

### Bugs

Both need a show that's playing, with a timeline that's long enough to scroll sideways. That's over
about 2:45 in a window 1,366 px wide, and The Breakfast Programme as it is on a phone or at 800 px.

**1. A click on a break can move it by 5 s, if the timeline scrolls just then.**

- Input: open The Breakfast Programme 1,366 px wide, set Show length to 5:00, and press play. As the
  clock reaches 0:15.0, click the middle of Break 2. Hold the button for 0.1 to 0.2 s, and let the
  mouse slip by 1 px.
- Right: Break 2 is picked, and the show is unchanged and plays on. That's what the same click does
  at 0:12.0. With the show paused, it changes nothing either.
- Seen: Break 2 moves from 1:11.0 to 1:16.1, which resizes the gaps on both sides of it. The playback
  stops, and nothing says that the show has changed. It happened in all four tries at that moment,
  including one on the unchanged example at 800 px. It didn't with a mouse that was perfectly still.
- The timeline scrolls like this every five seconds, from 0:15 until its end is in view.

**2. Dragging the playhead while the show plays throws it minutes ahead.**

- Input: open The Breakfast Programme 1,366 px wide, set Show length to 15:00, and press play. Press
  on the ruler at 1:40, drag 21 px to the right over a second or two, and let go.
- Right: it plays on from about 1:43, which is where the same drag ends with the show paused.
- Seen: the ruler slides away under the pointer, and the show plays on from 7:07. In a 5:00 show it
  was 3:57. Where it lands varies with the timing.
- Another input: in the unchanged example, 390 px wide with touch, drag from 0:30 to 0:35 while it
  plays. It lands at 1:46 of 1:55. Paused, it lands at 0:35.

### For the owner to decide

- **Forbidding a join may change nothing that can be heard,** since README.md has it forbid only
  that one. In The Breakfast Programme, forbid 5 → 18, the first that the page shows. Gap 1 takes
  4 → 17 instead, and the whole WAV is the same, byte for byte. Should a twin be forbidden too?
- **Scrolling a phone's page from a slider changes that setting.** One swipe up from Tempo took it
  from 126 to 172 bpm, and one from Ring out turned it on. Chromium does this to any slider, but five
  of them fill the width of the band's orders, and the change is kept without a word.
- **A long show can't be looked through while it plays.** Scroll the timeline to a later part, and
  it's pulled back within five seconds.
- **A typed bar with one bad note loses the good ones after it.** Type `E5 - G3 E5 - C5 D5 -` over
  bar 1. The field says that G3 is out of range. Leave it, and the warning goes, and the bar is
  `E5 - . . . . . .`, which is neither what it was nor what was typed.
- **When the browser's storage is full, Start from… can lose your show.** The example was kept in
  its place, and after a reload there was no earlier show. The page did say that changes couldn't be
  saved. I had to fill the storage by hand.
- **P doesn't play while a drop-down has the focus,** which is so just after choosing a band, a chord
  or an opening.

### Tried, with nothing wrong

- **Upgrading in place** from builds of a4d8c82, ceb83d5 and a835587. Each one's show, and its
  earlier show or saved file, opened with Ring out off and gave the same WAV, byte for byte. A tab
  that still had the old build didn't overwrite the new one's work.
- **The ticket's cases 1, 5 and 6,** the saving and opening in case 7, and the lengths of the
  auditions in case 3 with Ring out on.
- **Playing in real time:** each band at 200 bpm in a 15:00 show, also with the processor slowed six
  times, a show during its recording, and a whole show in a hidden tab. The queued sound had no holes.
- **Storage** that's blocked or full, and a kept show that's cut short. The page said so each time.
- **Leaving the page and coming back,** with and without the browser's back cache, and with a change
  in another tab meanwhile. No field put an old value back.
- **The keyboard:** Undo after a button is disabled or taken away, and a held Delete or Enter.
- **"Every join" with 361 rows,** all of which can be scrolled to, wide or on a phone.
- **The piano roll:** each row gives its pitch at three widths, and it stayed under the pointer
  through 200 clicks and taps that refitted the show.
