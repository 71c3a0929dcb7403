// Shows to start from.
import ./pace { Pace }
import ./show { Show }
import ./sketch
import ./timeline { Span, Time, Timeline }

pub table Example | title: Str {
  breakfast       | "The Breakfast Programme"
  shipping        | "The Shipping Forecast"
  news            | "News on the Hour"
  blank           | "Eight blank bars"
}

pub fn Example.show(self) -> Show {
  match self {
    :breakfast => breakfast()
    :shipping => shipping()
    :news => news()
    :blank => blank()
  }
}

fn breakfast() -> Show {
  bars = [
    "C   E5 - G5 E5 - C5 D5 -",
    "Am  E5 - - C5 A4 - . .",
    "Dm7 F5 - A5 F5 - D5 E5 -",
    "G7  D5 - - B4 G4 - . .",
    "C   E5 - G5 E5 - C5 D5 -",
    "Am  E5 - - C5 A4 - C5 E5",
    "G7  D5 - F5 D5 - B4 G4 B4",
    "C7  C5 - - - . C5 D5 E5",
    "F   F5 - A5 - C6 - A5 F5",
    "Fm  Ab5 - - F5 C5 - . .",
    "C   E5 - G5 - C6 - G5 E5",
    "A7  G5 - - E5 C#5 - . .",
    "D7  D5 - F#5 - A5 - F#5 E5",
    "D7  D5 - F#5 - A5 - . .",
    "Dm7 F5 - A5 F5 - D5 E5 -",
    "G7  D5 - - B4 G4 - A4 B4",
    "C   E5 - G5 E5 - C5 D5 -",
    "Am  E5 - - C5 A4 - C5 E5",
    "Dm7 F5 - A5 F5 - D5 E5 -",
    "G7  G5 - F5 - D5 - B4 -",
    "C   C5 - - - - - - -",
  ]
  timeline = with_breaks(1_150, [
    (180, 240, "Good morning, Maple Street! You're listening to Radio Shed, live from the garden."),
    (710, 780, "A ginger cat has been found at number nine. He says he lives there. Does he?"),
    (
      1_040,
      1_105,
      "That's all for today, because Mum needs the extension lead. Goodbye, everybody!",
    ),
  ])
  var tune = sketch.tune(bars, 19)
  for cue in [4, 8, 12, 16] { tune.toggle_mark(cue) }
  Show { tune, pace: Pace { bpm: 126 }, timeline }
}

fn shipping() -> Show {
  bars = [
    "Am E5 - - - A5 - G5 E5",
    "F  F5 - - - C5 - - -",
    "Dm D5 - F5 - A5 - G5 F5",
    "E7 E5 - - - B4 - - -",
    "Am E5 - - - A5 - G5 E5",
    "F  F5 - - - C5 - D5 E5",
    "G  D5 - G5 - B5 - A5 G5",
    "C  E5 - - - G5 - - -",
    "F  A5 - - - C6 - A5 F5",
    "C  G5 - - - E5 - - -",
    "Dm D5 - F5 - A5 - G5 F5",
    "Dm D5 - F5 - A5 - F5 D5",
    "E7 E5 - - - B4 - - -",
    "Am A4 - C5 - E5 - A5 -",
    "Am A5 - - - - - - -",
  ]
  timeline = with_breaks(1_115, [
    (280, 370, "And now the forecast for the paddling pool. Calm, becoming choppy after lunch."),
    (872, 952, "Bird bath: moderate, occasionally pigeons. Water butt: rising slowly. Good night."),
  ])
  Show {
    tune: sketch.tune(bars, 13),
    pace: Pace { bpm: 92, leeway: 5 },
    timeline,
    band: :music_box,
  }
}

fn news() -> Show {
  bars = [
    "Dm D5 . D5 D5 . D5 A5 -",
    "Dm D5 . D5 D5 . D5 F5 E5",
    "Bb D5 . D5 D5 . D5 Bb5 -",
    "C  G5 - - E5 - - C5 -",
    "Dm D5 . D5 D5 . D5 A5 -",
    "Dm D5 . D5 D5 . D5 F5 E5",
    "Gm G5 - - Bb5 - - G5 -",
    "A7 A5 - - E5 - - C#5 -",
    "F  F5 - - A5 - - C6 -",
    "C  G5 - - E5 - - C5 -",
    "Gm G5 - - Bb5 - - G5 -",
    "A7 A5 - - E5 - - C#5 -",
    "Bb D5 . D5 F5 . F5 Bb5 -",
    "C  E5 . E5 G5 . G5 C6 -",
    "D  A5 - - - - - - -",
  ]
  timeline = with_breaks(800, [
    (130, 170, "It's six o'clock. Here are the headlines."),
    (226, 276, "The last biscuit is missing. Dad denies everything!"),
    (455, 515, "In sport, the ball has gone over the fence again. Will we ever get it back?"),
  ])
  Show { tune: sketch.tune(bars, 12), pace: Pace { bpm: 138 }, timeline, band: :newsroom }
}

fn blank() -> Show {
  tune = sketch.tune(["C", "F", "C", "G7", "C", "F", "G7", "C"], 6)
  Show { tune, pace: Pace { bpm: 120 }, timeline: with_breaks(460, [(165, 215, "")]) }
}

fn with_breaks(length: Time, breaks: [(Time, Time, Str)]) -> Timeline {
  var timeline = Timeline(length)
  for gap, (start, end, words) in breaks {
    _ = timeline.lay(gap, Span { start, end }, words: words)
  }

  timeline
}
