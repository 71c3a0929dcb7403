// How long the show is, and how much freedom the band has to fit it.
import widgets/toasts
import ../rules/pace { Bpm, Leeway, Silence }
import ../rules/show { RingOut }
import ../sound/band { Band }
import ../state/studio
import ./slider { Slider }
import ./time_field { TimeField }
import ./words

pub view Settings() {
  live pace = studio.show.pace

  <section class="panel" aria-label="Settings">
    <h2>"The band’s orders"</h2>
    <div class="fields">
      <TimeField
        label="Show length"
        tenths={studio.timeline.length}
        subject="the show"
        on.enter={set_length(value)}
      />
      <label>
        "Band"
        <select value={studio.show.band} on.change={studio.change(it => it.band = value)}>
          for band in Band.all { <option value={band.name}>{band.title}</option> }
        </select>
      </label>
    </div>
    <Slider
      label="Tempo"
      hint="The speed that the tune is written at."
      reading="{@pace.bpm} bpm"
      min={50}
      max={200}
      number={@pace.bpm}
      on.slide={studio.change(it => it.pace.bpm = Bpm(value), control: "tempo")}
    />
    <Slider
      label="Tempo leeway"
      hint="How far a version may hurry or drag to fit its gap."
      reading="±{@pace.leeway}%, {words.tempo_range(@pace)}"
      min={0}
      max={10}
      number={@pace.leeway}
      on.slide={studio.change(it => it.pace.leeway = Leeway(value), control: "leeway")}
    />
    <Slider
      label="Longest silence"
      hint="How early the music may finish. It always leaves 0.2 s for a breath."
      reading="{words.seconds(@pace.silence)} before talk"
      min={3}
      max={30}
      number={@pace.silence}
      on.slide={studio.change(it => it.pace.silence = Silence(value), control: "silence")}
    />
    <Slider
      label="Ring out"
      hint="How long the last chord rings on, as far as its gap has room."
      reading={if studio.show.ring_out == 0 { "Off" } else { words.seconds(studio.show.ring_out) }}
      min={0}
      max={20}
      number={studio.show.ring_out}
      on.slide={studio.change(it => it.ring_out = RingOut(value), control: "ring out")}
    />
    <Slider
      label="Roughest join"
      hint="Lower this to let in more joins, which are easier to hear."
      reading="{studio.show.threshold}% smooth"
      min={0}
      max={100}
      number={studio.show.threshold}
      on.slide={studio.change(it => it.threshold = value, control: "threshold")}
    />
  </section>
}

fn set_length(length: Int) {
  studio.change(it => it.timeline.set_length(length))
  actual = studio.timeline.length
  if actual > length {
    toasts.show("The show can’t end before {words.clock(actual)}.")
  }

  if actual < length {
    toasts.show("A show can last up to {words.minutes(actual)}.")
  }
}
