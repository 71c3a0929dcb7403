// speaker.py runs this before the page's own script. It gives the page an audio context that renders
// into a buffer, on a clock that moves only when a check says so. So the sound is the browser's
// real output, and it doesn't depend on how fast the machine is.
(() => {
  const RATE = 32000;
  const RECORDED_SECONDS = 30;
  const STEP_SECONDS = 0.2;

  // The page books its first block this far ahead, and takes this long to fade out.
  const NOTICE = 0.05;
  const FADE = 0.1;

  // This is 60 dB down, and well above a WAV's rounding.
  const INAUDIBLE = 0.001;

  // The tune of `phrase_show` in sample_shows.tests. The first gap has bars 1, 4, 5 and 6, so the
  // join 1 → 4 comes at two seconds. Each of the other five has the ending alone.
  const bar = (root, ...notes) => ({
    chord: { root, quality: "major" },
    notes: notes.map(([first, last, pitch]) => ({ first, last, pitch })),
  });
  const [call, answer] = [bar(0, [0, 3, 72]), bar(6, [4, 7, 72])];
  const bridge = bar(2, [1, 1, 62], [3, 3, 62]);
  const ending = bar(8, [0, 0, 84], [2, 2, 84], [4, 4, 84]);
  const breaks = [85, 120, 155, 190, 225].map((start) => ({ start, end: start + 10, words: "" }));
  const show = {
    tune: { bars: [call, answer, call, answer, bridge, ending], ending: 5, forbidden: [] },
    pace: { bpm: 120, leeway: 4, silence: 10 },
    timeline: { length: 260, breaks },
    threshold: 90,
    band: "swing",
  };

  // This is where an earlier release kept its show. The page now keeps its own in IndexedDB, but
  // takes this one over while it has none, and only this can be written before the page starts.
  localStorage.setItem("show", JSON.stringify(show));

  let context = null;

  // As in a browser, it stays suspended until the page wakes it.
  window.AudioContext = class extends OfflineAudioContext {
    #isAwake = false;
    #rendered = null;

    constructor({ sampleRate }) {
      super(1, RECORDED_SECONDS * sampleRate, sampleRate);
      expect(context === null, "the page made a second audio context");
      context = this;
    }

    get state() {
      return this.#isAwake ? "running" : "suspended";
    }

    async resume() {
      this.#isAwake = true;
    }

    #run() {
      expect(this.#isAwake, "the page never woke its audio context");
      if (this.#rendered) super.resume();
      this.#rendered ??= this.startRendering();
    }

    async advance(seconds) {
      // The time is rounded up to a block of 128 samples, so this asks for a hair less.
      const reached = this.suspend(this.currentTime + seconds - 0.001);
      this.#run();
      await reached;
    }

    async finish() {
      this.#run();
      return (await this.#rendered).getChannelData(0);
    }
  };

  // The page's timers wait while the audio's clock is moving.
  let moving = Promise.resolve();
  const setRealTimeout = window.setTimeout.bind(window);
  window.setTimeout = (run, ms, ...rest) =>
    setRealTimeout(() => moving.then(() => run(...rest)), ms);

  // This outlasts the player's own sleep, so the player gets a turn.
  const giveThePageATurn = () => new Promise((done) => setRealTimeout(done, 40));

  async function stallFor(seconds) {
    await giveThePageATurn();
    moving = context.advance(seconds);
    await moving;
    await giveThePageATurn();
  }

  async function listenFor(seconds) {
    for (let n = Math.round(seconds / STEP_SECONDS); n > 0; n--) await stallFor(STEP_SECONDS);
  }

  async function waitFor(what, find) {
    for (let tries = 0; tries < 1500; tries++) {
      const found = find();
      if (found) return found;
      await giveThePageATurn();
    }
    throw new Error(`never found ${what}`);
  }

  const control = (label) =>
    waitFor(label, () =>
      [...document.querySelectorAll("button, input")].find(
        (element) => (element.ariaLabel ?? element.textContent.trim()) === label,
      ),
    );

  async function click(label) {
    (await control(label)).click();
    await giveThePageATurn();
  }

  // The samples of the show's WAV, which is what the speaker's output is compared with.
  async function recording() {
    let file = null;
    const makeAddress = URL.createObjectURL;
    URL.createObjectURL = (blob) => makeAddress((file = blob));
    HTMLAnchorElement.prototype.click = () => {};
    await click("Download WAV");
    const bytes = await (await waitFor("the WAV", () => file)).arrayBuffer();
    return Float32Array.from(new Int16Array(bytes, 44), (sample) => sample / 32767);
  }

  function expect(isTrue, complaint) {
    if (!isTrue) throw new Error(complaint);
  }

  const between = (samples, from, to) =>
    samples.subarray(Math.round(from * RATE), Math.round(to * RATE));

  const peak = (samples) => samples.reduce((most, sample) => Math.max(most, Math.abs(sample)), 0);

  function expectSilence(heard, from, to = RECORDED_SECONDS) {
    const loudest = peak(between(heard, from, to));
    expect(loudest < INAUDIBLE, `it isn't silent from ${from} s to ${to} s, but reaches ${loudest}`);
  }

  // From the time `at`, just this part of the recording is heard.
  function expectPart(heard, at, wav, from, to) {
    const wanted = between(wav, from, to);
    expect(peak(wanted) > 0.1, `the recording is silent from ${from} s to ${to} s`);
    const actual = between(heard, at, RECORDED_SECONDS);
    const error = peak(wanted.map((sample, i) => sample - actual[i]));
    expect(error < INAUDIBLE, `from ${at} s, it's out by ${error} from the recording at ${from} s`);
  }

  // A second in, the join at two seconds has been queued and hasn't been heard.
  async function expectStoppedBy(label) {
    const wav = await recording();
    await click("Play the show");
    await listenFor(1);
    await click(label);
    await listenFor(2);
    const heard = await context.finish();
    expectPart(heard, NOTICE, wav, 0, 1 - NOTICE);
    expectSilence(heard, 1 + FADE);
  }

  window.speakerChecks = {
    async "the whole show is heard just as it's recorded, and then the page stops"() {
      const wav = await recording();
      await click("Play the show");
      await listenFor(27);
      await control("Play the show");
      const heard = await context.finish();
      expectSilence(heard, 0, NOTICE);
      expectPart(heard, NOTICE, wav, 0, 26);
      expectSilence(heard, NOTICE + 26);
    },

    "a join that's already queued isn't heard once it's forbidden": () =>
      expectStoppedBy("Forbid 1 → 4"),

    "what's queued isn't heard after a pause": () => expectStoppedBy("Pause the show"),

    async "a pause keeps the place that was heard"() {
      const wav = await recording();
      await click("Play the show");
      await listenFor(1);
      await click("Pause the show");
      await listenFor(0.4);
      await click("Play the show");
      await listenFor(2);

      // It was paused 0.95 s into the show, and the playhead counts whole tenths.
      expectPart(await context.finish(), 1.4 + NOTICE, wav, 0.9, 2.9);
    },

    async "after a jump back to the start, what was queued before isn't heard under it"() {
      const wav = await recording();
      await click("Play the show");
      await listenFor(1);
      await click("Back to the start");
      await listenFor(2);
      expectPart(await context.finish(), 1 + FADE, wav, FADE - NOTICE, 2);
    },

    async "if the page falls behind, the rest is put off, and none is lost or piled up"() {
      const wav = await recording();
      await click("Play the show");
      await stallFor(3);
      await listenFor(3);
      const heard = await context.finish();

      // The player keeps 1.6 s queued.
      expectPart(heard, NOTICE, wav, 0, 1.6);
      expectSilence(heard, NOTICE + 1.6, 3);
      expectPart(heard, 3 + NOTICE, wav, 1.6, 4.6);
    },
  };
})();
