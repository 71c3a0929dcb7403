// What a page test plays into, and how it waits for the sound.
import test_tabs { wait }
import ../state/speaker { Speaker }

// It plays in step with the test's clock.
pub data FakeSpeaker { started_ms: Int = 0 }

pub FakeSpeaker is Speaker {
  fn start(edit self) -> Bool {
    @started_ms = Clock.now().ms()
    true
  }

  fn queue(self, _samples: [F32]) {}

  fn heard(self) -> Int { Clock.now().ms() - @started_ms }

  fn stop(self) {}
}

// The fake speaker's clock moves only at the end of a wait. So this waits in steps that are shorter
// than what's queued, and then gives the page a moment more to notice.
pub fn listen(time: Duration) {
  for _ in 0..time.ms() / 500 { wait(500ms) }
  wait(25ms)
}
