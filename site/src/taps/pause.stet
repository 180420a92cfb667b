// Whatever came or went above the keys between two taps would move them. So it waits here for a
// pause in the tapping, which steady.stet listens to.

// Taps on keys are taken to have stopped after this long without one.
const quiet_time = 2s

pub action note_key_tap() {
  restart if running

  await sleep(quiet_time)
}

pub fn end_tapping() { note_key_tap.stop() }

// `shown` follows `latest`, but never changes while the keys are being tapped.
pub helper after_tapping<T: Equal + Copy + Owned>(latest: T) {
  pub var shown = copy latest

  task catch_up {
    run while @shown != latest and not note_key_tap.running

    @shown = latest
  }
}
