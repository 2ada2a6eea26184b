pub fn prefers_stillness() -> Bool { Window.matches_media("(prefers-reduced-motion: reduce)") }

// Calls `show` on each frame with how much of the time has passed, from 0 to 1. For someone who has
// asked for less motion, it goes straight to the end.
pub fn play(length: Duration, show: fn(F64)) {
  if prefers_stillness() { return show(1.0) }

  show(0.0)
  start = await Window.next_frame()
  loop {
    now = await Window.next_frame()
    share = min(1.0, (now - start) / F64(length.ms()))
    show(share)
    if share == 1.0 { return }
  }
}
