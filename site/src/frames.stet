// Calls `show` at each frame with the seconds that have passed, and lastly with `length` itself.
// Someone who has asked for less motion gets only that last call.
pub fn play(length: F64, show: fn(F64)) {
  if not Window.matches_media("(prefers-reduced-motion: reduce)") {
    show(0.0)
    var seconds = 0.0, last_frame = await Window.next_frame()
    while seconds < length {
      show(seconds)
      now = await Window.next_frame()

      // A hidden tab gets no frames, so a long gap counts as a pause.
      seconds += min(now - last_frame, 250.0) / 1000.0
      last_frame = now
    }
  }

  show(length)
}
