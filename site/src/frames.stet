// Calls `show` at each frame with the seconds that have passed, and lastly with `length` itself.
// Someone who has asked for less motion sees a single still, of the moment `still`, for that long.
pub fn play(length: F64, still: F64, show: fn(F64)) {
  is_still = Window.matches_media("(prefers-reduced-motion: reduce)")
  show(if is_still { still } else { 0.0 })
  var seconds = 0.0, last_frame = await Window.next_frame()
  while seconds < length {
    if not is_still { show(seconds) }
    now = await Window.next_frame()

    // A hidden tab gets no frames, so a long gap counts as a pause.
    seconds += min(now - last_frame, 250.0) / 1000.0
    last_frame = now
  }

  show(length)
}
