// Times the animations.

// Calls `show` at each frame with the seconds so far, and lastly with `seconds` itself. Someone who
// has asked for less motion gets only that last call.
pub fn animate(seconds: F64, show: fn(F64)) {
  if not Window.matches_media("(prefers-reduced-motion: reduce)") {
    start = await Window.next_frame()
    loop {
      elapsed = ((await Window.next_frame()) - start) / 1000.0
      if elapsed >= seconds { break }
      show(elapsed)
    }
  }

  show(seconds)
}
