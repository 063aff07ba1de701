// Plays an animation of a fixed length.

// Calls `show` on each frame with the share that has played, ending with 1. For someone who has
// asked for less motion, it goes straight to the end.
pub fn play(seconds: F64, show: fn(F64)) {
  if not Window.matches_media("(prefers-reduced-motion: reduce)") {
    show(0.0)
    start = await Window.next_frame()
    loop {
      share = (await Window.next_frame() - start) / (seconds * 1000.0)
      if share >= 1.0 { break }
      show(share)
    }
  }

  show(1.0)
}
