// The screen's frames, for whatever moves or keeps time.

// Calls `step` at each frame, until its task is stopped, with the milliseconds since the last one.
// The frames' own times are rounded, and not their lengths, so the rounding never adds up.
pub fn on_each_frame(step: fn(Size)) {
  var last_frame = (await Window.next_frame()).floor()
  loop {
    frame = (await Window.next_frame()).floor()
    step((frame - last_frame).to_int_clamped(0, Size.largest()))
    last_frame = frame
  }
}
