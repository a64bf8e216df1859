// Calls `draw` for every frame, with the seconds since the last one.
pub fn each_frame(draw: fn(F64)) {
  var last_frame = await Window.next_frame()
  loop {
    now = await Window.next_frame()

    // A hidden tab gets no frames, and the sauce shouldn't spoil while the cook is away.
    draw((now - last_frame).clamp(0.0, 250.0) / 1000.0)
    last_frame = now
  }
}
