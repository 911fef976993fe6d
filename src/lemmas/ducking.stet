part of ducking

// Each active frame deepens the dip by one attack step.
proof fn dips_steadily(settings: Ducking, loud: [Bool], frames: Int) {
  require 0 <= frames <= settings.attack
  require every position in loud.size - settings.early - frames..loud.size - settings.early {
    settings.is_active(loud, position)
  }

  decreases frames
  claim settings.depth_after(loud) >= frames * settings.release

  if frames > 0 { dips_steadily(settings, loud[..loud.size - 1], frames - 1) }
}

// Each frame after the hold lifts the dip by one release step.
proof fn rises_steadily(settings: Ducking, loud: [Bool], frames: Int) {
  require 0 <= frames <= settings.release
  require every at, is_loud in loud {
    if is_loud { at < loud.size - settings.early - settings.hold - frames }
  }

  decreases frames
  claim settings.depth_after(loud) <= (settings.release - frames) * settings.attack

  if frames > 0 and not loud.is_empty() {
    rises_steadily(settings, loud[..loud.size - 1], frames - 1)
  }
}
