part of limiting

// A sum has no effect on the frames that are `fall` or more before it.
proof fn earlier_gains_stand(settings: Limiting, sums: [Sum], next: Sum) {
  claim every position in 0..sums.size - settings.fall {
    settings.gain_at(sums + [next], position) == settings.gain_at(sums, position)
  }
}

// A line's height at a position is the gain that its sum allows there.
proof fn line_gives_gain(settings: Limiting, sum: Sum, at: Int, position: Int) {
  spec allowed = settings.gain_allowed_by(sum, at - position)
  claim if at >= position {
    allowed == (settings.falling_line(sum, at) - position * unity) / settings.fall
  }

  claim if at <= position {
    allowed == (settings.rising_line(sum, at) + position * unity) / settings.rise
  }
}

proof fn division_keeps_order(low: Int, high: Int, divisor: Int) {
  require 0 <= low <= high and divisor > 0
  claim low / divisor <= high / divisor
}

// The lowest falling line gives the least gain that a frame, or any later one, allows it.
proof fn lowest_fall_gives_gain(
  settings: Limiting,
  sums: [Sum],
  position: Int,
  lines: [Int],
  lowest: Int,
) {
  require 0 <= position <= max_position and position < sums.size and lines.size == sums.size
  require every at, sum in sums { lines[at] == settings.falling_line(sum, at) }
  require is_least(lowest, lines, position, sums.size)

  spec height = lowest - position * unity
  claim 0 <= height <= unity * settings.fall
  claim every at in position..sums.size {
    height / settings.fall <= settings.gain_allowed_by(sums[at], at - position)
  } by {
    line_gives_gain(settings, sums[at], at, position)
    division_keeps_order(height, lines[at] - position * unity, settings.fall)
  }

  claim any at in position..sums.size {
    height / settings.fall == settings.gain_allowed_by(sums[at], at - position)
  }

  prove lowest <= lines[position]
  prove every at in position..sums.size {
    (lines[at] - position * unity) / settings.fall
      == settings.gain_allowed_by(sums[at], at - position)
  } by {
    line_gives_gain(settings, sums[at], at, position)
  }
}

// The lowest rising line gives the least gain that a frame, or any earlier one, allows it.
proof fn lowest_rise_gives_gain(settings: Limiting, sums: [Sum], position: Int) {
  require 0 <= position < sums.size

  spec height = settings.lowest_rising_line(sums[..position + 1]) + position * unity
  claim 0 <= height <= unity * settings.rise
  claim every at in 0..=position {
    height / settings.rise <= settings.gain_allowed_by(sums[at], at - position)
  } by {
    line_gives_gain(settings, sums[at], at, position)
    division_keeps_order(
      height,
      settings.rising_line(sums[at], at) + position * unity,
      settings.rise,
    )
  }

  claim any at in 0..=position {
    height / settings.rise == settings.gain_allowed_by(sums[at], at - position)
  }

  prove height <= settings.rising_line(sums[position], position) + position * unity
  prove every at in 0..=position {
    (settings.rising_line(sums[at], at) + position * unity) / settings.rise
      == settings.gain_allowed_by(sums[at], at - position)
  } by {
    line_gives_gain(settings, sums[at], at, position)
  }
}

proof fn one_division_is_enough(falling: Size, fall: Fall, rising: Size, rise: Rise) {
  spec height = min(falling * rise, rising * fall)
  claim height / (fall * rise) == min(falling / fall, rising / rise)
  claim (height < unity * fall * rise) == (height / (fall * rise) < unity)

  prove falling * rise / (fall * rise) == falling / fall
  prove rising * fall / (fall * rise) == rising / rise
  division_keeps_order(height, falling * rise, fall * rise)
  division_keeps_order(height, rising * fall, fall * rise)
}

proof fn need_is_enough(settings: Limiting, sum: Sum, gain: Int) {
  require 0 <= gain <= settings.need_of(sum)
  claim rounded(sum.left * gain).abs() <= settings.ceiling
  claim rounded(sum.right * gain).abs() <= settings.ceiling
}
