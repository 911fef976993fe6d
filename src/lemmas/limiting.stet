part of limiting

// A sum has no effect on the frames that are `fall` or more before it.
proof fn earlier_gains_stand(settings: Limiting, sums: [Sum], next: Sum) {
  claim every position in 0..sums.size - settings.fall {
    settings.gain_at(sums + [next], position) == settings.gain_at(sums, position)
  }
}

// The lowest falling line gives the least gain that a frame, or any later one, allows it.
proof fn lowest_fall_gives_gain(
  settings: Limiting,
  sums: [Sum],
  position: Int,
  lines: [Int],
  lowest: Int,
) {
  require 0 <= position <= max_position and position < sums.size and lines.size == sums.size
  require every at, sum in sums { lines[at] == settings.falling_line(sum, at) }
  require is_least(lowest, lines, position, sums.size)

  spec height = lowest - position * unity
  claim 0 <= height <= unity * settings.fall
  claim every at in position..sums.size {
    height / settings.fall <= settings.gain_allowed_by(sums[at], at - position)
  }

  claim any at in position..sums.size {
    height / settings.fall == settings.gain_allowed_by(sums[at], at - position)
  }
}

// The lowest rising line gives the least gain that a frame, or any earlier one, allows it.
proof fn lowest_rise_gives_gain(settings: Limiting, sums: [Sum], position: Int) {
  require 0 <= position < sums.size

  spec height = settings.lowest_rising_line(sums[..position + 1]) + position * unity
  claim 0 <= height <= unity * settings.rise
  claim every at in 0..=position {
    height / settings.rise <= settings.gain_allowed_by(sums[at], at - position)
  }

  claim any at in 0..=position {
    height / settings.rise == settings.gain_allowed_by(sums[at], at - position)
  }

  prove every at in 0..=position {
    (settings.rising_line(sums[at], at) + position * unity) / settings.rise
      == settings.gain_allowed_by(sums[at], at - position)
  }
}

// Together, the lowest lines give the gain of the frame that's `fall` before the last one heard.
proof fn lowest_lines_give_gain(finder: GainFinder) {
  require finder.heard == finder.found + finder.settings.fall + 1 and finder.found < max_position

  spec settings = finder.settings
  spec position = finder.found
  spec falling = finder.lowest_falling_line - position * unity
  spec rising = settings.lowest_rising_line(finder.sums[..position + 1]) + position * unity
  claim 0 <= falling <= unity * settings.fall and 0 <= rising <= unity * settings.rise
  claim min(falling / settings.fall, rising / settings.rise)
    == settings.gain_at(finder.sums, position)

  lowest_fall_gives_gain(
    settings, finder.sums, position, finder.falling_lines.values, finder.lowest_falling_line,
  )
  lowest_rise_gives_gain(settings, finder.sums, position)
}

proof fn one_division_is_enough(falling: Size, fall: Fall, rising: Size, rise: Rise) {
  spec height = min(falling * rise, rising * fall)
  claim height / (fall * rise) == min(falling / fall, rising / rise)
  claim (height < unity * fall * rise) == (height / (fall * rise) < unity)

  prove rising * fall / (fall * rise) == rising / rise
}

proof fn need_is_enough(settings: Limiting, sum: Sum, gain: Int) {
  require 0 <= gain <= settings.need_of(sum)
  claim rounded(sum.left * gain).abs() <= settings.ceiling
  claim rounded(sum.right * gain).abs() <= settings.ceiling
}
