// Where the tracks meet, before the background is ducked.
import ./ducking { Fraction }
import ./units { Frame, Level, Sum, unity }

// A voice makes the background dip. An effect neither dips nor causes a dip.
pub type Role = voice | background | effect

// What the tracks add up to at one position, in samples times levels.
pub type Bus {
  foreground: Sum = Sum {},
  background: Sum = Sum {},

  // Taken from each voice by itself and before its pan, so that voices can't cancel out.
  pub readonly voice_peak: Int = 0,
}

pub fn Bus.new() -> Bus { Bus {} }

pub fn Bus.add(edit self, role: Role, frame: Frame, volume: Level, pan: Level) {
  // Panning turns the far side down and leaves the near one alone, so a centered track is
  // unchanged.
  edit sum = if role is :background { @background } else { @foreground }
  sum.left += frame.left * (volume * (unity - max(pan, 0)) / unity)
  sum.right += frame.right * (volume * (unity + min(pan, 0)) / unity)

  if role is :voice {
    @voice_peak = max(@voice_peak, max(frame.left.abs(), frame.right.abs()) * volume)
  }
}

// The sum of all the tracks, in samples. At worst, the product below is 32 tracks at full scale and
// four times their volume, which is under half of what an Int holds.
pub fn Bus.total(self, background_level: Fraction) -> Sum {
  Sum {
    left: unscale(@foreground.left + @background.left * background_level / unity),
    right: unscale(@foreground.right + @background.right * background_level / unity),
  }
}

// Rounds to the nearest sample, and halves away from zero.
fn unscale(scaled: Int) -> Int {
  claim 2 * (result * unity - scaled).abs() <= unity

  (scaled + scaled.sign() * (unity / 2)) / unity
}
