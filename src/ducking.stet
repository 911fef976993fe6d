// Decides how far the background dips, a frame at a time, from how loud the voices are.
import ./units { unity }

pub type Fraction = Int where 0 <= it <= unity
pub type Threshold = Int where 0 <= it <= 32768
pub type Hold = Int where 0 <= it <= 1_000_000
pub type Slope = Int where 1 <= it <= 1_000_000

// The defaults suit 48 kHz.
pub data Ducking {
  level: Fraction = 250_000,   // The background's level when it has dipped all the way.
  threshold: Threshold = 300,  // A voice is active when a sample is louder than this.
  attack: Slope = 960,         // The frames that it takes to dip all the way.
  hold: Hold = 14_400,         // The frames that a voice stays active after such a sample.
  release: Slope = 24_000,     // The frames that it takes to come all the way back.
}

// A full dip has this many steps, so that both the attack and the release take whole steps.
fn Ducking.full_depth(self) -> Int { @attack * @release }

pub type Ducker { pub readonly settings: Ducking, depth: Size = 0, hold_left: Hold = 0 }
  claim @depth <= @settings.full_depth()

pub fn Ducker.new(settings: Ducking) -> Ducker { Ducker { settings } }

// Returns the background's level for the next frame. `voice_peak` is that frame's loudest voice
// sample, times its volume.
pub fn Ducker.step(edit self, voice_peak: Int) -> Fraction {
  claim @settings == old @settings

  // The background is never turned up, or dipped further than was asked.
  claim @settings.level <= result <= unity

  // It never rises under a loud voice, and it only falls for an active one.
  claim if voice_peak > @settings.threshold * unity { result <= (old self).level() }
  claim if voice_peak <= @settings.threshold * unity and old @hold_left == 0 {
    result >= (old self).level()
  }

  is_loud = voice_peak > @settings.threshold * unity
  is_active = is_loud or @hold_left > 0
  @hold_left = if is_loud { @settings.hold } else { max(@hold_left - 1, 0) }
  @depth = if is_active {
    min(@depth + @settings.release, @settings.full_depth())
  } else {
    max(@depth - @settings.attack, 0)
  }

  @level()
}

fn Ducker.level(self) -> Fraction {
  unity - (unity - @settings.level) * @depth / @settings.full_depth()
}
