// Decides how far the background dips, a frame at a time, from how loud the voices are.
import ./units { Fraction, unity }

part lemmas/ducking

pub type Threshold = Int where 0 <= it <= 32768
pub type Hold = Int where 0 <= it <= 1_000_000
pub type Slope = Int where 1 <= it <= 1_000_000
pub type Early = Int where 0 <= it <= 96_000

// The defaults suit 48 kHz.
pub data Ducking {
  level: Fraction = 250_000,   // The background's level when it has dipped all the way.
  threshold: Threshold = 300,  // A voice is active when a sample is louder than this.
  attack: Slope = 960,         // The frames that it takes to dip all the way.
  hold: Hold = 14_400,         // The frames that a voice stays active after such a sample.
  release: Slope = 24_000,     // The frames that it takes to come all the way back.
  early: Early = 0,            // The frames that a voice is already active before a loud sample.
}

// A full dip has this many steps, so that both the attack and the release take whole steps.
fn Ducking.full_depth(self) -> Int { @attack * @release }

// ## What the level should be
// `loud` says, for each frame since the mix began, whether a voice was over the threshold. That
// decides the level up to `early` frames before the last of them, so the dip starts at -`early`.

// A voice is active on a loud frame, for `early` frames before it, and for `hold` frames after it.
spec fn Ducking.is_active(self, loud: [Bool], position: Int) -> Bool {
  any at in 0..loud.size { loud[at] and at - @early <= position <= at + @hold }
}

spec fn Ducking.depth_after(self, loud: [Bool]) -> Int {
  claim 0 <= result <= @attack * @release

  if loud.is_empty() { return 0 }
  before = @depth_after(loud[..loud.size - 1])
  if @is_active(loud, loud.size - 1 - @early) {
    min(before + @release, @attack * @release)
  } else {
    max(before - @attack, 0)
  }
}

// The background's level, `early` frames before the last of those frames.
pub spec fn Ducking.level_after(self, loud: [Bool]) -> Int {
  unity - (unity - @level) * @depth_after(loud) / (@attack * @release)
}

// Once a voice has been active for the attack time, the background is all the way down.
pub proof fn dips_in_time(settings: Ducking, loud: [Bool]) {
  require every position in loud.size - settings.early - settings.attack
      ..loud.size - settings.early {
    settings.is_active(loud, position)
  }

  claim settings.level_after(loud) == settings.level

  dips_steadily(settings, loud, settings.attack)
}

// If the dip starts at least the attack time early, it's all the way down on every loud frame.
pub proof fn is_down_before_speech(ducker: Ducker, position: Int) {
  require ducker.settings.early >= ducker.settings.attack
  require 0 <= position < ducker.loud.size - ducker.settings.early and ducker.loud[position]
  claim ducker.level_at(position) == ducker.settings.level

  dips_in_time(ducker.settings, ducker.loud[..position + ducker.settings.early + 1])
}

// After the hold and release times with no loud frame, or if there has never been one, the
// background is at its full volume, unless one is about to come.
pub proof fn comes_back_in_time(settings: Ducking, loud: [Bool]) {
  require every at, is_loud in loud {
    if is_loud {
      at < loud.size - settings.early - settings.hold - settings.release
    }
  }

  claim settings.level_after(loud) == unity

  rises_steadily(settings, loud, settings.release)
}

// ## Working it out

pub type Ducker {
  pub readonly settings: Ducking,
  depth: Size = 0,
  hold_left: Size = 0,
  pub readonly loud: ProofOnly<List<Bool>> = proof_only([]),
}
  claim @depth <= @settings.full_depth()
  claim @depth == @settings.depth_after(@loud)

  // `hold_left` counts the frames to come in which a voice will still be active.
  claim every ahead: Size {
    (ahead < @hold_left) == @settings.is_active(@loud, @loud.size - @settings.early + ahead)
  }

pub fn Ducker.new(settings: Ducking) -> Ducker {
  claim result.settings == settings and result.loud.is_empty()

  Ducker { settings }
}

// The background's level at a position that `step` has returned it for.
pub spec fn Ducker.level_at(self, position: Int) -> Int {
  @settings.level_after(@loud[..(position + @settings.early + 1).clamp(0, @loud.size)])
}

// Hears the next frame, and returns the background's level for `early` frames before it.
// `voice_peak` is that frame's loudest voice sample, times its volume.
pub fn Ducker.step(edit self, voice_peak: Int) -> Fraction {
  claim @settings == old @settings
  claim @loud == old @loud + [voice_peak > @settings.threshold * unity]
  claim result == @level_at(old @loud.size - @settings.early)
  claim every earlier in 0..old @loud.size - @settings.early {
    @level_at(earlier) == (old self).level_at(earlier)
  }

  // The background is never turned up, or dipped further than was asked.
  claim @settings.level <= result <= unity

  // It never rises under a loud voice, and it only falls for an active one.
  claim if voice_peak > @settings.threshold * unity { result <= (old self).level() }
  claim if voice_peak <= @settings.threshold * unity and old @hold_left == 0 {
    result >= (old self).level()
  }

  is_loud = voice_peak > @settings.threshold * unity
  is_active = is_loud or @hold_left > 0
  @loud = proof_only(@loud + [is_loud])
  @hold_left = if is_loud { @settings.early + @settings.hold } else { max(@hold_left - 1, 0) }
  @depth = if is_active {
    min(@depth + @settings.release, @settings.full_depth())
  } else {
    max(@depth - @settings.attack, 0)
  }

  @level()
}

fn Ducker.level(self) -> Fraction {
  unity - (unity - @settings.level) * @depth / @settings.full_depth()
}
