// Where the tracks meet, before the background is ducked.
import ./ducking { Threshold }
import ./units { Fraction, Frame, Pan, Sum, Volume, max_sum, max_tracks, rounded, unity, unscale }

// A voice makes the background dip. An effect neither dips nor causes a dip.
pub type Role = voice | background | effect

// What one track plays at one position.
pub data Input { role: Role, frame: Frame, volume: Volume, pan: Pan }

// ## What the mix should be

pub type Side = left | right

// The most that one track can add to a side, in millionths.
const max_scaled = 32768 * 4 * unity

// The sample times its volume, in millionths. The pan turns down only the side that it's away from.
spec fn Input.scaled(self, side: Side) -> Int {
  claim result.abs() <= max_scaled

  (sample, away) = if side is :left { (@frame.left, @pan) } else { (@frame.right, -@pan) }
  sample * if away > 0 { @volume * (unity - away) / unity } else { @volume }
}

spec fn background_of(inputs: [Input], side: Side) -> Int {
  inputs.sum(input => if input.role is :background { input.scaled(side) } else { 0 })
}

spec fn foreground_of(inputs: [Input], side: Side) -> Int {
  inputs.sum(input => if input.role is :background { 0 } else { input.scaled(side) })
}

// One side of the output before it's clamped, in arithmetic that can't overflow.
pub spec fn exact_sum(inputs: [Input], side: Side, background_level: Int) -> Int {
  rounded(foreground_of(inputs, side) + background_of(inputs, side) * background_level / unity)
}

// Whether any one voice is louder than the threshold, at its volume but before its pan.
pub spec fn has_loud_voice(inputs: [Input], threshold: Int) -> Bool {
  any input in inputs {
    input.role is :voice
      and ((input.frame.left * input.volume).abs() > threshold * unity
        or (input.frame.right * input.volume).abs() > threshold * unity)
  }
}

// ## Adding it up

// What the tracks add up to at one position, in samples times levels.
pub type Bus {
  foreground: Sum = Sum {},
  background: Sum = Sum {},

  // Taken from each voice by itself and before its pan, so that voices can't cancel out.
  pub readonly voice_peak: Int = 0,

  pub readonly inputs: ProofOnly<List<Input>> = proof_only([]),
}
  claim @inputs.size <= max_tracks
  claim @foreground.left == foreground_of(@inputs, :left)
  claim @foreground.right == foreground_of(@inputs, :right)
  claim @background.left == background_of(@inputs, :left)
  claim @background.right == background_of(@inputs, :right)
  claim @foreground.left.abs() + @background.left.abs() <= @inputs.size * max_scaled
  claim @foreground.right.abs() + @background.right.abs() <= @inputs.size * max_scaled
  claim every threshold: Threshold {
    (@voice_peak > threshold * unity) == has_loud_voice(@inputs, threshold)
  }

pub fn Bus.new() -> Bus {
  claim result.inputs.is_empty()

  Bus {}
}

pub fn Bus.add(edit self, input: Input) {
  proved require @inputs.size < max_tracks
  claim never panics
  claim @inputs == old @inputs + [input]

  Input { role, frame, volume, pan } = input

  // Panning turns the far side down and leaves the near one alone, so a centered track is
  // unchanged.
  edit sum = if role is :background { @background } else { @foreground }
  sum.left += frame.left * (volume * (unity - max(pan, 0)) / unity)
  sum.right += frame.right * (volume * (unity + min(pan, 0)) / unity)

  if role is :voice {
    @voice_peak = max(@voice_peak, max(frame.left.abs(), frame.right.abs()) * volume)
  }

  @inputs = proof_only(@inputs + [input])
}

// The sum of all the tracks, in samples. At worst, the product below is 32 tracks at full scale and
// four times their volume, which is under half of what an Int holds.
pub fn Bus.total(self, background_level: Fraction) -> Sum {
  claim never panics
  claim result.left == exact_sum(@inputs, :left, background_level)
  claim result.right == exact_sum(@inputs, :right, background_level)
  claim result.exact_peak() <= max_sum

  Sum {
    left: unscale(@foreground.left + @background.left * background_level / unity),
    right: unscale(@foreground.right + @background.right * background_level / unity),
  }
}
