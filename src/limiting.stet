// Turns the whole mix down around its peaks, so that none is over a ceiling.
import ./sliding_minimum { SlidingMinimum, is_least }
import ./units { Fraction, Sum, max_position, max_sum, rounded, unity, unscale }

part lemmas/limiting

pub type Ceiling = Int where 1 <= it <= 32767
pub type Fall = Int where 1 <= it <= 24_000
pub type Rise = Int where 1 <= it <= 1_000_000

pub data Limiting {
  ceiling: Ceiling,
  fall: Fall,  // The frames that the gain would take to fall from 1 to 0, before a peak.
  rise: Rise,  // The frames that it would take to rise from 0 to 1, after one.
}

// ## What the gain should be

spec fn Limiting.need_of(self, sum: Sum) -> Int {
  claim 0 <= result <= unity

  if sum.exact_peak() > @ceiling { @ceiling * unity / sum.exact_peak() } else { unity }
}

// The most gain that a sum allows a frame, if it's `distance` frames later. That's negative if it's
// earlier.
spec fn Limiting.gain_allowed_by(self, sum: Sum, distance: Int) -> Int {
  @need_of(sum) + if distance >= 0 { distance * unity / @fall } else { -distance * unity / @rise }
}

// A frame's gain is the least that any sum allows it, including its own.
spec fn Limiting.gain_at(self, sums: [Sum], position: Int) -> Int {
  claim 0 <= result <= unity
  claim every at, sum in sums { result <= @gain_allowed_by(sum, at - position) }
  claim result == unity or any at, sum in sums { result == @gain_allowed_by(sum, at - position) }

  if sums.is_empty() { return unity }
  last = sums.size - 1
  min(@gain_at(sums[..last], position), @gain_allowed_by(sums[last], last - position))
}

// A frame that's at least `fall` before or `rise` after every peak over the ceiling is untouched.
pub proof fn leaves_the_rest_alone(limiter: Limiter, position: Int) {
  require 0 <= position < limiter.output.size
  require every at, sum in limiter.sums {
    if sum.left.abs() > limiter.settings.ceiling or sum.right.abs() > limiter.settings.ceiling {
      position <= at - limiter.settings.fall or position >= at + limiter.settings.rise
    }
  }

  claim limiter.output[position] == limiter.sums[position]

  // No sum allows it less than the full gain. Without these steps, that takes a long search.
  prove every at, sum in limiter.sums {
    limiter.settings.gain_allowed_by(sum, at - position) >= unity
  }

  prove limiter.settings.gain_at(limiter.sums, position) == unity
}

// ## Finding each gain

// A frame allows those before it a gain that falls in a straight line to its need, and those after
// it one that rises from there. All the lines of a kind are parallel, so the one that's lowest at
// position 0 is lowest everywhere. These give that height, times `fall` or `rise` to keep it exact.
spec fn Limiting.falling_line(self, sum: Sum, at: Int) -> Int { @need_of(sum) * @fall + at * unity }

spec fn Limiting.rising_line(self, sum: Sum, at: Int) -> Int { @need_of(sum) * @rise - at * unity }

spec fn Limiting.lowest_rising_line(self, sums: [Sum]) -> Int {
  claim every at, sum in sums { result <= @rising_line(sum, at) }
  claim sums.is_empty() or any at, sum in sums { result == @rising_line(sum, at) }

  if sums.is_empty() { return Int.max_value() }
  last = sums.size - 1
  min(@lowest_rising_line(sums[..last]), @rising_line(sums[last], last))
}

// Hears the sums in order, and finds the gain of each once it has heard the next `fall`.
type GainFinder {
  settings: Limiting,
  heard: Size = 0,
  falling_lines: SlidingMinimum,
  lowest_falling_line: Int = Int.max_value(),  // of the last `fall` + 1 frames that were heard
  lowest_rising_line: Int = Int.max_value(),   // of the frames whose gains have been found

  sums: ProofOnly<List<Sum>> = proof_only([]),
  found: ProofOnly<Int> = proof_only(0),  // How many gains have been found.
}
  claim 0 <= @found <= @heard and @heard == @sums.size

  // The lines are those of the sums.
  claim @falling_lines.width() == @settings.fall + 1 and @falling_lines.values.size == @sums.size
  claim every at, sum in @sums { @falling_lines.values[at] == @settings.falling_line(sum, at) }
  claim is_least(@lowest_falling_line, @falling_lines.values, @heard - @settings.fall - 1, @heard)
  claim @lowest_rising_line == @settings.lowest_rising_line(@sums[..@found])

fn GainFinder.new(settings: Limiting) -> GainFinder {
  GainFinder { settings, falling_lines: SlidingMinimum.new(settings.fall + 1) }
}

// Takes the next sum and its peak, and returns its need.
fn GainFinder.hear(edit self, sum: Sum, peak: Int) -> Fraction {
  proved require @heard < max_position + @settings.fall and peak == sum.exact_peak()
  claim never panics
  claim @settings == old @settings and @found == old @found and @sums == old @sums + [sum]
  claim result == @settings.need_of(sum)

  Limiting { ceiling, fall, .. } = @settings
  need: Fraction = if peak > ceiling { ceiling * unity / peak } else { unity }
  @lowest_falling_line = @falling_lines.add(need * fall + @heard * unity)
  @heard += 1
  @sums = proof_only(@sums + [sum])
  need
}

// Finds the next frame's gain, given the need that `hear` returned for it.
fn GainFinder.next_gain(edit self, need: Fraction) -> Fraction {
  proved require @heard == @found + @settings.fall + 1 and @found < max_position
  proved require need == @settings.need_of(@sums[@found])
  claim never panics
  claim @settings == old @settings and @found == old @found + 1 and @sums == old @sums
  claim result == @settings.gain_at(@sums, old @found)

  proof lowest_lines_give_gain(self)

  position = @heard - @settings.fall - 1
  @found = proof_only(@found + 1)
  @lowest_rising_line = min(@lowest_rising_line, need * @settings.rise - position * unity)
  @settings.lower_gain(
    falling: @lowest_falling_line - position * unity,
    rising: @lowest_rising_line + position * unity,
  )
}

// The gain that's given by the lower of two heights, which are times `fall` and times `rise`.
fn Limiting.lower_gain(self, falling: Int, rising: Int) -> Fraction {
  proved require 0 <= falling <= unity * @fall and 0 <= rising <= unity * @rise
  claim result == min(falling / @fall, rising / @rise)

  proof one_division_is_enough(falling, @fall, rising, @rise)

  // Bringing both heights to one scale saves a division, and an untouched frame needs none.
  height = min(falling * @rise, rising * @fall)
  if height < unity * @fall * @rise { height / (@fall * @rise) } else { unity }
}

// ## Applying it

pub data LimitReport {
  limited: Size = 0,  // How many frames have had a gain below 1.
  peak: Size = 0,     // The greatest peak, before it was limited.
}

data HeldSum { sum: Sum, need: Fraction }

pub type Limiter {
  pub readonly settings: Limiting,
  pub readonly report: LimitReport = LimitReport {},
  finder: GainFinder,
  held: Deque<HeldSum> = Deque(),

  // All that has come in and gone out, by position.
  pub readonly sums: ProofOnly<List<Sum>> = proof_only([]),
  gains: ProofOnly<List<Int>> = proof_only([]),
  pub readonly output: ProofOnly<List<Sum>> = proof_only([]),
}
  // Just the last `fall` sums are held back.
  claim @output.size == max(@sums.size - @settings.fall, 0) and @gains.size == @output.size
  claim @held.size == @sums.size - @output.size
  claim every i, held in @held.items() {
    held.sum == @sums[@output.size + i] and held.need == @settings.need_of(held.sum)
  }

  claim every sum in @sums { sum.exact_peak() <= max_sum }

  // Each frame is the sum at its own position, times its own gain.
  claim every position, gain in @gains { gain == @settings.gain_at(@sums, position) }
  claim every position, frame in @output {
    frame.left == rounded(@sums[position].left * @gains[position])
      and frame.right == rounded(@sums[position].right * @gains[position])
  }

  // Nothing gets past the ceiling.
  claim every frame in @output {
    frame.left.abs() <= @settings.ceiling and frame.right.abs() <= @settings.ceiling
  }

  claim @report.limited == @gains.count(gain => gain < unity)
  claim @report.peak == greatest_peak(@sums)

  // The finder has heard every sum, and found the gain of each that has gone out.
  claim @finder.settings == @settings and @finder.sums == @sums and @finder.found == @output.size

spec fn greatest_peak(sums: [Sum]) -> Int {
  last = sums.last() else return 0
  max(greatest_peak(sums[..sums.size - 1]), last.exact_peak())
}

pub fn Limiter.new(settings: Limiting) -> Limiter {
  claim result.settings == settings and result.sums.is_empty()

  Limiter { settings, finder: GainFinder.new(settings) }
}

// Takes the next sums, and returns the limited ones that they've made known.
pub fn Limiter.add(edit self, sums: [Sum]) -> List<Sum> {
  proved require @sums.size + sums.size <= max_position + @settings.fall
  proved require every sum in sums { sum.exact_peak() <= max_sum }
  claim never panics
  claim @settings == old @settings
  claim @sums == old @sums + sums and @output == old @output + result

  var output = List<Sum>()
  output.reserve(sums.size)
  for sum in sums {
    if @step(sum) is some(frame) { output.push(frame) }
  }

  output
}

fn Limiter.step(edit self, sum: Sum) -> Sum? {
  proved require @sums.size < max_position + @settings.fall and sum.exact_peak() <= max_sum
  claim never panics
  claim @settings == old @settings and @sums == old @sums + [sum]
  claim if result is some(frame) {
    @output == old @output + [frame]
  } else {
    @output == old @output
  }

  proof earlier_gains_stand(@settings, @sums, sum)

  peak = max(sum.left.abs(), sum.right.abs())
  need = @finder.hear(sum, peak)
  @report.peak = max(@report.peak, peak)
  @held.push_back(HeldSum { sum, need })
  @sums = proof_only(@sums + [sum])
  if @held.size <= @settings.fall { return none }

  oldest = try @held.pop_front()
  gain = @finder.next_gain(oldest.need)
  frame = apply_gain(oldest.sum, gain)
  if gain < unity { @report.limited += 1 }

  proof need_is_enough(@settings, oldest.sum, gain)
  @gains = proof_only(@gains + [gain])
  @output = proof_only(@output + [frame])
  frame
}

fn apply_gain(sum: Sum, gain: Fraction) -> Sum {
  proved require sum.exact_peak() <= max_sum
  claim result.left == rounded(sum.left * gain) and result.right == rounded(sum.right * gain)

  if gain == unity { return sum }  // Most frames are untouched, and are spared the rounding.
  Sum { left: unscale(sum.left * gain), right: unscale(sum.right * gain) }
}
