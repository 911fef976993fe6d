// Turns the whole mix down around its peaks, so that none is over a ceiling.
import ./ducking { Fraction }
import ./sliding_minimum { SlidingMinimum, is_least }
import ./units { Sum, max_position, max_sum, rounded, unity, unscale }

part lemmas/limiting

pub type Ceiling = Int where 1 <= it <= 32767
pub type Fall = Int where 1 <= it <= 24_000
pub type Rise = Int where 1 <= it <= 1_000_000

pub data Limiting {
  ceiling: Ceiling,
  fall: Fall,  // The frames that the gain would take to fall from 1 to 0, before a peak.
  rise: Rise,  // The frames that it would take to rise from 0 to 1, after one.
}

// ## What the gain should be

spec fn Limiting.need_of(self, sum: Sum) -> Int {
  claim 0 <= result <= unity

  if sum.exact_peak() > @ceiling { @ceiling * unity / sum.exact_peak() } else { unity }
}

// The most gain that a sum allows a frame, if it's `distance` frames later. That's negative if it's
// earlier.
spec fn Limiting.gain_allowed_by(self, sum: Sum, distance: Int) -> Int {
  @need_of(sum) + if distance >= 0 { distance * unity / @fall } else { -distance * unity / @rise }
}

// A frame's gain is the least that any sum allows it, including its own.
spec fn Limiting.gain_at(self, sums: [Sum], position: Int) -> Int {
  claim 0 <= result <= unity
  claim every at, sum in sums { result <= @gain_allowed_by(sum, at - position) }
  claim result == unity or any at, sum in sums { result == @gain_allowed_by(sum, at - position) }

  if sums.is_empty() { return unity }
  last = sums.size - 1
  min(@gain_at(sums[..last], position), @gain_allowed_by(sums[last], last - position))
}

// A frame that's at least `fall` before or `rise` after every peak over the ceiling is untouched.
pub proof fn leaves_the_rest_alone(limiter: Limiter, position: Int) {
  require 0 <= position < limiter.output.size
  require every at, sum in limiter.sums {
    if sum.left.abs() > limiter.settings.ceiling or sum.right.abs() > limiter.settings.ceiling {
      position <= at - limiter.settings.fall or position >= at + limiter.settings.rise
    }
  }

  claim limiter.output[position] == limiter.sums[position]
}

// ## Working it out

pub data LimitReport {
  limited: Size = 0,  // How many frames have had a gain below 1.
  peak: Size = 0,     // The greatest peak, before it was limited.
}

// A frame allows those before it a gain that falls in a straight line to its need, and those after
// it one that rises from there. All the lines of a kind are parallel, so the one that's lowest at
// position 0 is lowest everywhere. These give that height, times `fall` or `rise` to keep it exact.
spec fn Limiting.falling_line(self, sum: Sum, at: Int) -> Int { @need_of(sum) * @fall + at * unity }

spec fn Limiting.rising_line(self, sum: Sum, at: Int) -> Int { @need_of(sum) * @rise - at * unity }

data HeldSum { sum: Sum, need: Fraction }

pub type Limiter {
  pub readonly settings: Limiting,
  pub readonly report: LimitReport = LimitReport {},
  heard: Size = 0,
  held: Deque<HeldSum> = Deque(),
  falling_lines: SlidingMinimum,
  lowest_rising_line: Int = Int.max_value(),  // of the frames that have gone out

  // All that has come in and gone out, by position.
  pub readonly sums: ProofOnly<List<Sum>> = proof_only([]),
  gains: ProofOnly<List<Int>> = proof_only([]),
  pub readonly output: ProofOnly<List<Sum>> = proof_only([]),
}
  // Just the last `fall` sums are held back.
  claim @output.size == max(@sums.size - @settings.fall, 0) and @gains.size == @output.size
  claim @heard == @sums.size and @held.size == @sums.size - @output.size
  claim every i, held in @held.items() {
    held.sum == @sums[@output.size + i] and held.need == @settings.need_of(held.sum)
  }

  claim every sum in @sums { sum.exact_peak() <= max_sum }

  // Each frame is the sum at its own position, times its own gain.
  claim every position, gain in @gains { gain == @settings.gain_at(@sums, position) }
  claim every position, frame in @output {
    frame.left == rounded(@sums[position].left * @gains[position])
      and frame.right == rounded(@sums[position].right * @gains[position])
  }

  // Nothing gets past the ceiling.
  claim every frame in @output {
    frame.left.abs() <= @settings.ceiling and frame.right.abs() <= @settings.ceiling
  }

  claim @report.limited == @gains.count(gain => gain < unity)
  claim @report.peak == greatest_peak(@sums)

  // The lines are those of the sums.
  claim @falling_lines.width() == @settings.fall + 1 and @falling_lines.values.size == @sums.size
  claim every at, sum in @sums { @falling_lines.values[at] == @settings.falling_line(sum, at) }
  claim @lowest_rising_line == @settings.lowest_rising_line(@sums[..@output.size])

spec fn greatest_peak(sums: [Sum]) -> Int {
  last = sums.last() else return 0
  max(greatest_peak(sums[..sums.size - 1]), last.exact_peak())
}

spec fn Limiting.lowest_rising_line(self, sums: [Sum]) -> Int {
  claim every at, sum in sums { result <= @rising_line(sum, at) }
  claim sums.is_empty() or any at, sum in sums { result == @rising_line(sum, at) }

  if sums.is_empty() { return Int.max_value() }
  last = sums.size - 1
  min(@lowest_rising_line(sums[..last]), @rising_line(sums[last], last))
}

pub fn Limiter.new(settings: Limiting) -> Limiter {
  claim result.settings == settings and result.sums.is_empty()

  Limiter { settings, falling_lines: SlidingMinimum.new(settings.fall + 1) }
}

// Takes the next sums, and returns the limited ones that they've made known.
pub fn Limiter.add(edit self, sums: [Sum]) -> List<Sum> {
  proved require @sums.size + sums.size <= max_position + @settings.fall
  proved require every sum in sums { sum.exact_peak() <= max_sum }
  claim never panics
  claim @settings == old @settings
  claim @sums == old @sums + sums and @output == old @output + result

  var output = List<Sum>()
  output.reserve(sums.size)
  for done, sum in sums {
    invariant @sums == old @sums + sums[..done] and @output == old @output + output

    if @step(sum) is some(frame) { output.push(frame) }
  }

  output
}

fn Limiter.step(edit self, sum: Sum) -> Sum? {
  proved require @sums.size < max_position + @settings.fall and sum.exact_peak() <= max_sum
  claim never panics
  claim @settings == old @settings and @sums == old @sums + [sum]
  claim if result is some(frame) {
    @output == old @output + [frame]
  } else {
    @output == old @output
  }

  Limiting { ceiling, fall, rise } = @settings
  newest = @heard
  peak = max(sum.left.abs(), sum.right.abs())
  need: Fraction = if peak > ceiling { ceiling * unity / peak } else { unity }
  lowest_falling_line = @falling_lines.add(need * fall + newest * unity)
  @report.peak = max(@report.peak, peak)
  proof earlier_gains_stand(@settings, @sums, sum)
  @sums = proof_only(@sums + [sum])
  @heard += 1
  @held.push_back(HeldSum { sum, need })
  if newest < fall { return none }

  position = newest - fall
  oldest = try @held.pop_front()
  @lowest_rising_line = min(@lowest_rising_line, oldest.need * rise - position * unity)

  // Bringing both heights to one scale saves a division, and an untouched frame needs none.
  falling = lowest_falling_line - position * unity
  rising = @lowest_rising_line + position * unity
  proof lowest_fall_gives_gain(
    @settings, @sums, position, @falling_lines.values, lowest_falling_line,
  )
  proof lowest_rise_gives_gain(@settings, @sums, position)
  prove @lowest_rising_line == @settings.lowest_rising_line(@sums[..position + 1])
  prove min(falling / fall, rising / rise) == @settings.gain_at(@sums, position)
  proof one_division_is_enough(falling, fall, rising, rise)
  prove oldest.sum == @sums[position] and oldest.sum.exact_peak() <= max_sum
  height = min(falling * rise, rising * fall)
  var gain = unity, frame = oldest.sum
  if height < unity * fall * rise {
    gain = height / (fall * rise)
    frame = Sum { left: unscale(frame.left * gain), right: unscale(frame.right * gain) }
    @report.limited += 1
  }

  prove gain == @settings.gain_at(@sums, position)
  proof need_is_enough(@settings, oldest.sum, gain)
  @gains = proof_only(@gains + [gain])
  @output = proof_only(@output + [frame])
  frame
}
