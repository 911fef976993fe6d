// Turns each bus into a sum, once the ducking has heard far enough past it to know its dip.
import ./bus { Bus, exact_sum, has_loud_voice }
import ./ducking { Ducker, Ducking }
import ./units { Sum, max_sum }

pub type Summing {
  pub readonly ducker: Ducker,
  held: Deque<Bus>,

  // All that has come in and gone out, by position.
  pub readonly buses: ProofOnly<List<Bus>> = proof_only([]),
  pub readonly sums: ProofOnly<List<Sum>> = proof_only([]),
}
  // Just the last `early` buses are held back.
  claim @sums.size == max(@buses.size - @ducker.settings.early, 0)
  claim identical(@held.items(), @buses[@sums.size..])

  // The ducking has heard every frame once, and goes by the voices at that frame's own position.
  claim @ducker.loud.size == @buses.size
  claim every position, bus in @buses {
    @ducker.loud[position] == has_loud_voice(bus.inputs, @ducker.settings.threshold)
  }

  // Each sum is of the inputs at its own position, with the dip at its own position.
  claim every position, sum in @sums {
    sum.left == exact_sum(@buses[position].inputs, :left, @ducker.level_at(position))
      and sum.right == exact_sum(@buses[position].inputs, :right, @ducker.level_at(position))
  }

  claim every sum in @sums { sum.exact_peak() <= max_sum }

pub fn Summing.new(ducking: Ducking) -> Summing {
  claim result.ducker.settings == ducking and result.buses.is_empty()

  // Left to grow by doubling, the longest queue would take megabytes more.
  var held = Deque<Bus>()
  held.reserve(ducking.early + 1)
  Summing { ducker: Ducker.new(ducking), held }
}

// Takes the next buses, and returns the sums that they've made known.
pub fn Summing.add(edit self, buses: [Bus]) -> List<Sum> {
  claim never panics
  claim @ducker.settings == old @ducker.settings
  claim identical(@buses, old @buses + buses) and @sums == old @sums + result

  var sums = List<Sum>()
  sums.reserve(buses.size)
  for bus in buses {
    if @step(bus) is some(sum) { sums.push(sum) }
  }

  sums
}

fn Summing.step(edit self, bus: Bus) -> Sum? {
  claim never panics
  claim @ducker.settings == old @ducker.settings and identical(@buses, old @buses + [bus])
  claim if result is some(sum) { @sums == old @sums + [sum] } else { @sums == old @sums }

  level = @ducker.step(bus.voice_peak)
  @buses = proof_only(@buses + [bus])
  var oldest = bus

  // A mix that doesn't dip early is spared the queue.
  if @ducker.settings.early > 0 {
    @held.push_back(bus)
    if @held.size <= @ducker.settings.early { return none }
    oldest = try @held.pop_front()
  }

  sum = oldest.total(level)
  @sums = proof_only(@sums + [sum])
  sum
}
