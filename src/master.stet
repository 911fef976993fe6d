// All that happens to the mix as a whole, from its buses to the blocks that are returned.
import ./bus { Bus }
import ./ducking { Ducking }
import ./limiting { Limiter, Limiting }
import ./output { Block, is_clamped_from, overloud_sides }
import ./summing { Summing }
import ./units { Position, Sum, max_position }

pub type Master {
  pub readonly summing: Summing,
  pub readonly limiter: Limiter?,
  pub readonly heard: Size = 0,         // How many buses have come in.
  pub readonly returned: Position = 0,  // How many frames have been returned.
  pub readonly clamped: Size = 0,       // How many of their samples were clamped.
}
  claim @heard == @summing.buses.size

  // The limiter is given just what was summed.
  claim if @limiter is some(limiter) { limiter.sums == @summing.sums }

  // It holds back just as many frames as it looks ahead.
  claim @returned == max(@heard - @look_ahead(), 0) and @returned == @output().size

  // This keeps the count from overflowing.
  claim @clamped <= 2 * @returned

  // A limiter leaves nothing to clamp.
  claim if @limiter is not none { @clamped == 0 }

pub fn Master.new(ducking: Ducking, limiting: Limiting?) -> Master {
  claim result.ducking() == ducking and result.limiting() == limiting
  claim result.heard == 0 and result.returned == 0 and result.clamped == 0

  Master { summing: Summing.new(ducking), limiter: limiting.map(settings => Limiter.new(settings)) }
}

pub fn Master.ducking(self) -> Ducking { @summing.ducker.settings }

pub fn Master.limiting(self) -> Limiting? { @limiter?.settings }

// How many later frames have to be heard, before a frame is known.
pub fn Master.look_ahead(self) -> Size { @ducking().early + (@limiting()?.fall else 0) }

// Every frame that has been returned, before it was clamped.
pub spec fn Master.output(self) -> [Sum] {
  if @limiter is some(limiter) { limiter.output } else { @summing.sums }
}

// Whether a block is the output from its position on, clamped and counted.
pub spec fn Master.ends_with(self, block: Block) -> Bool {
  block.position + block.frames.size == @output().size
    and block.clamped == @output()[block.position..].sum(sum => overloud_sides(sum.left, sum.right))
    and every i, frame in block.frames {
      is_clamped_from(frame.left, @output()[block.position + i].left)
        and is_clamped_from(frame.right, @output()[block.position + i].right)
    }
}

// Takes the next buses, and returns the frames that they've made known, which may be none.
pub fn Master.add(edit self, buses: [Bus]) -> Block {
  proved require @heard + buses.size <= max_position + @look_ahead()
  claim never panics
  claim @ducking() == (old self).ducking() and @limiting() == (old self).limiting()
  claim identical(@summing.buses, old @summing.buses + buses)
  claim result.position == old @returned and @ends_with(result)

  var sums = @summing.add(buses)
  if edit @limiter is some(limiter) { sums = limiter.add(sums) }

  // Without this step, it takes a long search to show that a limiter leaves nothing to clamp.
  prove if @limiter is not none {
    every sum in sums { overloud_sides(sum.left, sum.right) == 0 }
  }

  block = Block.new(@returned, sums)
  @heard += buses.size
  @returned += block.frames.size
  @clamped += block.clamped
  block
}
