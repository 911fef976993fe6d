// All that happens to the mix as a whole, from its buses to the blocks that are returned.
import ./bus { Bus }
import ./ducking { Ducking }
import ./output { Block, is_clamped_from, overloud_sides }
import ./summing { Summing }
import ./units { Position, Sum, max_position }

pub type Master {
  pub readonly summing: Summing,
  pub readonly heard: Size = 0,         // How many buses have come in.
  pub readonly returned: Position = 0,  // How many frames have gone out.
  pub readonly clamped: Size = 0,       // How many of their samples were clamped.
}
  claim @heard == @summing.buses.size

  // It holds back just as many frames as it looks ahead.
  claim @returned == max(@heard - @look_ahead(), 0) and @returned == @output().size

  // This keeps the count from overflowing.
  claim @clamped <= 2 * @returned

pub fn Master.new(ducking: Ducking) -> Master {
  claim result.ducking() == ducking
  claim result.heard == 0 and result.returned == 0 and result.clamped == 0

  Master { summing: Summing.new(ducking) }
}

pub fn Master.ducking(self) -> Ducking { @summing.ducker.settings }

// How many later frames have to be heard, before a frame is known.
pub fn Master.look_ahead(self) -> Size { @summing.ducker.settings.early }

// Every frame that has gone out, before it was clamped.
pub spec fn Master.output(self) -> [Sum] { @summing.sums }

// Whether a block is the output from its position on, clamped and counted.
pub spec fn Master.ends_with(self, block: Block) -> Bool {
  block.position + block.frames.size == @output().size
    and block.clamped == @output()[block.position..].sum(sum => overloud_sides(sum.left, sum.right))
    and every i, frame in block.frames {
      is_clamped_from(frame.left, @output()[block.position + i].left)
        and is_clamped_from(frame.right, @output()[block.position + i].right)
    }
}

// Takes the next buses, and returns the frames that they've made known, which may be none.
pub fn Master.add(edit self, buses: [Bus]) -> Block {
  proved require @heard + buses.size <= max_position + @look_ahead()
  claim never panics
  claim @ducking() == (old self).ducking()
  claim identical(@summing.buses, old @summing.buses + buses)
  claim result.position == old @returned and @ends_with(result)

  block = Block.new(@returned, @summing.add(buses))
  @heard += buses.size
  @returned += block.frames.size
  @clamped += block.clamped
  block
}
