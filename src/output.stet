// The last stage of mixing, where sums are made to fit 16-bit samples.
import ./units { Frame, Position, Sum }

// A stretch of the output. `clamped` counts samples, so a frame can add two.
pub data Block { position: Position, frames: List<Frame>, clamped: Size }

pub spec fn is_clamped_from(sample: Int, sum: Int) -> Bool {
  if sum > 32767 {
    sample == 32767
  } else if sum < -32768 {
    sample == -32768
  } else {
    sample == sum
  }
}

pub spec fn overloud_sides(left: Int, right: Int) -> Int {
  Int(not -32768 <= left <= 32767) + Int(not -32768 <= right <= 32767)
}

pub fn Block.new(position: Position, sums: [Sum]) -> Block {
  claim result.position == position and result.frames.size == sums.size

  // A sum that fits is kept, and one that doesn't is clamped and counted.
  claim every i, sum in sums {
    is_clamped_from(result.frames[i].left, sum.left)
      and is_clamped_from(result.frames[i].right, sum.right)
  }

  claim result.clamped == sums.sum(sum => overloud_sides(sum.left, sum.right))

  // Nothing wraps around to the other sign.
  claim every i, sum in sums {
    (result.frames[i].left < 0) == (sum.left < 0)
      and (result.frames[i].right < 0) == (sum.right < 0)
  }

  Block {
    position,
    frames: sums.map(sum => Frame { left: clamp(sum.left), right: clamp(sum.right) }),
    clamped: sums.sum(sum => Int(clamp(sum.left) != sum.left) + Int(clamp(sum.right) != sum.right)),
  }
}

fn clamp(sum: Int) -> i16 { i16(sum.clamp(i16.min_value(), i16.max_value())) }
