// The least of the last few values in a stream. The work for each value doesn't depend on how many
// that is, or on what they are.
//
// The stream is cut into chunks as wide as the window, so a window is always the end of the last
// chunk and the start of this one (van Herk's method).

pub type SlidingMinimum {
  // The first `filled` are this chunk's values. Each of the others is the least value of the last
  // chunk, from that slot to its end.
  slots: List<Int>,
  filled: Size = 0,
  least_in_chunk: Int = Int.max_value(),

  pub readonly values: ProofOnly<List<Int>> = proof_only([]),
}
  claim @filled < @slots.size and @filled <= @values.size
  claim is_least(@least_in_chunk, @values, @values.size - @filled, @values.size)
  claim every i in 0..@filled { @slots[i] == @values[@values.size - @filled + i] }
  claim every i in @filled..@slots.size {
    is_least(@slots[i], @values, @values.size - @filled - @slots.size + i, @values.size - @filled)
  }

// Whether a number is the least value between two indexes. If there's none, that's the greatest
// Int.
pub spec fn is_least(least: Int, values: [Int], from: Int, to: Int) -> Bool {
  (every at, value in values {
    if from <= at < to { least <= value }
  })
    and (least == Int.max_value() or any at, value in values { from <= at < to and least == value })
}

pub spec fn SlidingMinimum.width(self) -> Int { @slots.size }

pub fn SlidingMinimum.new(width: Size) -> SlidingMinimum {
  proved require width > 0
  claim result.width() == width and result.values.is_empty()

  SlidingMinimum { slots: List.filled(width, Int.max_value()) }
}

// Adds a value, and returns the least of the last `width`.
pub fn SlidingMinimum.add(edit self, value: Int) -> Int {
  claim never panics
  claim @width() == (old self).width() and @values == old @values + [value]
  claim is_least(result, @values, @values.size - @width(), @values.size)

  @values = proof_only(@values + [value])
  @slots[@filled] = value
  @filled += 1
  @least_in_chunk = min(@least_in_chunk, value)
  if @filled == @slots.size {
    spec start = @values.size - @filled
    var least = Int.max_value()
    for i in reverse 0..@filled {
      invariant is_least(least, @values, start + i, @values.size)

      least = min(least, @slots[i])
      @slots[i] = least
    }

    @filled = 0
    @least_in_chunk = Int.max_value()
  }

  min(@slots[@filled], @least_in_chunk)
}
