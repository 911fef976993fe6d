// The least of the last few values in a stream, in a time that doesn't grow with how many that is.

pub data Entry { index: Size, value: Int }

pub type SlidingMinimum {
  pub readonly width: Size,
  pub readonly count: Size = 0,

  // The entries in the window that are less than every later one. No other can become the least.
  candidates: Deque<Entry> = Deque(),

  pub readonly values: ProofOnly<List<Int>> = proof_only([]),
}
  claim @width > 0 and @count == @values.size
  claim are_candidates(@candidates.items(), @values, max(@count - @width, 0))
  claim if @count > 0 { @candidates.last()?.index == @count - 1 }

// Whether each entry is the least value after the entry before it, and the first is the least from
// `start` on.
spec fn are_candidates(entries: [Entry], values: [Int], start: Int) -> Bool {
  every i, entry in entries {
    from = if i == 0 { start } else { entries[i - 1].index + 1 }
    0 <= from <= entry.index < values.size
      and entry.value == values[entry.index]
      and every at in from..values.size { entry.value <= values[at] }
  }
}

pub fn SlidingMinimum.new(width: Size) -> SlidingMinimum {
  proved require width > 0
  claim result.width == width and result.values.is_empty()

  SlidingMinimum { width }
}

// Adds a value, and returns the least of the last `width`.
pub fn SlidingMinimum.add(edit self, value: Int) -> Entry {
  proved require @count < 1 << 56
  claim never panics
  claim @width == old @width and @values == old @values + [value]
  claim @count - @width <= result.index < @count and result.value == @values[result.index]
  claim every at in max(@count - @width, 0)..@count { result.value <= @values[at] }

  while @candidates.last() is some(last) and last.value >= value {
    invariant are_candidates(@candidates.items(), @values, max(@count - @width, 0))
    invariant every at in max(@count - @width, 0)..@count {
      if at > (@candidates.last()?.index else -1) { value <= @values[at] }
    }

    @candidates.pop_back()
  }

  @candidates.push_back(Entry { index: @count, value })
  @values = proof_only(@values + [value])
  @count += 1
  if @candidates[0].index < @count - @width { @candidates.pop_front() }
  @candidates[0]
}
