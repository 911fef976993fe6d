part of envelope

// A change that's inserted in order alters nothing before its position, and sets the level from
// there until the next one.
proof fn insertion_takes_effect(
  from: Int,
  current: Change,
  pending: [Change],
  change: Change,
  index: Int,
) {
  require 0 <= index <= pending.size
  require every i, other in pending { (i < index) == (other.position <= change.position) }
  decreases index

  spec after = pending[..index] + [change] + pending[index..]
  claim every position: Position {
    if position < change.position {
      level_after(from, current, after, position) == level_after(from, current, pending, position)
    } else if index == pending.size or position < pending[index].position {
      level_after(from, current, after, position)
        == change.line_at(level_after(from, current, pending, change.position), position)
    }
  }

  if index > 0 {
    next = pending[0]
    insertion_takes_effect(
      current.line_at(from, next.position),
      next,
      pending[1..],
      change,
      index - 1,
    )
  }
}
