// A level that changes at exact positions, such as a track's volume.
import ./refusal { Refusal }
import ./units { FrameCount, Level, Position, max_position, unity }

part lemmas/envelope

pub const max_pending_changes = 4096

// From `position`, the level moves in a straight line to `target`, over `length` frames.
pub data Change { position: Position, length: FrameCount, target: Level }

pub type VolumeChange = Change where it.target >= 0
pub type PanChange = Change where it.target <= unity

// The level that a change gives a position, if the level was `from` when it began.
pub spec fn Change.line_at(self, from: Int, position: Int) -> Int {
  claim min(from, @target) <= result <= max(from, @target)

  elapsed = max(position - @position, 0)
  if elapsed >= @length { @target } else { from + (@target - from) * elapsed / @length }
}

// A change that has begun, with the level that it found.
data Ramp { from: Level, change: Change }

fn Ramp.level_at(self, position: Position) -> Level {
  require position >= @change.position
  claim result == @change.line_at(@from, position)

  // A fade leaves from its first position, and arrives exactly at its end.
  claim if position == @change.position and @change.length > 0 { result == @from }
  claim if position >= @change.position + @change.length { result == @change.target }

  // In between, it's within a millionth of the straight line.
  claim if position < @change.position + @change.length {
    (
      (result - @from) * @change.length - (@change.target - @from) * (position - @change.position)
    ).abs() < @change.length
  }

  // It never overshoots.
  claim min(@from, @change.target) <= result <= max(@from, @change.target)

  elapsed = position - @change.position
  if elapsed >= @change.length { return @change.target }
  @from + (@change.target - @from) * elapsed / @change.length
}

pub type Envelope {
  current: Ramp,
  pending: Deque<Change> = Deque(),  // by position, and then in the order that they arrived
}
  claim every change in @pending { @current.change.position <= change.position }
  claim is_in_order(@pending.items())

spec fn is_in_order(changes: [Change]) -> Bool {
  every j in 0..changes.size {
    every i in 0..j { changes[i].position <= changes[j].position }
  }
}

// Each change that has begun by `position` takes over from the level that the one before it gave.
spec fn level_after(from: Int, current: Change, pending: [Change], position: Int) -> Int {
  claim every low: Int {
    if from >= low and current.target >= low and pending.all(change => change.target >= low) {
      result >= low
    }
  }

  claim every high: Int {
    if from <= high and current.target <= high and pending.all(change => change.target <= high) {
      result <= high
    }
  }

  if pending.is_empty() or pending[0].position > position { return current.line_at(from, position) }
  level_after(current.line_at(from, pending[0].position), pending[0], pending[1..], position)
}

// The level that a position gets, unless another change is scheduled first.
pub spec fn Envelope.level_at(self, position: Int) -> Int {
  level_after(@current.from, @current.change, @pending.items(), position)
}

// Whether no change after this position has begun.
pub spec fn Envelope.can_play_from(self, position: Int) -> Bool {
  @current.change.position <= position
}

pub spec fn Envelope.stays_within(self, low: Int, high: Int) -> Bool {
  low <= @current.from <= high
    and low <= @current.change.target <= high
    and every change in @pending { low <= change.target <= high }
}

pub spec fn Envelope.has_room(self) -> Bool { @pending.size < max_pending_changes }

// Whether this is `before` with one more change, which sets the level from exactly its position
// until the next change.
pub spec fn Envelope.is_changed_by(self, change: Change, before: Envelope) -> Bool {
  opaque

  every position: Position {
    if position < change.position {
      @level_at(position) == before.level_at(position)
    } else if not before.pending.items().any(next => change.position < next.position <= position) {
      @level_at(position) == change.line_at(before.level_at(change.position), position)
    }
  }
}

pub fn Envelope.new(level: Level) -> Envelope {
  claim every position: Position { result.level_at(position) == level }

  Envelope {
    current: Ramp { from: level, change: Change { position: 0, length: 0, target: level } },
  }
}

pub fn Envelope.schedule(edit self, change: Change) {
  proved require @can_play_from(change.position)
  claim succeeds == (old self).has_room()
  claim if succeeds { @is_changed_by(change, old self) } else { identical(self, old self) }

  // No other change is lost or moved.
  spec earlier = old @pending.items().count(other => other.position <= change.position)
  claim if succeeds {
    @pending.items() == old @pending.items()[..earlier] + [change] + old @pending.items()[earlier..]
  }

  if @pending.size >= max_pending_changes { fail Refusal.too_many_changes }
  var index = @pending.size
  while index > 0 and @pending[index - 1].position > change.position { index -= 1 }
  proof insertion_takes_effect(@current.from, @current.change, @pending.items(), change, index)
  @pending.insert(index, change)
}

// Returns the level at a position, and forgets the changes that are no longer needed.
pub fn Envelope.advance_to(edit self, position: Position) -> Level {
  proved require @can_play_from(position)
  claim @can_play_from(position)
  claim result == (old self).level_at(position)
  claim every low: Level {
    every high: Level {
      if (old self).stays_within(low, high) { @stays_within(low, high) and low <= result <= high }
    }
  }

  claim every later in position..=max_position { @level_at(later) == (old self).level_at(later) }

  while @pending.first() is some(change) and change.position <= position {
    invariant every later in position..=max_position {
      @level_at(later) == (old self).level_at(later)
    }

    @current = Ramp { from: @current.level_at(change.position), change }
    @pending.pop_front()
  }

  @current.level_at(position)
}
