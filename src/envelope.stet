// A level that changes at exact positions, such as a track's volume.
import ./refusal { Refusal }
import ./units { FrameCount, Level, Position }

pub const max_pending_changes = 4096

// From `position`, the level moves in a straight line to `target`, over `length` frames.
pub data Change { position: Position, length: FrameCount, target: Level }

// A change that has begun, with the level that it found.
data Ramp { from: Level, change: Change }

fn Ramp.level_at(self, position: Position) -> Level {
  require position >= @change.position

  // A fade leaves from its first position, and arrives exactly at its end.
  claim if position == @change.position and @change.length > 0 { result == @from }
  claim if position >= @change.position + @change.length { result == @change.target }

  // It never overshoots.
  claim min(@from, @change.target) <= result <= max(@from, @change.target)

  elapsed = position - @change.position
  if elapsed >= @change.length { return @change.target }
  @from + (@change.target - @from) * elapsed / @change.length
}

pub type Envelope {
  current: Ramp,
  pending: Deque<Change> = Deque(),  // by position, and then in the order that they arrived
}

pub fn Envelope.new(level: Level) -> Envelope {
  Envelope {
    current: Ramp { from: level, change: Change { position: 0, length: 0, target: level } },
  }
}

// The change mustn't be at a position that `advance_to` has already been given.
pub fn Envelope.schedule(edit self, change: Change) {
  claim succeeds == (old @pending.size < max_pending_changes)
  claim if fails { identical(self, old self) }

  if @pending.size >= max_pending_changes { fail Refusal.too_many_changes }
  var index = @pending.size
  while index > 0 and @pending[index - 1].position > change.position { index -= 1 }
  @pending.insert(index, change)
}

// Returns the level at a position, which can't be before that of the last call.
pub fn Envelope.advance_to(edit self, position: Position) -> Level {
  while @pending.first() is some(change) and change.position <= position {
    @current = Ramp { from: @current.level_at(change.position), change }
    @pending.pop_front()
  }

  @current.level_at(position)
}
