// One track of a mix.
import ./refusal { Refusal }
import ./units { FrameCount, Position, max_position }

pub type Track {
  pub readonly name: Text,
  pub readonly covered: Position,  // All that comes before this is known.
}

// A track is silent before its `start`.
pub fn Track.new(name: Str, start: Position) -> Track { Track { name, covered: start } }

pub fn Track.check_in_order(self, position: Position) {
  if position != @covered { fail Refusal.out_of_order(@covered) }
}

// Returns where a stretch would end, if it's the one that the track needs next.
fn Track.end_of_next(self, position: Position, length: Size) -> Position {
  @check_in_order(position)
  Position.of(position + length) else fail Refusal.too_long
}

pub fn Track.add_silence(edit self, position: Position, length: FrameCount) {
  claim succeeds == (position == old @covered and position + length <= max_position)
  claim if succeeds { @covered == position + length } else { identical(self, old self) }

  @covered = @end_of_next(position, length)
}
