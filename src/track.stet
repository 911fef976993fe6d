// One track of a mix: what it has supplied that hasn't been played yet.
import ./bus { Bus, Input, Role }
import ./envelope { Envelope, PanChange, VolumeChange }
import ./refusal { Refusal }
import ./units { Frame, FrameCount, Position, max_position, max_tracks, unity }

pub type Channels = mono | stereo

pub type Track {
  pub readonly name: Text,
  role: Role,
  pub readonly channels: Channels,
  pub readonly start: Position,    // It has supplied nothing before this.
  pub readonly covered: Position,  // All that comes before this is known.
  pub readonly volume: Envelope = Envelope.new(unity),
  pub readonly pan: Envelope = Envelope.new(0),

  // The frames from `frames_start` on. The track is silent on both sides of them, so a long
  // silence takes no memory.
  frames: Deque<Frame> = Deque(),
  frames_start: Position = 0,
}
  claim @frames_start + @frames.size <= @covered
  claim @volume.stays_within(0, 4 * unity) and @pan.stays_within(-unity, unity)

// A track is silent before its `start`.
pub fn Track.new(name: Str, role: Role, channels: Channels, start: Position) -> Track {
  claim result.name == name and result.channels == channels
  claim result.start == start and result.covered == start
  claim every position: Position {
    result.input_at(position) == Input { role, frame: Frame {}, volume: unity, pan: 0 }
  }

  Track { name, role, channels, start, covered: start }
}

fn Track.frame_at(self, position: Position) -> Frame {
  @frames.get(position - @frames_start) else Frame {}
}

pub spec fn Track.input_at(self, position: Position) -> Input {
  claim if position >= @covered { result.frame == Frame {} }

  Input {
    role: @role,
    frame: @frame_at(position),
    volume: @volume.level_at(position),
    pan: @pan.level_at(position),
  }
}

// Whether it plays just what `before` would, from `start` on.
pub spec fn Track.plays_like(self, before: Track, start: Position) -> Bool {
  @channels == before.channels
    and @start == before.start
    and every position in start..max_position { @input_at(position) == before.input_at(position) }
}

// Whether it plays `frames` from `start`, and is otherwise just like `before`.
pub spec fn Track.has_gained(self, start: Int, frames: [Frame], before: Track) -> Bool {
  identical(self, Track {
    ..before,
    covered: @covered,
    frames: @frames,
    frames_start: @frames_start,
  })
    and every position: Position {
      @frame_at(position) == (frames.get(position - start) else before.frame_at(position))
    }
}

// Whether it ends at `end` and is silent from there on, and is otherwise just like `before`.
pub spec fn Track.is_cut_from(self, before: Track, end: Int) -> Bool {
  @covered == end
    and identical(self, Track {
      ..before,
      covered: @covered,
      frames: @frames,
      frames_start: @frames_start,
    })
    and every position: Position {
      @frame_at(position) == if position < end { before.frame_at(position) } else { Frame {} }
    }
}

// Whether it's just like `before`, apart from one more volume, fade or pan.
pub spec fn Track.has_new_instruction(self, instruction: Instruction, before: Track) -> Bool {
  match instruction {
    :volume(change) => identical(self, Track { ..before, volume: @volume })
      and @volume.is_changed_by(change, before.volume)
    :pan(change) =>
      identical(self, Track { ..before, pan: @pan }) and @pan.is_changed_by(change, before.pan)
  }
}

pub spec fn Track.has_room_for(self, instruction: Instruction) -> Bool {
  match instruction {
    :volume(_) => @volume.has_room()
    :pan(_) => @pan.has_room()
  }
}

// Whether all the frames that are in memory lie between two positions.
pub spec fn Track.holds_only(self, from: Int, to: Int) -> Bool {
  @frames.is_empty() or (from <= @frames_start and @frames_start + @frames.size <= to)
}

// Whether no volume or pan after this position has begun.
pub spec fn Track.can_play_from(self, position: Int) -> Bool {
  @volume.can_play_from(position) and @pan.can_play_from(position)
}

// ## Supplying

pub fn Track.check_in_order(self, position: Position) {
  if position != @covered { fail Refusal.out_of_order(@covered) }
}

// Returns where a stretch would end, if it's the one that the track needs next.
pub fn Track.end_of_next(self, position: Position, length: Size) -> Position {
  @check_in_order(position)
  Position.of(position + length) else fail Refusal.too_long
}

pub fn Track.add_silence(edit self, position: Position, length: FrameCount) {
  claim succeeds == (position == old @covered and position + length <= max_position)
  claim if succeeds { @covered == position + length } else { identical(self, old self) }

  @covered = @end_of_next(position, length)
}

pub fn Track.add_frames(edit self, position: Position, frames: [Frame]) {
  claim succeeds == (position == old @covered and position + frames.size <= max_position)
  claim if succeeds { @covered == position + frames.size } else { identical(self, old self) }

  // Each frame is kept at its own position, and those that came earlier stay at theirs.
  claim if succeeds {
    every i, frame in frames { @frame_at(position + i) == frame }
  }

  claim every earlier in 0..position { @frame_at(earlier) == (old self).frame_at(earlier) }
  claim if succeeds { @has_gained(position, frames, old self) }

  @covered = @end_of_next(position, frames.size)
  if @frames.is_empty() { @frames_start = position }
  while @frames_start + @frames.size < position { @frames.push_back(Frame {}) }
  for frame in frames { @frames.push_back(frame) }
}

// Drops the samples and the silence from `position` on.
pub fn Track.cut(edit self, position: Position) {
  proved require position <= @covered
  claim @is_cut_from(old self, position)
  claim @frames.is_empty() or @frames_start == old @frames_start
  claim @frames.size <= old @frames.size

  while @frames_start + @frames.size > position and not @frames.is_empty() { @frames.pop_back() }
  @frames_start = min(@frames_start, position)
  @covered = position
}

// ## Instructions

// A fade is a change of volume that has a length.
pub type Instruction = volume(VolumeChange) | pan(PanChange)

pub fn Instruction.position(self) -> Position {
  match self {
    :volume(change) => change.position
    :pan(change) => change.position
  }
}

pub fn Track.add_instruction(edit self, instruction: Instruction) {
  proved require @can_play_from(instruction.position())
  claim if succeeds { @has_new_instruction(instruction, old self) }

  match instruction {
    :volume(change) => @volume.schedule(change)
    :pan(change) => @pan.schedule(change)
  }
}

// ## Playing

// Adds the stretch that begins at `start` to `buses`, and forgets it.
pub fn Track.play(edit self, start: Position, edit buses: [Bus]) {
  require start + buses.size <= max_position
  proved require @can_play_from(start)
  proved require every bus in buses { bus.inputs.size < max_tracks }
  claim never panics

  // Each position gets its own frame, volume and pan, and what's still to come isn't disturbed.
  claim every i, bus in buses {
    bus.inputs == (old buses)[i].inputs + [(old self).input_at(start + i)]
  }

  claim @plays_like(old self, start + buses.size)
  claim @can_play_from(start + buses.size)
  claim @covered == old @covered
  claim every limit: Int {
    if (old self).holds_only(start, limit) { @holds_only(start + buses.size, limit) }
  }

  for i in 0..buses.size {
    invariant every j in 0..i {
      buses[j].inputs == (old buses)[j].inputs + [(old self).input_at(start + j)]
    }

    invariant every j in i..buses.size { buses[j].inputs == (old buses)[j].inputs }
    invariant every later in start + i..max_position {
      @input_at(later) == (old self).input_at(later)
    }

    at = start + i
    buses[i].add(Input {
      role: @role,
      frame: @frame_at(at),
      volume: @volume.advance_to(at),
      pan: @pan.advance_to(at),
    })
  }

  @forget_before(start + buses.size)
}

fn Track.forget_before(edit self, position: Position) {
  claim @covered == old @covered
  claim every later in position..max_position { @frame_at(later) == (old self).frame_at(later) }

  while @frames_start < position and not @frames.is_empty() {
    @frames.pop_front()
    @frames_start += 1
  }
}
