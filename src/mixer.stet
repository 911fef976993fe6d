// One mix: its tracks, and how far it has got. Nothing here waits or uses a port.
//
// A frame is *settled* once every open track has covered it, and the tracks have played it into the
// master. No command can reach it then, but it may be *held back* there until its dip and its gain
// are known. After that it's *returned*.
import ./bus { Bus, Input, Role }
import ./ducking { Ducking }
import ./limiting { Limiting }
import ./master { Master }
import ./output { Block }
import ./refusal { Refusal }
import ./track { Channels, Instruction, Track }
import ./units { Frame, FrameCount, Position, max_lead, max_position, max_tracks }

part lemmas/mixer

data TrackEnd { name: Text, position: Position }

pub type Mixer {
  // How far past the returned audio a track's samples may reach. Only tests make it shorter.
  pub readonly lead: FrameCount = max_lead,

  pub readonly settled: Position = 0,  // All that comes before this is settled.
  last_end: Position = 0,              // The furthest position at which a track has ended.
  open: List<Track> = [],
  ended: List<Track> = [],  // Those that end after `settled`, and so have more to play.
  pub readonly master: Master = Master.new(Ducking {}, none),
  pub readonly is_finished: Bool = false,

  // Every track that has been ended or cut, however long ago.
  past_ends: ProofOnly<List<TrackEnd>> = proof_only([]),
}
  // Nothing is settled that an open track has yet to cover.
  claim every track in @open { @settled <= track.covered }

  // This keeps the sums from overflowing.
  claim @open.size + @ended.size <= max_tracks

  // The master has heard every settled frame once, and only looks past them when no more can come.
  claim @settled <= @master.heard <= @settled + @master.look_ahead()
  claim if @is_finished { @open.is_empty() } else { @master.heard == @settled }
  claim if @master.heard > @settled { @settled == @last_end }

  // The output doesn't run past the last track's end.
  claim if @open.is_empty() { @settled <= @last_end }

  // An ended track only takes up a place until its end is settled.
  claim every track in @ended { @settled < track.covered }

  // From the settled position on, the ended tracks tell all that's needed about a name's past.
  claim every end in @past_ends {
    end.position <= @settled
      or any track in @ended { track.name == end.name and track.covered == end.position }
  }

  claim every track in @ended {
    any end in @past_ends { track.name == end.name and track.covered == end.position }
  }

  // No track holds more than `lead` frames.
  claim every track in @open { track.holds_only(@settled, @settled + @lead) }
  claim every track in @ended { track.holds_only(@settled, @settled + @lead) }
  claim every method { @lead == old @lead }

  // No instruction begins before the settled position gets to it.
  claim every track in @open { track.can_play_from(@settled) }
  claim every track in @ended { track.can_play_from(@settled) }

  // Only `mix_next` settles or returns a frame, and only a track's end can change its length.
  claim every method except [mix_next] {
    @settled == old @settled
      and @master.returned == old @master.returned
      and @master.clamped == old @master.clamped
  }

  claim every method except [end_track, cut_track, retire] {
    @last_end == old @last_end and @past_ends == old @past_ends
  }

  // Only `finish` lets out the audio that's held back.
  claim every method except [finish] { @is_finished == old @is_finished }

  // Only ending a track stops the mix from waiting for it.
  claim every method except [end_track, cut_track, retire] { @open.size >= old @open.size }

  // Only samples and silence move a track on.
  claim every method except [add_frames, add_silence, end_track, cut_track, retire] {
    every i, track in old @open {
      i < @open.size and @open[i].name == track.name and @open[i].covered == track.covered
    }
  }

  // A name stands for one open track.
  claim every j in 0..@open.size {
    every i in 0..j { @open[i].name != @open[j].name }
  }

pub fn Mixer.new() -> Mixer {
  claim result.lead == max_lead and result.settled == 0 and not result.is_finished
  claim result.master.returned == 0 and result.master.clamped == 0
  claim result.past_ends.is_empty()

  Mixer {}
}

spec fn Mixer.is_open(self, name: Str) -> Bool {
  any track in @open { track.name == name }
}

// Whether a track is open, and has got to exactly this position.
spec fn Mixer.has_reached(self, name: Str, position: Int) -> Bool {
  any track in @open { track.name == name and track.covered == position }
}

// Whether a position that isn't settled is before the open track's start, and before the end of an
// earlier track with its name.
spec fn Mixer.is_name_reused(self, name: Str, position: Int) -> Bool {
  position >= @settled
    and (any track in @open { track.name == name and position < track.start })
    and any end in @past_ends { end.name == name and position < end.position }
}

// Whether all of the mix is as it was, apart from what the named track holds.
spec fn Mixer.differs_only_in(self, name: Str, before: Mixer) -> Bool {
  identical(@ended, before.ended)
    and identical(@master, before.master)
    and @open.size == before.open.size
    and every i, track in before.open {
      if track.name == name { @open[i].name == name } else { identical(@open[i], track) }
    }
}

fn Mixer.index_of(self, name: Str) -> Size {
  claim succeeds == @is_open(name)
  claim if succeeds {
    every i, track in @open { (track.name == name) == (i == result) }
  }

  @open.find_where(track => track.name == name) else fail Refusal.no_such_track
}

fn Mixer.check_not_late(self, position: Position) {
  if position < @settled { fail Refusal.late(@settled) }
}

// Refuses a command that may have been meant for an earlier track with this open track's name.
fn Mixer.check_name_not_reused(self, track: Track, position: Position) {
  if @settled <= position < track.start
      and @ended.any(earlier => earlier.name == track.name and position < earlier.covered) {
    fail Refusal.name_reused
  }
}

// ## Tracks

pub fn Mixer.channels_of(self, name: Str) -> Channels {
  claim succeeds == @is_open(name)
  claim every track in @open {
    if succeeds and track.name == name { result == track.channels }
  }

  @open[@index_of(name)].channels
}

pub fn Mixer.open_track(edit self, name: Str, role: Role, channels: Channels, start: Position) {
  proved require not @is_finished
  claim succeeds
    == (not (old self).is_open(name)
      and start >= @settled
      and old @open.size + @ended.size < max_tracks)
  claim if fails { identical(self, old self) }
  claim if succeeds {
    identical(@open, old @open + [Track.new(name, role, channels, start)])
      and identical(@ended, old @ended)
      and identical(@master, old @master)
  }

  if @open.any(track => track.name == name) { fail Refusal.name_taken }
  @check_not_late(start)
  if @open.size + @ended.size >= max_tracks { fail Refusal.too_many_tracks }
  @open.push(Track.new(name, role, channels, start))
}

pub fn Mixer.add_silence(edit self, name: Str, position: Position, length: FrameCount) {
  claim succeeds == ((old self).has_reached(name, position) and position + length <= max_position)
  claim if fails { identical(self, old self) }
  claim if succeeds {
    @has_reached(name, position + length) and @differs_only_in(name, old self)
  }

  // The stretch is silent, and nothing else about the track changes.
  claim every i, track in @open {
    if succeeds and track.name == name {
      track.has_gained(position, [], (old @open)[i])
        and every at in position..position + length { track.input_at(at).frame == Frame {} }
    }
  }

  index = @index_of(name)
  @open[index].add_silence(position, length)
}

pub fn Mixer.add_frames(edit self, name: Str, position: Position, frames: [Frame]) {
  proved require frames.size + @master.look_ahead() <= @lead
  claim if fails { identical(self, old self) }
  claim succeeds
    == ((old self).has_reached(name, position)
      and position + frames.size <= min(@master.returned + @lead, max_position))
  claim if succeeds {
    @has_reached(name, position + frames.size) and @differs_only_in(name, old self)
  }

  claim every i, track in @open {
    if succeeds and track.name == name { track.has_gained(position, frames, (old @open)[i]) }
  }

  // A block that's in order is told to wait if it's too far ahead, and for no longer than it must.
  claim if (old self).has_reached(name, position)
      and @master.returned + @lead < position + frames.size <= max_position {
    fails :wait(_)
  }

  claim if fails :wait(until) {
    until > @master.returned and position + frames.size == until + @lead
  }

  // The track that the mix needs is never told to wait, so the tracks can't all be waiting.
  claim if position == @settled { never fails :wait(_) }

  index = @index_of(name)
  end = @open[index].end_of_next(position, frames.size)
  if end > @master.returned + @lead { fail Refusal.wait(until: end - @lead) }
  @open[index].add_frames(position, frames)
}

// The caller says where the track ends, so that a block that was refused can't go unnoticed.
pub fn Mixer.end_track(edit self, name: Str, position: Position) {
  claim if succeeds { @last_end == max(old @last_end, position) } else { identical(self, old self) }
  claim if succeeds { @past_ends == old @past_ends + [TrackEnd { name, position }] }
  claim succeeds == (old self).has_reached(name, position)

  // The other tracks stay open, just as they were.
  claim every i, track in old @open {
    if succeeds and track.name == name { identical(@open, (old @open).without(i)) }
  }

  // What the track has supplied is still played.
  claim @will_sound_like(old self) and identical(@master, old @master)

  index = @index_of(name)
  @open[index].check_in_order(position)
  @retire(index, position)
}

// Whether a cut leaves the settled stretch alone, or withdraws a track that has no part in it from
// a mix that will be that long anyway.
spec fn Mixer.is_in_time_to_cut(self, track: Track, position: Int) -> Bool {
  position >= @settled or (track.start >= @settled and (@open.size > 1 or @last_end >= @settled))
}

// Ends a track at a position that it may have passed, and drops what it supplied from there on.
pub fn Mixer.cut_track(edit self, name: Str, position: Position) {
  claim if succeeds { @last_end == max(old @last_end, position) } else { identical(self, old self) }
  claim if succeeds { @past_ends == old @past_ends + [TrackEnd { name, position }] }
  claim if not (old self).is_open(name) { fails :no_such_track }
  claim every track in old @open {
    if track.name == name {
      if position > track.covered {
        fails :out_of_order(expected) and expected == track.covered
      } else if (old self).is_name_reused(name, position) {
        fails :name_reused
      } else if (old self).is_in_time_to_cut(track, position) {
        succeeds
      } else {
        fails :late(settled) and settled == @settled
      }
    }
  }

  // The other tracks stay just as they were, and so does all that's settled.
  claim every i, track in old @open {
    if succeeds and track.name == name { identical(@open, (old @open).without(i)) }
  }

  claim @ended.size == old @ended.size + (if succeeds and position > @settled { 1 } else { 0 })
    and identical(@ended[..old @ended.size], old @ended)
  claim identical(@master, old @master)

  // What the track supplied before the cut is still played, and nothing after it is.
  claim every track in old @open {
    if succeeds and track.name == name and position > @settled {
      @ended.last() is some(kept) and kept.is_cut_from(track, position)
    }
  }

  // Nothing that's dropped is settled.
  claim every track in old @open {
    if succeeds and track.name == name {
      every supplied in track.start..track.covered {
        supplied < position or supplied >= @master.heard
      }
    }
  }

  index = @index_of(name)
  if position > @open[index].covered { fail Refusal.out_of_order(@open[index].covered) }
  @check_name_not_reused(@open[index], position)

  // What's settled can't be taken back, so the mix can lose neither its sound nor its length.
  has_begun = @open[index].start < @settled
  is_needed_for_length = @open.size == 1 and @last_end < @settled
  if has_begun or is_needed_for_length { @check_not_late(position) }
  @retire(index, position)
}

// Ends an open track at `position`, and keeps it for as long as it has more to play.
fn Mixer.retire(edit self, index: Size, position: Position) {
  proved require index < @open.size and position <= @open[index].covered
  proved require @open.size > 1 or max(@last_end, position) >= @settled

  var track = @open.remove(index)
  track.cut(position)
  @past_ends = proof_only(@past_ends + [TrackEnd { name: track.name, position }])
  @last_end = max(@last_end, position)
  if position > @settled { @ended.push(track) }
}

// Says that no more tracks will come, so that `mix_next` returns all the rest.
pub fn Mixer.finish(edit self) {
  claim succeeds == @open.is_empty()
  claim if succeeds { @is_finished } else { identical(self, old self) }
  claim identical(@open, old @open) and identical(@ended, old @ended)
  claim identical(@master, old @master)

  if @open.first() is some(track) { fail Refusal.still_open(track.name) }
  @is_finished = true
}

// The length of the whole output.
pub fn Mixer.final_length(self) -> Position {
  proved require @is_finished
  claim @open.is_empty() and result == @last_end
  claim if @is_caught_up() { result == @master.returned }

  @last_end
}

// ## Instructions

pub fn Mixer.add_instruction(edit self, name: Str, instruction: Instruction) {
  spec position = match instruction {
    :volume(change) => change.position
    :pan(change) => change.position
  }

  claim if succeeds { position >= @settled } else { identical(self, old self) }
  claim @differs_only_in(name, old self)
  claim succeeds
    == (position >= @settled
      and not (old self).is_name_reused(name, position)
      and any track in old @open { track.name == name and track.has_room_for(instruction) })
  claim (fails :name_reused) == (old self).is_name_reused(name, position)
  claim if fails and (old self).is_open(name) and position >= @settled {
    fails :name_reused or fails :too_many_changes
  }

  claim every i, track in old @open {
    if succeeds and track.name == name { @open[i].has_new_instruction(instruction, track) }
  }

  index = @index_of(name)
  @check_not_late(instruction.position())
  @check_name_not_reused(@open[index], instruction.position())
  @open[index].add_instruction(instruction)
}

// ## Settings

// The settings are for the whole mix, so they're late once any of it is settled.
pub fn Mixer.set_ducking(edit self, settings: Ducking) {
  claim succeeds == (@settled == 0)
  claim if succeeds {
    @master.ducking() == settings and @master.limiting() == (old @master).limiting()
  } else {
    identical(self, old self)
  }

  claim identical(@open, old @open) and identical(@ended, old @ended)

  @check_not_late(0)
  @master = Master.new(settings, @master.limiting())
}

pub fn Mixer.set_limiting(edit self, settings: Limiting) {
  claim succeeds == (@settled == 0)
  claim if succeeds {
    @master.limiting() == settings and @master.ducking() == (old @master).ducking()
  } else {
    identical(self, old self)
  }

  claim identical(@open, old @open) and identical(@ended, old @ended)

  @check_not_late(0)
  @master = Master.new(@master.ducking(), settings)
}

// ## Mixing

// The position up to which the mix can be settled.
fn Mixer.covered(self) -> Position { @open.min_by(track => track.covered)?.covered else @last_end }

// The mix only stops for a track that it needs, or exactly at the last track's end. Until it's
// finished, the audio stops short of there by exactly the look-ahead.
pub spec fn Mixer.is_caught_up(self) -> Bool {
  held = if @is_finished { 0 } else { @master.look_ahead() }
  @master.returned == max(@settled - held, 0)
    and if @open.is_empty() {
      @settled == @last_end
    } else {
      any track in @open { track.covered == @settled }
    }
}

// What each track plays at a position that isn't settled yet.
spec fn Mixer.inputs_at(self, position: Position) -> [Input] {
  @open.map(track => track.input_at(position)) + @ended.map(track => track.input_at(position))
}

spec fn count_playing(tracks: [Track], input: Input, position: Position) -> Int {
  tracks.count(track => track.input_at(position) == input)
}

// Whether each position that isn't settled has the inputs that it had, apart from silent ones.
spec fn Mixer.will_sound_like(self, before: Mixer) -> Bool {
  every position in @settled..max_position {
    every input: Input {
      input.frame == Frame {}
        or count_playing(@open, input, position) + count_playing(@ended, input, position)
          == count_playing(before.open, input, position)
            + count_playing(before.ended, input, position)
    }
  }
}

// Settles the next stretch and returns the audio that this makes known, which is an empty block if
// it's all held back. After `finish`, it returns what was held back. With nothing to do, it returns
// none.
pub fn Mixer.mix_next(edit self, max_frames: Size) -> Block? {
  require max_frames > 0
  claim never panics

  // Each block starts where the one before it ended, and is what the master put out.
  claim if result is some(block) {
    block.position == old @master.returned
      and @master.returned == block.position + block.frames.size
      and @master.ends_with(block)
  }

  claim if result is some(block) {
    block.frames.size <= max_frames and @master.heard > old @master.heard
  }

  claim @master.clamped == old @master.clamped + (result?.clamped else 0)

  // With a limit, no sample is over the ceiling.
  claim if result is some(block) and @master.limiting() is some(limiting) {
    every frame in block.frames {
      frame.left.abs() <= limiting.ceiling and frame.right.abs() <= limiting.ceiling
    }
  }

  // The master hears just what the tracks play at each position, and silence after the last one.
  claim @master.ducking() == (old @master).ducking()
  claim @master.limiting() == (old @master).limiting()
  claim @master.heard >= old @master.heard
    and identical(@master.summing.buses[..old @master.heard], old @master.summing.buses)
  claim every position in old @master.heard..@master.heard {
    if position < @settled {
      @master.summing.buses[position].inputs == (old self).inputs_at(position)
    } else {
      @master.summing.buses[position].inputs.is_empty()
    }
  }

  // What's still to come isn't disturbed, so it doesn't matter where a block ends.
  claim @will_sound_like(old self)
  claim @open.size == old @open.size
    and every i, track in @open { track.plays_like((old @open)[i], @settled) }

  claim (result is none) == (old self).is_caught_up()
  claim if result is none { identical(self, old self) }

  start = @settled
  end: Position = min(@covered(), start + max_frames)
  if end == start {
    if not @is_finished or @master.returned == end { return none }

    // The silence after the end pushes out the frames that are held back.
    remaining = end + @master.look_ahead() - @master.heard
    return @master.add(List.filled(min(remaining, max_frames), Bus.new()))
  }

  var buses = List.filled(end - start, Bus.new())
  play_all(edit @open, start, edit buses)
  play_all(edit @ended, start, edit buses)
  proof same_tracks_play_alike(@open, old @open, end)
  proof same_tracks_play_alike(@ended, old @ended, end)

  // A track that has been played to its end has only silence left, so it can go.
  proof finished_tracks_are_silent(@ended, end)
  @ended.retain(track => track.covered > end)

  prove every i, bus in buses { bus.inputs == (old self).inputs_at(start + i) }
  @settled = end
  @master.add(buses)
}

fn play_all(edit tracks: [Track], start: Position, edit buses: [Bus]) {
  require start + buses.size <= max_position
  proved require every track in tracks { track.can_play_from(start) }
  proved require every bus in buses { bus.inputs.size + tracks.size <= max_tracks }
  claim never panics
  claim every i, bus in buses {
    bus.inputs == (old buses)[i].inputs + (old tracks).map(track => track.input_at(start + i))
  }

  claim every i, track in tracks { track.plays_like((old tracks)[i], start + buses.size) }
  claim every track in tracks { track.can_play_from(start + buses.size) }
  claim every i, track in tracks {
    track.name == (old tracks)[i].name and track.covered == (old tracks)[i].covered
  }

  claim every limit: Int {
    every i, track in tracks {
      if (old tracks)[i].holds_only(start, limit) { track.holds_only(start + buses.size, limit) }
    }
  }

  for done, edit track in tracks {
    invariant every i, bus in buses {
      bus.inputs
        == (old buses)[i].inputs + (old tracks)[..done].map(each => each.input_at(start + i))
    }

    track.play(start, edit buses)
  }
}
