// Compares the Mixer with a slow model, which keeps every track whole and works out each position
// from the start. The model calls none of the mixer's code.
import ./ducking { Threshold }
import ./envelope { Change }
import ./limit_model { model_limit }
import ./limiting { Ceiling, LimitReport }
import ./units { Fraction }

type Few = Int where 0 <= it <= 6
type AtLeastOne = Int where 1 <= it <= 7
type Name = a | b | c
type Volume = Int where 0 <= it <= 4_000_000
type Pan = Int where -1_000_000 <= it <= 1_000_000

// How many frames out of place a step is. A generated aim is one of these rows, so repeating 0
// weights the draw, and three steps in five are in place. A ranged Int isn't drawn as evenly.
table Aim | offset: Int {
  row_1   | 0
  row_2   | 0
  row_3   | 0
  row_4   | -1
  row_5   | 1
}

const in_place = Aim.row_1
const one_before = Aim.row_4

fn Aim.at(self, position: Int) -> Position { max(position + @offset, 0) }

// An `ahead` counts from the frame before the settled position, so 0 is usually late. A `back`
// counts from where the track has got to. Only the first `count` of the frames are sent.
type Step =
  | open(role: Role, ahead: Few)
  | frames(aim: Aim, frames: [Frame; 6], count: Few)
  | silence(aim: Aim, length: Few)
  | fade(ahead: Few, length: Few, target: Volume)
  | pan(ahead: Few, target: Pan)
  | end(aim: Aim)
  | cut(aim: Aim, back: Few)

// ## The model

data ModelTrack {
  name: Text,
  role: Role,
  start: Position,
  is_open: Bool = true,
  frames: List<Frame>,  // from position 0
  fades: List<Change> = [],
  pans: List<Change> = [],
}

// The level is set by the last change to have begun, starting from what the others had made it.
fn model_level(initial: Int, changes: [Change], at: Int) -> Int {
  begun = changes.filter(change => change.position <= at).sorted_by(change => change.position)
  last = begun.last() else return initial
  if at >= last.position + last.length { return last.target }
  from = model_level(initial, begun[..begun.size - 1], last.position)
  from + (last.target - from) * (at - last.position) / last.length
}

fn model_is_loud(tracks: [ModelTrack], threshold: Int, at: Int) -> Bool {
  tracks.any(track => {
    frame = track.frames.get(at) else return false
    volume = model_level(1_000_000, track.fades, at)
    track.role is :voice
      and [frame.left, frame.right].any(sample => (sample * volume).abs() > threshold * 1_000_000)
  })
}

// Returns each position's left and right sums, before they're clamped.
fn model_sums(tracks: [ModelTrack], settings: Ducking) -> List<Int> {
  length = tracks.map(track => track.frames.size).max() else 0
  loud_frames =
    List.filled_by(length, at => at).filter(at => model_is_loud(tracks, settings.threshold, at))
  var sums = List<Int>(), dip = 0
  for at in -settings.early..length {
    var front = [0, 0], back = [0, 0]
    for track in tracks {
      frame = track.frames.get(at) else continue
      volume = model_level(1_000_000, track.fades, at)
      pan = model_level(0, track.pans, at)
      for side, (sample, away) in [(Int(frame.left), pan), (Int(frame.right), -pan)] {
        gain = if away > 0 { volume * (1_000_000 - away) / 1_000_000 } else { volume }
        if track.role is :background {
          back[side] += sample * gain
        } else {
          front[side] += sample * gain
        }
      }
    }

    full = settings.attack * settings.release
    is_active = loud_frames.any(loud => -settings.early <= at - loud <= settings.hold)
    dip = (dip + (if is_active { full / settings.attack } else { -full / settings.release })).clamp(
      0,
      full,
    )
    if at < 0 { continue }

    level = 1_000_000 - (1_000_000 - settings.level) * dip / full
    for side in 0..2 {
      exact = F64(front[side] + back[side] * level / 1_000_000) / 1_000_000.0
      sums.push(exact.round().to_int() else panic("a sum is finite"))
    }
  }

  sums
}

// What the mixer should have been left with, by the commands so far.
data Model {
  lead: FrameCount,  // How far past the returned audio a track's samples may reach.
  look_ahead: Size,
  tracks: List<ModelTrack> = [],
}

fn Model.settled(self) -> Int {
  @tracks.filter(track => track.is_open).map(track => track.frames.size).min()
    else (@tracks.map(track => track.frames.size).max() else 0)
}

// How much of the output should have been returned, before the mix is finished.
fn Model.returned(self) -> Int { max(@settled() - @look_ahead, 0) }

fn Model.open_index(self, name: Str) -> Size {
  @tracks.find_where(track => track.is_open and track.name == name) else fail Refusal.no_such_track
}

// The open track, for samples, silence or an end.
fn Model.index_in_order(self, name: Str, at: Position) -> Size {
  index = @open_index(name)
  covered = @tracks[index].frames.size
  if at != covered { fail Refusal.out_of_order(covered) }
  index
}

// The open track, for a command that may have been meant for an earlier one with its name.
fn Model.index_unless_reused(self, name: Str, at: Position) -> Size {
  index = @open_index(name)
  if @settled() <= at < @tracks[index].start
      and @tracks[..index].any(earlier => earlier.name == name and at < earlier.frames.size) {
    fail Refusal.name_reused
  }

  index
}

fn Model.index_for_instruction(self, name: Str, at: Position) -> Size {
  index = @index_unless_reused(name, at)
  if at < @settled() { fail Refusal.late(@settled()) }
  index
}

fn Model.open(edit self, name: Str, role: Role, at: Position) {
  settled = @settled()
  in_use = @tracks.count(track => track.is_open or track.frames.size > settled)
  if @tracks.any(track => track.is_open and track.name == name) { fail Refusal.name_taken }
  if at < settled { fail Refusal.late(settled) }
  if in_use == 32 { fail Refusal.too_many_tracks }
  @tracks.push(ModelTrack { name, role, start: at, frames: List.filled(at, Frame {}) })
}

fn Model.add_frames(edit self, name: Str, at: Position, frames: [Frame]) {
  index = @index_in_order(name, at)
  if at + frames.size - @returned() > @lead { fail Refusal.wait(at + frames.size - @lead) }
  @tracks[index].frames.extend(frames)
}

// Leaves the track as if it had never gone past `at`. The cut is late if it drops something that
// was supplied for a settled position, or leaves no track that reaches that far.
fn Model.cut(edit self, name: Str, at: Position) {
  index = @index_unless_reused(name, at)
  settled = @settled()
  covered = @tracks[index].frames.size
  if at > covered { fail Refusal.out_of_order(covered) }
  for supplied in @tracks[index].start..covered {
    if at <= supplied < settled { fail Refusal.late(settled) }
  }

  var tracks = @tracks
  tracks[index].frames.truncate(at)
  tracks[index].is_open = false
  if tracks.all(track => track.frames.size < settled) { fail Refusal.late(settled) }
  @tracks = tracks
}

// ## Running both

// A block that was told to wait until the audio reaches a position.
data WaitingBlock { step: Step, until: Position }

type Trial {
  mixer: Mixer,
  model: Model,
  block_size: Size,
  waiting: Map<Text, WaitingBlock> = Map(),
  output: List<Int> = [],
  clamped: Int = 0,
}

// Fails if the mixer refuses the step.
fn tell_mixer(edit mixer: Mixer, name: Str, step: Step, at: Position) {
  match step {
    :open(role, _) => mixer.open_track(name, role, :stereo, at)
    :frames(_, frames, count) => mixer.add_frames(name, at, frames[..count])
    :silence(_, length) => mixer.add_silence(name, at, length)
    :fade(_, length, target) =>
      mixer.add_instruction(name, :volume(Change { position: at, length, target }))
    :pan(_, target) => mixer.add_instruction(name, :pan(Change { position: at, length: 0, target }))
    :end(_) => mixer.end_track(name, at)
    :cut(..) => mixer.cut_track(name, at)
  }
}

// Fails as the mixer should, if the step is to be refused.
fn tell_model(edit model: Model, name: Str, step: Step, at: Position) {
  match step {
    :open(role, _) => model.open(name, role, at)
    :frames(_, frames, count) => model.add_frames(name, at, frames[..count])
    :silence(_, length) =>
      model.tracks[model.index_in_order(name, at)].frames.grow_by(length, Frame {})
    :fade(_, length, target) => {
      index = model.index_for_instruction(name, at)
      model.tracks[index].fades.push(Change { position: at, length, target })
    }
    :pan(_, target) => {
      index = model.index_for_instruction(name, at)
      model.tracks[index].pans.push(Change { position: at, length: 0, target })
    }
    :end(_) => model.tracks[model.index_in_order(name, at)].is_open = false
    :cut(..) => model.cut(name, at)
  }
}

// Gives a step to both, takes the audio that it made ready, and returns any refusal.
fn Trial.send(edit self, name: Str, step: Step, at: Position) -> Refusal? {
  var refusal: Refusal? = none, expected: Refusal? = none
  tell_mixer(edit @mixer, name, step, at) catch e { refusal = e }
  tell_model(edit @model, name, step, at) catch e { expected = e }
  expect refusal == expected

  @take_audio()
  expect @output.size == 2 * @model.returned()
  refusal
}

fn Trial.take_audio(edit self) {
  while @mixer.mix_next(@block_size) is some(block) {
    expect 2 * block.position == @output.size
    for frame in block.frames { @output.extend([Int(frame.left), Int(frame.right)]) }
    @clamped += block.clamped
  }
}

fn Trial.covered(self, name: Str) -> Int {
  @model.tracks.last_where(track => track.name == name)?.frames.size else 0
}

// Sends every waiting block again. Each has to be refused until the audio reaches the position
// that it was told, and accepted from then on.
fn Trial.send_waiting_blocks(edit self) {
  for name, block in copy @waiting {
    is_due = @output.size >= 2 * block.until
    refusal = @send(name, block.step, @covered(name))
    if is_due {
      expect refusal is none
      @waiting.swap_remove(name)
    } else {
      expect refusal == :wait(block.until)
    }
  }
}

fn Trial.take_step(edit self, name: Str, step: Step) {
  at: Position = match step {
    :open(_, ahead) | :fade(ahead, _, _) | :pan(ahead, _) => max(@mixer.settled + ahead - 1, 0)
    :frames(aim, _, _) | :silence(aim, _) | :end(aim) => aim.at(@covered(name))
    :cut(aim, back) => aim.at(max(@covered(name) - back, 0))
  }

  match @send(name, step, at) {
    some(:wait(until)) => @waiting[name] = WaitingBlock { step, until }
    // The caller has given up on any block that was waiting, and sent something in its place.
    none if step is :frames(..) | :silence(..) | :end(_) | :cut(..) => @waiting.swap_remove(name)
    else => {}
  }

  @send_waiting_blocks()
}

// Ends the tracks, starting with the one that's furthest behind. The mix needs that one, so it
// can't be left waiting.
fn Trial.end_all(edit self) {
  while @model.tracks.filter(track => track.is_open).min_by(track => track.frames.size)?.name
      is some(name) {
    if @waiting.get(name) is some(block) {
      expect @output.size >= 2 * block.until
      @send_waiting_blocks()
    } else {
      @take_step(name, :end(in_place))
    }
  }
}

// The settings of one comparison.
data Setup {
  block_size: AtLeastOne,  // The most frames that the mixer is asked for at a time.
  level: Fraction,
  threshold: Threshold,
  attack: AtLeastOne,
  hold: Few,
  release: AtLeastOne,
  early: Few,
  ceiling: Ceiling,
  fall: AtLeastOne,
  rise: AtLeastOne,
}

// Runs the steps without looking ahead, and then with an early dip, a limit and both. The lead is
// the look-ahead plus `spare_lead`.
fn compare_with_model(steps: [(Name, Step)], setup: Setup, spare_lead: FrameCount) {
  Setup { block_size, level, threshold, attack, hold, release, early, ceiling, fall, rise } = setup
  on_time = Ducking { level, threshold, attack, hold, release }
  for ducking in [on_time, Ducking { ..on_time, early }] {
    run_trial(steps, ducking, none, spare_lead, block_size)
    run_trial(steps, ducking, Limiting { ceiling, fall, rise }, spare_lead, block_size)
  }
}

fn run_trial(
  steps: [(Name, Step)],
  settings: Ducking,
  limiting: Limiting?,
  spare_lead: FrameCount,
  block_size: Size,
) {
  look_ahead = settings.early + (limiting?.fall else 0)
  lead = look_ahead + spare_lead
  var trial = Trial { mixer: Mixer { lead }, model: Model { lead, look_ahead }, block_size }
  trial.mixer.set_ducking(settings)
  if limiting is some(limit) { trial.mixer.set_limiting(limit) }
  for i, name in Name.all { trial.take_step(name.name, :open(Role.all[i], 0)) }
  for (name, step) in steps { trial.take_step(name.name, step) }
  trial.end_all()
  trial.mixer.finish()
  trial.take_audio()

  var sums = model_sums(trial.model.tracks, settings), report: LimitReport? = none
  if limiting is some(limit) {
    expected = model_limit(sums, limit)
    sums = expected.samples
    report = LimitReport { limited: expected.limited, peak: expected.peak }
  }

  expect trial.mixer.master.limiter?.report == report
  expect trial.output == sums.map(sum => sum.clamp(-32768, 32767))
  expect 2 * trial.mixer.final_length() == sums.size
  expect trial.clamped == sums.count(sum => not -32768 <= sum <= 32767)
  expect trial.mixer.master.clamped == trial.clamped
}

// ## The comparisons

test "any interleaving, in blocks of any size, gives the model's output" (
  steps: List<(Name, Step)>,
  setup: Setup,
) {
  compare_with_model(steps, setup, spare_lead: 262_144)
}

// The spare lead is just one of the largest blocks, so that tracks often have to wait.
test "blocks that wait and are sent again give the model's output" (
  steps: List<(Name, Step)>,
  setup: Setup,
) {
  compare_with_model(steps, setup, spare_lead: 6)
}

// The first `count` of the frames are sent.
data SentBlock { name: Name, frames: [Frame; 6], count: Few }

test "tracks that only send samples, in any order, give the model's output" (
  blocks: List<SentBlock>,
  setup: Setup,
) {
  steps = blocks.map(block => (block.name, Step.frames(in_place, block.frames, block.count)))
  compare_with_model(steps, setup, spare_lead: 6)
}

// A clip that supplies all its frames, and is then cut.
data CutClip {
  role: Role,
  ahead: Few,
  frames: [Frame; 6],
  holder_count: Few,  // How many of those frames the track that holds the mix supplies too.
  cut_back: Few,
}

// Track b holds the mix back, so that many of these cuts are in time and drop samples.
test "tracks that are cut and opened again give the model's output" (
  clips: List<CutClip>,
  setup: Setup,
) {
  var steps: List<(Name, Step)> = [(:a, :end(in_place)), (:c, :end(in_place))]
  for clip in clips {
    steps.extend([
      (:a, :open(clip.role, clip.ahead)),
      (:a, :frames(in_place, clip.frames, 6)),
      (:b, :frames(in_place, clip.frames, clip.holder_count)),
      (:a, :cut(one_before, clip.cut_back)),
    ])
  }

  compare_with_model(steps, setup, spare_lead: 262_144)
}

// A command that a reused name may refuse.
type ClipCommand = fade(ahead: Few) | pan(ahead: Few) | cut(back: Few)

fn ClipCommand.step(self) -> Step {
  match self {
    :fade(ahead) => :fade(ahead, length: 2, target: 500_000)
    :pan(ahead) => :pan(ahead, target: 500_000)
    :cut(back) => :cut(in_place, back)
  }
}

type UpToThree = Int where 0 <= it <= 3

// A clip that's sent a few commands, supplies the first `count` of its frames, and is cut.
data NamedClip {
  has_first_name: Bool,
  ahead: Few,
  commands: List<ClipCommand>,
  frames: [Frame; 6],
  count: Few,
  cut_back: UpToThree,
  moves_holder: Bool,  // Whether the track that holds the mix then moves on by a frame.
}

// Clips take turns with two names, while track b holds the mix back. So the commands fall on both
// sides of each start, each earlier end and the settled position.
test "commands for a name that's reused give the model's replies and output" (
  clips: List<NamedClip>,
  setup: Setup,
) {
  var steps: List<(Name, Step)> = [(:a, :end(in_place)), (:c, :end(in_place))]
  for clip in clips {
    name: Name = if clip.has_first_name { :a } else { :c }
    steps.push((name, :open(:effect, clip.ahead)))
    for command in clip.commands.first_items(3) { steps.push((name, command.step())) }
    steps.extend([
      (name, :frames(in_place, clip.frames, clip.count)),
      (name, :cut(in_place, clip.cut_back)),
      (name, :end(in_place)),
      (:b, :silence(in_place, Int(clip.moves_holder))),
    ])
  }

  compare_with_model(steps, setup, spare_lead: 262_144)
}
