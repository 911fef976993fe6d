// The text and bytes that are sent each way. README.md describes them.
import decimal
import ./bus { Role }
import ./ducking { Ducking, Early, Hold, Slope, Threshold }
import ./envelope { Change, PanChange, VolumeChange }
import ./limiting { Ceiling, Fall, LimitReport, Limiting, Rise }
import ./output { Block }
import ./refusal { Refusal }
import ./track { Channels }
import ./units { Frame, FrameCount, Level, Position, unity }

pub const max_line_size = 256
pub const max_payload_size = 256 << 10

const max_name_size = 64
const name_characters = ascii_set_where(c => c is 'a'..='z' | 'A'..='Z' | '0'..='9' | '-' | '_')

pub type PayloadSize = Int where 0 <= it <= max_payload_size

pub type Command =
  | open(name: Text, role: Role, channels: Channels, start: Position)
  | samples(name: Text, position: Position, size: PayloadSize)
  | silence(name: Text, position: Position, length: FrameCount)
  | volume(name: Text, change: VolumeChange)
  | pan(name: Text, change: PanChange)
  | duck(Ducking)
  | limit(Limiting)
  | end(name: Text, position: Position)
  | cut(name: Text, position: Position)
  | finish

// ## Commands

pub fn parse_command(line: [u8]) -> Command? {
  claim never panics

  match (try line.utf8()).words().list() {
    ["open", name, role, channels, start] => :open(
      try parse_name(name),
      try Role.from_name(role),
      try Channels.from_name(channels),
      try parse_position(start),
    )
    ["samples", name, position, size] =>
      :samples(try parse_name(name), try parse_position(position), try parse_size(size))
    ["silence", name, position, length] =>
      :silence(try parse_name(name), try parse_position(position), try parse_length(length))
    ["volume", name, position, level] =>
      :volume(try parse_name(name), try parse_change(position, 0, try parse_volume(level)))
    ["fade", name, position, length, level] => :volume(
      try parse_name(name),
      try parse_change(position, try parse_length(length), try parse_volume(level)),
    )
    ["pan", name, position, side] =>
      :pan(try parse_name(name), try parse_change(position, 0, try parse_pan(side)))
    ["duck", level, threshold, attack, hold, release] =>
      :duck(try parse_ducking(level, threshold, attack, hold, release, early: "0"))
    ["duck", level, threshold, attack, hold, release, early] =>
      :duck(try parse_ducking(level, threshold, attack, hold, release, early))
    ["limit", ceiling, fall, rise] => :limit(try parse_limiting(ceiling, fall, rise))
    ["end", name, position] => :end(try parse_name(name), try parse_position(position))
    ["cut", name, position] => :cut(try parse_name(name), try parse_position(position))
    ["finish"] => :finish
    else => none
  }
}

// The number of bytes that follow the command's line.
pub fn Command.payload_size(self) -> PayloadSize {
  if self is :samples(_, _, size) { size } else { 0 }
}

fn parse_name(word: Str) -> Text? {
  if word.size > max_name_size or not word.bytes.all(c => name_characters.has(c)) { return none }
  word
}

// Reads a number that has only digits. `in_range` is the `of` of the type that it has to fit.
fn parse_whole<T>(word: Str, in_range: fn(Int) -> T?) -> T? { in_range(try word.parse_digits(10)) }

fn parse_position(word: Str) -> Position? { parse_whole(word, Position.of) }

fn parse_length(word: Str) -> FrameCount? { parse_whole(word, FrameCount.of) }

fn parse_size(word: Str) -> PayloadSize? { parse_whole(word, PayloadSize.of) }

// Rounds a decimal of any length to the nearest millionth, with halves away from zero. It works on
// the digits, since a float could put a number on the wrong side of a half.
fn parse_millionths(word: Str) -> Int? {
  // This is quicker, for a number that needs no rounding.
  if decimal.read(word, places: 6) is some(exact) { return exact }

  number = try decimal.split(word)
  (digits, scale) = number.significant()

  // No digit after the seventh place can change which way it rounds.
  dropped = max(-7 - scale, 0)
  if dropped >= digits.size { return 0 }
  kept = try digits.bytes[..digits.size - dropped].parse_digits(10)
  ten_millionths = try decimal.from_digits(kept, scale + dropped, places: 7)
  ten_millionths.mul_div(if number.is_negative { -1 } else { 1 }, 10, :half_up)
}

fn parse_level(word: Str, low: Level, high: Level) -> Level? {
  level = try parse_millionths(word)
  if low <= level <= high { level } else { none }
}

fn parse_volume(word: Str) -> Level? { parse_level(word, 0, 4 * unity) }

fn parse_pan(word: Str) -> Level? { parse_level(word, -unity, unity) }

fn parse_change(position: Str, length: FrameCount, target: Level) -> Change? {
  Change { position: try parse_position(position), length, target }
}

fn parse_ducking(
  level: Str,
  threshold: Str,
  attack: Str,
  hold: Str,
  release: Str,
  early: Str,
) -> Ducking? {
  Ducking {
    level: try parse_level(level, 0, unity),
    threshold: try parse_whole(threshold, Threshold.of),
    attack: try parse_whole(attack, Slope.of),
    hold: try parse_whole(hold, Hold.of),
    release: try parse_whole(release, Slope.of),
    early: try parse_whole(early, Early.of),
  }
}

fn parse_limiting(ceiling: Str, fall: Str, rise: Str) -> Limiting? {
  Limiting {
    ceiling: try parse_whole(ceiling, Ceiling.of),
    fall: try parse_whole(fall, Fall.of),
    rise: try parse_whole(rise, Rise.of),
  }
}

// The signed 16-bit little-endian sample that has this many others before it.
spec fn nth_sample(bytes: [u8], n: Int) -> Int {
  bits = (bytes.get(2 * n) else 0) + 256 * (bytes.get(2 * n + 1) else 0)
  if bits < 32768 { bits } else { bits - 65536 }
}

spec fn is_stereo_for(bytes: [u8], frames: [Frame]) -> Bool {
  bytes.size == 4 * frames.size and every i, frame in frames {
    frame.left == nth_sample(bytes, 2 * i) and frame.right == nth_sample(bytes, 2 * i + 1)
  }
}

// A mono sample is heard on both sides.
spec fn is_mono_for(bytes: [u8], frames: [Frame]) -> Bool {
  bytes.size == 2 * frames.size and every i, frame in frames {
    frame.left == nth_sample(bytes, i) and frame.right == frame.left
  }
}

pub fn decode_frames(payload: [u8], channels: Channels) -> List<Frame> {
  claim succeeds == (payload.size % (if channels is :mono { 2 } else { 4 }) == 0)
  claim if succeeds {
    if channels is :mono { is_mono_for(payload, result) } else { is_stereo_for(payload, result) }
  }

  frame_size = match channels {
    :mono => 2
    :stereo => 4
  }

  if payload.size % frame_size != 0 { fail Refusal.partial_frame }
  List.filled_by(payload.size / frame_size, i => Frame {
    left: i16.wrap(payload.load_le16(i * frame_size)),
    right: i16.wrap(payload.load_le16((i + 1) * frame_size - 2)),
  })
}

// ## Replies

pub fn done_line(length: Position, clamped: Size, report: LimitReport?) -> Text {
  match report {
    none => "done {length} {clamped}\n"
    some(LimitReport { limited, peak }) => "done {length} {clamped} {limited} {peak}\n"
  }
}

pub fn refusal_line(refusal: Refusal) -> Text {
  match refusal {
    :wait(until) => "wait {until}\n"
    :no_such_track => "error no-such-track\n"
    :name_taken => "error name-taken\n"
    :name_reused => "error name-reused\n"
    :too_many_tracks => "error too-many-tracks\n"
    :too_many_changes => "error too-many-changes\n"
    :late(settled) => "error late {settled}\n"
    :out_of_order(expected) => "error out-of-order {expected}\n"
    :too_long => "error too-long\n"
    :partial_frame => "error partial-frame\n"
    :still_open(name) => "error still-open {name}\n"
  }
}

pub fn encode_block(block: Block) -> List<u8> {
  spec line = "audio {block.position} {4 * block.frames.size} {block.clamped}\n".bytes
  claim line.is_prefix_of(result) and is_stereo_for(result[line.size..], block.frames)

  var bytes = copy "audio {block.position} {4 * block.frames.size} {block.clamped}\n".bytes
  for frame in block.frames {
    bytes.put_le16(u16.wrap(frame.left))  // two's complement
    bytes.put_le16(u16.wrap(frame.right))
  }

  bytes
}
