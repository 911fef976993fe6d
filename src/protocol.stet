// The text and bytes that are sent each way. README.md describes them.
import ./mixer { Block }
import ./refusal { Refusal }
import ./units { FrameCount, Position }

pub const max_line_size = 256

const max_name_size = 64
const name_characters = ascii_set_where(c => c is 'a'..='z' | 'A'..='Z' | '0'..='9' | '-' | '_')

pub type Command =
  | open(name: Text, start: Position)
  | silence(name: Text, position: Position, length: FrameCount)
  | end(name: Text, position: Position)
  | finish

// ## Commands

pub fn parse_command(line: [u8]) -> Command? {
  match (try line.utf8()).words().list() {
    ["open", name, start] => :open(try parse_name(name), try parse_position(start))
    ["silence", name, position, length] =>
      :silence(try parse_name(name), try parse_position(position), try parse_length(length))
    ["end", name, position] => :end(try parse_name(name), try parse_position(position))
    ["finish"] => :finish
    else => none
  }
}

fn parse_name(word: Str) -> Text? {
  if word.size > max_name_size or not word.bytes.all(c => name_characters.has(c)) { return none }
  word
}

fn parse_position(word: Str) -> Position? { Position.of(try word.parse_digits(10)) }

fn parse_length(word: Str) -> FrameCount? { FrameCount.of(try word.parse_digits(10)) }

// ## Replies

pub fn refusal_line(refusal: Refusal) -> Text {
  match refusal {
    :no_such_track => "error no-such-track\n"
    :name_taken => "error name-taken\n"
    :too_many_tracks => "error too-many-tracks\n"
    :late(mixed) => "error late {mixed}\n"
    :out_of_order(expected) => "error out-of-order {expected}\n"
    :too_long => "error too-long\n"
    :still_open(name) => "error still-open {name}\n"
  }
}

pub fn encode_block(block: Block) -> List<u8> {
  var bytes = copy "audio {block.position} {4 * block.frames.size}\n".bytes
  for frame in block.frames {
    bytes.put_le16(u16.wrap(frame.left))  // two's complement
    bytes.put_le16(u16.wrap(frame.right))
  }

  bytes
}
