// What the scenes use to talk to the server, and to say what they expect back.
import server/scenarios { write_bytes }

// ## Reading replies

// One line from the server. An `audio` line comes with its frames, as (left, right) samples.
data Reply { line: Text, frames: List<(Int, Int)> = [] }

fn parse_replies(bytes: [u8]) -> List<Reply> {
  var replies = List<Reply>(), at = 0
  while at < bytes.size {
    line_size = bytes[at..].find('\n') else panic("a line ends with a newline")
    line = bytes[at..at + line_size].utf8_lossy()
    at += line_size + 1

    var reply = Reply { line }
    if line.words().list() is ["audio", _, size_word, _] {
      size = size_word.to_int() else panic("a block's size is a number")
      values = bytes[at..at + size].load_le16s(bits => Int(i16.wrap(bits)))
      for i in 0..values.size by 2 { reply.frames.push((values[i], values[i + 1])) }
      at += size
    }

    replies.push(reply)
  }

  replies
}

// The scenes compare replies as text, such as "audio 0 8 0 (1,1) (12,-18)\n".
fn Reply.readable(self) -> Text {
  "{@line}{@frames.map(((left, right)) => " ({left},{right})").join("")}\n"
}

fn readable(bytes: [u8]) -> Text { parse_replies(bytes).map(reply => reply.readable()).join("") }

// ## What to expect

pub fn stereo_audio(position: Int, frames: [(Int, Int)], clamped: Int = 0) -> Text {
  Reply { line: "audio {position} {4 * frames.size} {clamped}", frames }.readable()
}

// A block with both sides the same.
pub fn audio(position: Int, values: [Int], clamped: Int = 0) -> Text {
  stereo_audio(position, values.map(value => (value, value)), clamped)
}

// ## Sending

// A `samples` command with its payload.
pub fn samples(name: Str, position: Int, values: [i16]) -> List<u8> {
  var bytes = copy "samples {name} {position} {2 * values.size}\n".bytes
  for value in values { bytes.put_le16(u16.wrap(value)) }
  bytes
}

// Sends bytes on the named connection, and returns what arrives within a second.
pub fn send_on(connection: Str, bytes: [u8]) -> Text {
  readable(write_bytes(connection, bytes, 1s).bytes())
}

pub fn send(bytes: [u8]) -> Text { send_on("caller", bytes) }

// Sends commands that should each be accepted, and release no audio.
pub fn set_up(lines: [Str]) {
  for line in lines { expect send("{line}\n") == "ok\n" }
}

// For output that's too long to show. Sends bytes, and returns the left side of the audio that
// comes back, which has to start at `start` and be followed by `ok`.
pub fn left_side_after(bytes: [u8], start: Int) -> List<Int> {
  var replies = parse_replies(write_bytes("caller", bytes, 1s).bytes())
  expect replies.pop() == Reply { line: "ok" }

  var left = List<Int>()
  for block in replies {
    expect block.line.words().list() is ["audio", position, _, _]
      and position == "{start + left.size}"
    left.extend(block.frames.map(frame => frame.0))
  }

  left
}

// Sends bytes that the server should answer, and then close the connection.
pub fn expect_last_reply(bytes: [u8], expected: Str) {
  reply = write_bytes("caller", bytes, 1s)
  expect readable(reply.bytes()) == expected
  expect reply.is_closed()
}
