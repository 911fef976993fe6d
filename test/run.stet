// Tries the built server over real sockets, at its largest sizes and with several callers at once.
// Its path is in PROGRAM, and a free port is in PORT.
import exec
import net
import settings
import tasks
import unix
import server/listener { Connection }

fn check(is_true: Bool, problem: Str) {
  if not is_true { panic("{problem}") }
}

// ## Talking to the server

type Caller {
  connection: Connection,
  received: Int = 0,  // How many frames have come back.
}

// The socket has to stay open for as long as the caller is used.
fn Caller.new(socket: net.Conn) -> Caller {
  Caller { connection: listener.wrap_outgoing(socket.id(), 60s) }
}

// The bytes of the audio that a command brought, and the line that followed them.
data Answer { audio: List<u8>, line: Text }

fn Caller.call(edit self, command: [u8]) -> Answer {
  @connection.send(command)
  var audio = List<u8>()
  loop {
    line = @connection.read_line(256).utf8_lossy()
    ["audio", position, size, _] = line.words().list() else return Answer { audio, line }
    check(position == "{@received}", "a block is out of place")
    block = @connection.read_exact(size.to_int() else panic("a block has no size"))
    check(block.size % 4 == 0, "a block has part of a frame")
    audio.extend(block)
    @received += block.size / 4
  }
}

// Sends a command that has to get this line, and returns the audio that came first.
fn Caller.audio_from(edit self, command: [u8], expected: Str) -> List<u8> {
  Answer { audio, line } = take @call(command)
  check(line == expected, "expected {expected}, and got {line}")
  audio
}

// Sends a command that has to get this line, and no audio.
fn Caller.insist(edit self, command: [u8], expected: Str) {
  check(@audio_from(command, expected).is_empty(), "audio came before {expected}")
}

// ## The largest mix

const track_count = 32
const block_frames = 65_536  // the largest stereo block
const lead_blocks = 4        // as many as a track may be ahead
const block_count = 12
const full_length = block_count * block_frames

// What every track supplies. The left side differs by mix and position, and the right side is
// overloud once it's summed, at 64,000.
fn left_sample(seed: Int, position: Int) -> Int { (seed + position) % 1000 }

const right_sample = 2000

// The settings that a mix begins with, and what they should make of those samples.
data Settings {
  commands: List<Text>,
  held_frames: Int,
  left_divisor: Int,
  right_output: Int,
  done_line: Text,  // at its full length
}

// The right side of every frame is clamped.
const no_look_ahead = Settings {
  commands: [],
  held_frames: 0,
  left_divisor: 1,
  right_output: 32767,
  done_line: "done {full_length} {full_length}",
}

// The mix holds back all that it can, and its limit halves every frame.
const longest_look_ahead = Settings {
  commands: ["duck 0.25 300 960 14400 24000 96000\n", "limit 32000 24000 1000000\n"],
  held_frames: 96_000 + 24_000,
  left_divisor: 2,
  right_output: 32000,
  done_line: "done {full_length} 0 {full_length} 64000",
}

// A mix whose tracks all supply the samples above.
type FullMix { caller: Caller, seed: Int, settings: Settings }

fn FullMix.new(socket: net.Conn, seed: Int, settings: Settings) -> FullMix {
  var caller = Caller(socket)
  for command in settings.commands { caller.insist(command, "ok") }
  for track in 0..track_count { caller.insist("open t{track} background stereo 0\n", "ok") }
  FullMix { caller, seed, settings }
}

// Sends a command that has to get this line, and checks each frame that comes first.
fn FullMix.play(edit self, command: [u8], expected: Str) {
  start = @caller.received
  audio = @caller.audio_from(command, expected)
  for at in 0..audio.size by 4 {
    left = track_count * left_sample(@seed, start + at / 4) / @settings.left_divisor
    check(
      audio.load_le16(at) == left and audio.load_le16(at + 2) == @settings.right_output,
      "a frame is wrong",
    )
  }
}

fn FullMix.supply(edit self, tracks_from: Int, tracks_to: Int, block: Int, expected: Str) {
  start = block * block_frames
  var payload = List<u8>()
  for position in start..start + block_frames {
    payload.put_le16(u16(left_sample(@seed, position)))
    payload.put_le16(right_sample)
  }

  for track in tracks_from..tracks_to {
    @play(concat(["samples t{track} {start} {payload.size}\n", payload]), expected)
  }
}

fn fill_with_instructions(edit caller: Caller, name: Str) {
  for i in reverse 0..4096 {
    caller.connection.send("fade {name} {1_000_000 + i} 5 0\npan {name} {1_000_000 + i} 1\n")
  }

  for _ in 0..2 * 4096 { caller.insist("", "ok") }
  caller.insist("volume {name} 0 1\n", "error too-many-changes")
}

// Every track but t0 is kept as far ahead as it may be, and every track is full of instructions.
fn run_largest_mix(socket: net.Conn, seed: Int, settings: Settings) {
  var mix = FullMix(socket, seed, settings)
  for track in 0..track_count { fill_with_instructions(edit mix.caller, "t{track}") }

  for block in 0..lead_blocks { mix.supply(1, track_count, block, "ok") }
  var ahead = lead_blocks
  for block in 0..block_count {
    fits_at = (ahead + 1 - lead_blocks) * block_frames
    if ahead < block_count { mix.supply(1, 2, ahead, "wait {fits_at}") }

    mix.supply(0, 1, block, "ok")
    due = max((block + 1) * block_frames - settings.held_frames, 0)
    check(mix.caller.received == due, "the wrong amount of audio was held back")
    if ahead < block_count and due >= fits_at {
      mix.supply(1, track_count, ahead, "ok")
      ahead += 1
    }
  }

  for track in 0..track_count { mix.caller.insist("end t{track} {full_length}\n", "ok") }
  mix.play("finish\n", settings.done_line)
  check(mix.caller.received == full_length, "the output has the wrong length")
}

// ## Running the server

fn server_command(address: Str) -> exec.Command {
  program = Env.get("PROGRAM") else panic("PROGRAM isn't set")
  exec.any_program(program, ["--listen", address])
}

fn start_server(port: net.Port, variables: List<exec.EnvVar> = []) -> exec.Child {
  command = server_command("127.0.0.1:{port}")
  options = exec.Start { output: :pipe, error: :inherit, settings: variables }
  :started(server) = exec.start(command, options) else panic("the server didn't start")
  if Exec.stream(server, :output)?.next() is none { panic("the server didn't start") }
  server
}

fn start_small_server(port: net.Port, mebibytes: Int, cores: Int) -> exec.Child {
  start_server(port, [
    exec.any_env("STET_MEMORY", "{mebibytes}M"),
    exec.any_env("STET_CORES", "{cores}"),
  ])
}

fn stop_server(server: exec.Child) {
  // On Windows, :term is a kill.
  stopped = exec.stop(server, :term, 10s)
  check(stopped is :exited(0) or Process.system() is :windows, "the server didn't stop cleanly")
}

// Has 32 callers each begin a mix, and returns the connections of those that weren't turned away.
fn fill_server(port: net.Port) -> List<net.Conn> {
  var admitted = List<net.Conn>()
  for _ in 0..32 {
    socket = net.connect("127.0.0.1", port)
    var caller = Caller(socket)
    match caller.call("duck 0.5 0 1 0 1\n").line {
      "ok" => admitted.push(socket)
      reply => check(reply == "error full", "a new caller got {reply}")
    }
  }

  admitted
}

// ## The trials

fn try_largest_mixes_beside_a_stalled_caller(port: net.Port) {
  server = start_server(port)

  // This caller asks for the longest output and never reads it, which mustn't hold up the others.
  stalled = net.connect("127.0.0.1", port)
  stalled.add("open a effect mono 1000000000000\n".bytes)

  _ = tasks.map_index(
    4,
    seed => run_largest_mix(net.connect("127.0.0.1", port), seed, no_look_ahead),
  )
  check(stalled.next() is some(bytes) and bytes.starts_with("audio 0 "), "the silence didn't start")
  stop_server(server)
}

// Every mix that a full server has let in can be as large as it likes, and still finish.
fn try_largest_mixes_on_a_full_server(port: net.Port, settings: Settings) {
  server = start_small_server(port, mebibytes: 256, cores: 8)
  admitted = fill_server(port)
  check(not admitted.is_empty(), "every caller was turned away")
  _ = tasks.map_index(admitted.size, seed => run_largest_mix(admitted[seed], seed, settings))
  stop_server(server)
}

// A server takes as many mixes as half of its memory has room for, at 64 MiB each, however many
// cores it has. It always takes one.
fn try_each_size_of_server(port: net.Port) {
  for mebibytes in [64, 128, 256, 384, 1024, 2048] {
    for cores in [1, 2, 3, 16] {
      server = start_small_server(port, mebibytes, cores)
      count = fill_server(port).size
      check(
        count == max(mebibytes / 2 / 64, 1),
        "with {mebibytes} MiB and {cores} cores, the server took {count} mixes",
      )
      stop_server(server)
    }
  }
}

// Every track but t0 is as far ahead as it may be, and is then cut back to its first block.
fn try_largest_cuts(port: net.Port) {
  server = start_small_server(port, mebibytes: 128, cores: 1)
  socket = net.connect("127.0.0.1", port)
  var mix = FullMix(socket, seed: 0, settings: no_look_ahead)
  for block in 0..lead_blocks { mix.supply(1, track_count, block, "ok") }

  lead = lead_blocks * block_frames
  for track in 1..track_count {
    mix.caller.insist("silence t{track} {lead} {1_000_000_000_000 - lead}\n", "ok")
    mix.caller.insist("cut t{track} {block_frames}\n", "ok")
  }

  mix.supply(0, 1, 0, "ok")
  mix.caller.insist("cut t0 {block_frames}\n", "ok")
  mix.caller.insist("finish\n", "done {block_frames} {block_frames}")
  check(mix.caller.received == block_frames, "the output has the wrong length")
  stop_server(server)
}

// Every track but the one that holds the mix has the same long name, and the levels fill their
// lines.
fn try_longest_levels_on_a_reused_name(port: net.Port) {
  server = start_small_server(port, mebibytes: 128, cores: 1)
  socket = net.connect("127.0.0.1", port)
  var caller = Caller(socket)
  caller.insist("duck 0.".pad_end(248, '9') + " 0 1 0 1\n", "ok")
  caller.insist("open hold effect mono 0\n", "ok")

  name = "n".repeat(64)
  last = 1_000_000_000_000
  for end in last - 30..last {
    caller.insist("open {name} effect mono {end}\n", "ok")
    caller.insist("end {name} {end}\n", "ok")
  }

  caller.insist("open {name} effect mono {last}\n", "ok")
  for (at, expected) in [(last - 2, "error name-reused"), (last - 1, "ok")] {
    for command in ["fade {name} {at} {last}", "pan {name} {at}"] {
      for _ in 0..4096 {
        caller.insist("{command} 0.".pad_end(256, '9') + "\n", expected)
      }
    }

    caller.insist("cut {name} {at}\n", expected)
  }

  stop_server(server)
}

fn try_starts_that_fail(port: net.Port) {
  server = start_server(port)
  second = exec.run(server_command("127.0.0.1:{port}"), timeout: 10s)
  check(second.status is :exited(1), "a server whose port was taken didn't exit with 1")
  misspelled = exec.run(server_command("nowhere"), timeout: 10s)
  check(misspelled.status is :exited(2), "a server with a bad option didn't exit with 2")
  stop_server(server)
}

fn main() {
  port = settings.port("PORT") else panic("PORT isn't set")
  try_starts_that_fail(port)
  try_each_size_of_server(port)
  try_largest_mixes_on_a_full_server(port, no_look_ahead)
  try_largest_mixes_on_a_full_server(port, longest_look_ahead)
  try_largest_mixes_beside_a_stalled_caller(port)
  try_largest_cuts(port)
  try_longest_levels_on_a_reused_name(port)
}
