// Tries the built server over real sockets, at its largest sizes and with several callers at once.
// Its path is in PROGRAM, and a free port is in PORT.
import exec
import net
import settings
import tasks
import unix
import server/listener { Connection }

const track_count = 32
const block_frames = 65_536  // the largest stereo block
const lead_blocks = 4        // as many as a track may be ahead
const block_count = 12

fn check(is_true: Bool, problem: Str) {
  if not is_true { panic("{problem}") }
}

// The left side differs by caller and position, and the right side is overloud once it's summed.
fn left_sample(seed: Int, position: Int) -> Int { (seed + position) % 1000 }

data Caller { connection: Connection, seed: Int, looks_ahead: Bool = false, received: Int = 0 }

// Sends a command, checks the audio that comes back, and returns the line that follows it.
fn Caller.call(edit self, command: [u8]) -> Text {
  @connection.send(command)
  loop {
    line = @connection.read_line(256).utf8_lossy()
    ["audio", position, size, _] = line.words().list() else return line
    check(position == "{@received}", "a block is out of place")
    bytes = @connection.read_exact(size.to_int() else panic("a block has no size"))
    for at in 0..bytes.size by 4 {
      left = track_count * left_sample(@seed, @received)
      frame = if @looks_ahead { (left / 2, 32000) } else { (left, 32767) }
      check(
        bytes.load_le16(at) == frame.0 and bytes.load_le16(at + 2) == frame.1,
        "a frame is wrong",
      )
      @received += 1
    }
  }
}

fn Caller.insist(edit self, command: [u8], expected: Str) {
  reply = @call(command)
  check(reply == expected, "expected {expected}, and got {reply}")
}

fn Caller.supply(edit self, tracks_from: Int, tracks_to: Int, block: Int, expected: Str) {
  start = block * block_frames
  var payload = List<u8>()
  for position in start..start + block_frames {
    payload.put_le16(u16(left_sample(@seed, position)))
    payload.put_le16(2000)
  }

  for track in tracks_from..tracks_to {
    @insist(concat(["samples t{track} {start} {payload.size}\n", payload]), expected)
  }
}

// Every track but t0 is kept as far ahead as it may be, and every track is full of instructions.
// Looking ahead, it holds back all that it can, and its limit halves every frame.
fn run_largest_mix(socket: net.Conn, seed: Int, looks_ahead: Bool) {
  var caller = Caller { connection: listener.wrap_outgoing(socket.id(), 60s), seed, looks_ahead }
  held_frames = if looks_ahead { 120_000 } else { 0 }
  if looks_ahead {
    caller.insist("duck 0.25 300 960 14400 24000 96000\n", "ok")
    caller.insist("limit 32000 24000 1000000\n", "ok")
  }

  for track in 0..track_count {
    caller.insist("open t{track} background stereo 0\n", "ok")
    for i in reverse 0..4096 {
      caller.connection.send("fade t{track} {1_000_000 + i} 5 0\npan t{track} {1_000_000 + i} 1\n")
    }

    for _ in 0..2 * 4096 { caller.insist("", "ok") }
    caller.insist("volume t{track} 0 1\n", "error too-many-changes")
  }

  for block in 0..lead_blocks { caller.supply(1, track_count, block, "ok") }
  var ahead = lead_blocks
  for block in 0..block_count {
    fits_at = (ahead + 1 - lead_blocks) * block_frames
    if ahead < block_count { caller.supply(1, 2, ahead, "wait {fits_at}") }

    caller.supply(0, 1, block, "ok")
    due = max((block + 1) * block_frames - held_frames, 0)
    check(caller.received == due, "the wrong amount of audio was held back")
    if ahead < block_count and due >= fits_at {
      caller.supply(1, track_count, ahead, "ok")
      ahead += 1
    }
  }

  length = block_count * block_frames
  for track in 0..track_count { caller.insist("end t{track} {length}\n", "ok") }
  counts = if looks_ahead { "0 {length} 64000" } else { "{length}" }
  caller.insist("finish\n", "done {length} {counts}")
  check(caller.received == length, "the output has the wrong length")
}

fn server_command(address: Str) -> exec.Command {
  program = Env.get("PROGRAM") else panic("PROGRAM isn't set")
  exec.any_program(program, ["--listen", address])
}

fn start_server(port: net.Port, variables: List<exec.EnvVar> = []) -> exec.Child {
  command = server_command("127.0.0.1:{port}")
  options = exec.Start { output: :pipe, error: :inherit, settings: variables }
  :started(server) = exec.start(command, options) else panic("the server didn't start")
  if Exec.stream(server, :output)?.next() is none { panic("the server didn't start") }
  server
}

fn start_small_server(port: net.Port, mebibytes: Int, cores: Int) -> exec.Child {
  start_server(port, [
    exec.any_env("STET_MEMORY", "{mebibytes}M"),
    exec.any_env("STET_CORES", "{cores}"),
  ])
}

fn stop_server(server: exec.Child) {
  // On Windows, :term is a kill.
  stopped = exec.stop(server, :term, 10s)
  check(stopped is :exited(0) or Process.system() is :windows, "the server didn't stop cleanly")
}

// Has 32 callers each begin a mix, and returns the connections of those that weren't turned away.
fn fill_server(port: net.Port) -> List<net.Conn> {
  var admitted = List<net.Conn>()
  for _ in 0..32 {
    socket = net.connect("127.0.0.1", port)
    var caller = Caller { connection: listener.wrap_outgoing(socket.id(), 60s), seed: 0 }
    match caller.call("duck 0.5 0 1 0 1\n") {
      "ok" => admitted.push(socket)
      reply => check(reply == "error full", "a new caller got {reply}")
    }
  }

  admitted
}

fn try_largest_mixes_beside_a_stalled_caller(port: net.Port) {
  server = start_server(port)

  // This caller asks for the longest output and never reads it, which mustn't hold up the others.
  stalled = net.connect("127.0.0.1", port)
  stalled.add("open a effect mono 1000000000000\n".bytes)

  _ = tasks.map_index(
    4,
    seed => run_largest_mix(net.connect("127.0.0.1", port), seed, looks_ahead: false),
  )
  check(stalled.next() is some(bytes) and bytes.starts_with("audio 0 "), "the silence didn't start")
  stop_server(server)
}

// Every mix that a full server has let in can be as large as it likes, and still finish.
fn try_largest_mixes_on_a_full_server(port: net.Port, looks_ahead: Bool) {
  server = start_small_server(port, mebibytes: 256, cores: 8)
  admitted = fill_server(port)
  check(not admitted.is_empty(), "every caller was turned away")
  _ = tasks.map_index(admitted.size, seed => run_largest_mix(admitted[seed], seed, looks_ahead))
  stop_server(server)
}

// A server takes as many mixes as half of its memory has room for, at 64 MiB each, however many
// cores it has. It always takes one.
fn try_each_size_of_server(port: net.Port) {
  for mebibytes in [64, 128, 256, 384, 1024, 2048] {
    for cores in [1, 2, 3, 16] {
      server = start_small_server(port, mebibytes, cores)
      count = fill_server(port).size
      check(
        count == max(mebibytes / 2 / 64, 1),
        "with {mebibytes} MiB and {cores} cores, the server took {count} mixes",
      )
      stop_server(server)
    }
  }
}

// Every track but t0 is as far ahead as it may be, and is then cut back to its first block.
fn try_largest_cuts(port: net.Port) {
  server = start_small_server(port, mebibytes: 128, cores: 1)
  socket = net.connect("127.0.0.1", port)
  var caller = Caller { connection: listener.wrap_outgoing(socket.id(), 60s), seed: 0 }
  for track in 0..track_count { caller.insist("open t{track} background stereo 0\n", "ok") }
  for block in 0..lead_blocks { caller.supply(1, track_count, block, "ok") }

  lead = lead_blocks * block_frames
  for track in 1..track_count {
    caller.insist("silence t{track} {lead} {1_000_000_000_000 - lead}\n", "ok")
    caller.insist("cut t{track} {block_frames}\n", "ok")
  }

  caller.supply(0, 1, 0, "ok")
  caller.insist("cut t0 {block_frames}\n", "ok")
  caller.insist("finish\n", "done {block_frames} {block_frames}")
  check(caller.received == block_frames, "the output has the wrong length")
  stop_server(server)
}

// Every track but the one that holds the mix has the same long name, and the levels fill their
// lines.
fn try_longest_levels_on_a_reused_name(port: net.Port) {
  server = start_small_server(port, mebibytes: 128, cores: 1)
  socket = net.connect("127.0.0.1", port)
  var caller = Caller { connection: listener.wrap_outgoing(socket.id(), 60s), seed: 0 }
  caller.insist("duck 0.".pad_end(248, '9') + " 0 1 0 1\n", "ok")
  caller.insist("open hold effect mono 0\n", "ok")

  name = "n".repeat(64)
  last = 1_000_000_000_000
  for end in last - 30..last {
    caller.insist("open {name} effect mono {end}\n", "ok")
    caller.insist("end {name} {end}\n", "ok")
  }

  caller.insist("open {name} effect mono {last}\n", "ok")
  for (at, expected) in [(last - 2, "error name-reused"), (last - 1, "ok")] {
    for command in ["fade {name} {at} {last}", "pan {name} {at}"] {
      for _ in 0..4096 {
        caller.insist("{command} 0.".pad_end(256, '9') + "\n", expected)
      }
    }

    caller.insist("cut {name} {at}\n", expected)
  }

  stop_server(server)
}

fn try_starts_that_fail(port: net.Port) {
  server = start_server(port)
  second = exec.run(server_command("127.0.0.1:{port}"), timeout: 10s)
  check(second.status is :exited(1), "a server whose port was taken didn't exit with 1")
  misspelled = exec.run(server_command("nowhere"), timeout: 10s)
  check(misspelled.status is :exited(2), "a server with a bad option didn't exit with 2")
  stop_server(server)
}

fn main() {
  port = settings.port("PORT") else panic("PORT isn't set")
  try_starts_that_fail(port)
  try_each_size_of_server(port)
  for looks_ahead in [false, true] { try_largest_mixes_on_a_full_server(port, looks_ahead) }
  try_largest_mixes_beside_a_stalled_caller(port)
  try_largest_cuts(port)
  try_longest_levels_on_a_reused_name(port)
}
