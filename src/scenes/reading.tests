// How commands and their samples are read, and which lines are bad.
import server/scenarios
import ../main { with_server }
import ./caller { audio, expect_last_reply, samples, send, set_up, stereo_audio }

with scenarios

test "a refused block's bytes aren't taken for commands" {
  with_server(() => {
    set_up(["open a effect stereo 0"])
    expect send("samples b 0 8\nend a 0\n") == "error no-such-track\n"
    expect send("samples a 1 8\nend a 0\n") == "error out-of-order 0\n"
    expect send("samples a 0 10\nend a 0\n\n\n") == "error partial-frame\n"
    expect send(samples("a", 0, [1, 2])) == stereo_audio(0, [(1, 2)]) + "ok\n"
  })
}

test "a block may arrive a byte at a time" {
  with_server(() => {
    set_up(["open a effect mono 0"])
    expect samples("a", 0, [-2, 10]).map(byte => send([byte])).join("")
      == audio(0, [-2, 10]) + "ok\n"
  })
}

test "a line may have extra spaces, tabs, leading zeros and a carriage return" {
  with_server(() => {
    set_up(["  open\ta  effect mono 000\r", "volume a 00 .5"])
    expect send(samples("a", 0, [1000])) == audio(0, [500]) + "ok\n"
    set_up(["end a 01\r"])
    expect_last_reply("finish\r\n", "done 1 0\n")
  })
}

// ## Bad lines

test "a bad line closes the connection" {
  line = each(
    "",
    "play",
    "open a",
    "open a effect quad 0",
    "samples a 0 262145",
    "volume a 0 4.000001",
    "volume a 0 -0.5",
    "pan a 0 1.5",
    "open a drums mono 0",
    "duck 1.5 0 1 0 1",
    "duck 0.5 0 0 0 1",
    "duck 0.5 300 2 0 2 96001",
    "duck 0.5 300 2 0 2 2 2",
    "limit 0 1 1",
    "limit 32768 1 1",
    "limit 1 0 1",
    "limit 1 24001 1",
    "limit 1 1 0",
    "limit 1 1 1000001",
    "limit 1 1",
    "fade a 0 1 4.0000005",
    "open a! effect mono 0",
    "open a effect mono -1",
    "end a 1000000000001",
    "x".repeat(300),
  )
  with_server(() => expect_last_reply("{line}\nfinish\n", "error bad-command\n"))
}

test "a badly written cut closes the connection" {
  line = each("cut a", "cut a -1", "cut a 0 0", "cut a 1000000000001")
  with_server(() => {
    set_up(["open a effect mono 0"])
    expect_last_reply("{line}\n", "error bad-command\n")
  })
}

test "a level's range is checked after it's rounded" {
  line = each(
    "volume a 0 4.0000005",
    "volume a 0 -0.0000005",
    "pan a 0 -1.0000005",
    "volume a 0 nan",
    "volume a 0 inf",
  )
  with_server(() => {
    set_up(["open a effect mono 0", "volume a 0 4.0000004", "volume a 0 -1e-17"])
    set_up(["pan a 0 1.0000000000000002", "fade a 0 1 0.0000001"])
    expect_last_reply("{line}\n", "error bad-command\n")
  })
}

test "a line may have 256 bytes, and no more" {
  with_server(() => {
    expect send("open a effect mono 0".pad_end(256) + "\n") == "ok\n"
    expect_last_reply("end a 0".pad_end(257) + "\n", "error bad-command\n")
  })
}
