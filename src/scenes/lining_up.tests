// When a stretch is settled and returned, and the order in which a track has to be supplied.
import server/scenarios
import ../main { with_server }
import ./caller { audio, expect_last_reply, send, set_up }

with scenarios

test "a stretch is returned once every open track has covered it" {
  with_server(() => {
    expect send("open a effect mono 0\nopen b effect mono 0\nsilence a 0 3\n") == "ok\nok\nok\n"
    expect send("silence b 0 2\n") == audio(0, [0, 0]) + "ok\n"
    expect send("silence b 2 2\n") == audio(2, [0]) + "ok\n"
    expect send("end b 4\n") == "ok\n"
    expect send("finish\n") == "error still-open a\n"
    expect send("end a 3\n") == audio(3, [0]) + "ok\n"
    expect_last_reply("finish\n", "done 4 0\n")
  })
}

test "a long stretch comes in blocks of 8,192 frames, and all before the reply" {
  with_server(() => {
    expect send("open a effect mono 16385\n")
      == audio(0, [0; 8192]) + audio(8192, [0; 8192]) + audio(16384, [0]) + "ok\n"
    set_up(["end a 16385"])
    expect_last_reply("finish\n", "done 16385 0\n")
  })
}

test "a mix with no tracks is empty" {
  with_server(() => expect_last_reply("finish\n", "done 0 0\n"))
}

test "a track can join at any position that isn't settled" {
  with_server(() => {
    expect send("open a effect mono 1\n") == audio(0, [0]) + "ok\n"
    expect send("open b effect mono 0\n") == "error late 1\n"
    expect send("open a effect mono 1\n") == "error name-taken\n"
    expect send("end a 1\nopen a effect mono 2\n") == "ok\n" + audio(1, [0]) + "ok\n"
  })
}

test "an empty track holds the mix while the others are opened" {
  with_server(() => {
    set_up(["open hold effect mono 0", "open host voice mono 2", "open music background mono 1"])
    set_up(["duck 0.25 300 960 14400 24000"])
    expect send("end hold 0\n") == audio(0, [0]) + "ok\n"
  })
}

test "a gap, an overlap and a misplaced end are refused" {
  with_server(() => {
    expect send("open a effect mono 0\nopen b effect mono 5\n") == "ok\nok\n"
    for line in ["silence b 6 1\n", "silence b 4 2\n", "end b 4\n", "end b 6\n"] {
      expect send(line) == "error out-of-order 5\n"
    }

    expect send("silence c 0 1\nend c 0\n") == "error no-such-track\n".repeat(2)
    expect send("silence b 5 999999999996\n") == "error too-long\n"
    expect send("silence b 5 999999999995\n") == "ok\n"
  })
}

test "`finish` names the track that has been open the longest" {
  with_server(() => {
    set_up(["open z effect mono 0", "open a effect mono 0", "open m effect mono 0"])
    expect send("finish\n") == "error still-open z\n"
    set_up(["end z 0", "open z effect mono 0"])
    expect send("finish\n") == "error still-open a\n"
    set_up(["cut a 0"])
    expect send("finish\n") == "error still-open m\n"
  })
}

test "a block is checked for its track, whole frames, order and length, before it has to wait" {
  with_server(() => {
    set_up(["open a effect mono 0", "open b effect stereo 400000"])
    set_up(["samples a 0 0", "silence a 0 0"])
    expect send("samples b 400000 0\n") == "wait 137856\n"
    expect send("samples c 0 1\nx") == "error no-such-track\n"
    expect send("samples b 5 2\nxx") == "error partial-frame\n"
    expect send("samples b 5 4\nxxxx") == "error out-of-order 400000\n"
    set_up(["silence b 400000 999999600000"])
    expect send("samples b 1000000000000 4\nxxxx") == "error too-long\n"
  })
}
