// Volumes, fades and pans, and the levels that they take.
import server/scenarios
import ../main { with_server }
import ./caller { audio, expect_last_reply, left_side_after, samples, send, set_up, stereo_audio }

with scenarios

test "volumes and fades land on exact samples, across blocks" {
  with_server(() => {
    set_up(["open a effect mono 0", "fade a 2 4 0", "volume a 1 2"])
    expect send(samples("a", 0, [100; 4])) == audio(0, [100, 200, 200, 150]) + "ok\n"
    expect send(samples("a", 4, [100; 3])) == audio(4, [100, 50, 0]) + "ok\n"
  })
}

test "a fade of two and a half seconds is straight from end to end" {
  with_server(() => {
    set_up(["open a effect mono 0", "fade a 100 120000 0"])
    left = left_side_after(samples("a", 0, List.filled(120_200, i16(30_000))), 0)
    expect left.size == 120_200
    for position, sample in left {
      // The line falls by a quarter of a sample in each frame, and is then rounded.
      frames_left = (120_100 - position).clamp(0, 120_000)
      expect (4 * sample - frames_left).abs() <= 2
    }
  })
}

test "a fade may begin before its track does" {
  with_server(() => {
    set_up(["open hold effect mono 0", "open a effect mono 2", "fade a 0 4 0"])
    expect send(samples("a", 2, [1000; 3])) == "ok\n"
    set_up(["end a 5"])
    expect send("end hold 0\n") == audio(0, [0, 0, 500, 250, 0]) + "ok\n"
    expect_last_reply("finish\n", "done 5 0\n")
  })
}

test "a pan turns down the far side, from an exact sample" {
  with_server(() => {
    set_up(["open a effect stereo 0", "pan a 1 -1", "pan a 2 0.25", "volume a 3 0.5"])
    expect send(samples("a", 0, [80, 40, 80, 40, 80, 40, 80, 40]))
      == stereo_audio(0, [(80, 40), (80, 0), (60, 40), (30, 20)]) + "ok\n"
    expect send("pan a 3 0\n") == "error late 4\n"
  })
}

test "an instruction applies to samples that are waiting, but not to those that are settled" {
  with_server(() => {
    set_up(["open a effect mono 0", "open b effect mono 0"])
    expect send(samples("a", 0, [100, 100])) == "ok\n"
    expect send("silence b 0 1\n") == audio(0, [100]) + "ok\n"
    expect send("fade a 0 5 0\n") == "error late 1\n"
    set_up(["volume a 1 0.25"])
    expect send("silence b 1 1\n") == audio(1, [25]) + "ok\n"
  })
}

// ## Levels with many digits

test "levels are taken as a float prints them" {
  with_server(() => {
    set_up(["open a effect mono 0", "volume a 0 0.7079457843841379"])
    set_up(["volume a 1 0.30000000000000004", "fade a 2 2 6.123233995736766e-17"])
    expect send(samples("a", 0, [10000; 5])) == audio(0, [7079, 3000, 3000, 1500, 0]) + "ok\n"
    expect_last_reply("end a 5\nfinish\n", "ok\ndone 5 0\n")
  })
}

test "a level is rounded as it's written, with halves away from zero" {
  with_server(() => {
    set_up(["open a effect mono 0", "volume a 0 0.0000495", "volume a 1 0.00004949999999999999"])
    set_up(["volume a 2 1", "pan a 2 -0.9999505", "pan a 3 -0.9999504"])
    expect send(samples("a", 0, [10100; 4]))
      == stereo_audio(0, [(1, 1), (0, 0), (10100, 0), (10100, 1)]) + "ok\n"
    expect_last_reply("end a 4\nfinish\n", "ok\ndone 4 0\n")
  })
}

test "a dip's level may have many digits" {
  with_server(() => {
    set_up(["duck 0.251188643150958 300 1 0 1"])
    set_up(["open bed background mono 0", "open host voice mono 0"])
    expect send(samples("bed", 0, [10000, 10000])) == "ok\n"
    expect send(samples("host", 0, [1000, 0])) == audio(0, [3512, 10000]) + "ok\n"
  })
}
