// How the tracks add up, and what happens to a sum that doesn't fit.
import server/scenarios
import ../main { with_server }
import ./caller { audio, expect_last_reply, samples, send, set_up, stereo_audio }

with scenarios

test "mono and stereo tracks are summed position by position" {
  with_server(() => {
    set_up(["open a effect mono 0", "open b effect stereo 1"])
    expect send(samples("b", 1, [10, -20, 30, -40, 50, -60])) == "ok\n"
    expect send(samples("a", 0, [1, 2])) == stereo_audio(0, [(1, 1), (12, -18)]) + "ok\n"
    set_up(["end b 4"])
    expect send(samples("a", 2, [3])) == stereo_audio(2, [(33, -37)]) + "ok\n"
    expect send("end a 3\n") == stereo_audio(3, [(50, -60)]) + "ok\n"
    expect_last_reply("finish\n", "done 4 0\n")
  })
}

test "silence between two blocks keeps them apart" {
  with_server(() => {
    set_up(["open a effect mono 0", "open b effect mono 0"])
    expect send(concat([samples("a", 0, [7]), "silence a 1 2\n", samples("a", 3, [9])]))
      == "ok\nok\nok\n"
    expect send("end b 0\n") == audio(0, [7, 0, 0, 9]) + "ok\n"
  })
}

test "only the final sum is rounded or clamped" {
  with_server(() => {
    set_up(["open a effect mono 0", "open b effect mono 0", "volume a 0 0.5", "volume b 0 0.5"])
    set_up(["volume a 3 4", "volume b 3 4"])
    expect send(samples("a", 0, [1, 1, -1, 30000])) == "ok\n"
    expect send(samples("b", 0, [1, 0, 0, -29000])) == audio(0, [1, 1, -1, 4000]) + "ok\n"
  })
}

test "overloud sums are clamped and counted, and those that just fit aren't" {
  with_server(() => {
    set_up(["open a effect mono 0", "open b effect stereo 0"])
    expect send(samples("a", 0, [32767, -32768, 30000])) == "ok\n"
    expect send(samples("b", 0, [0, 1, -1, 0])) == audio(0, [32767, -32768], clamped: 2) + "ok\n"
    expect send(samples("b", 2, [30000, 30000])) == audio(2, [32767], clamped: 2) + "ok\n"
    set_up(["end a 3", "end b 3"])
    expect_last_reply("finish\n", "done 3 4\n")
  })
}

test "the loudest possible mix is clamped on the right side of zero" {
  with_server(() => {
    for i in 0..32 { set_up(["open t{i} background mono 0", "volume t{i} 0 4"]) }
    for i in 1..32 { expect send(samples("t{i}", 0, [-32768, 32767])) == "ok\n" }
    expect send(samples("t0", 0, [-32768, 32767])) == audio(0, [-32768, 32767], clamped: 4) + "ok\n"
  })
}
