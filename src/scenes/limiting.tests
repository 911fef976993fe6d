// How a `limit` turns the mix down around its peaks.
import server/scenarios
import ../main { with_server }
import ./caller { audio, expect_last_reply, left_side_after, samples, send, set_up, stereo_audio }

with scenarios

test "a limit turns both sides down around a peak" {
  with_server(() => {
    set_up(["limit 10000 4 8", "open a effect stereo 0"])
    var values = List<i16>()
    for at in 0..10 {
      values.extend([if at == 4 { 20000 } else { 8000 }, -4000])
    }

    frames = List.filled(3, (8000, -4000)) + [(6000, -3000), (10000, -2000), (5000, -2500)]
    expect send(samples("a", 0, values)) == stereo_audio(0, frames) + "ok\n"
    set_up(["end a 10"])
    expect_last_reply(
      "finish\n",
      stereo_audio(6, [(6000, -3000), (7000, -3500), (8000, -4000), (8000, -4000)])
        + "done 10 0 5 20000\n",
    )
  })
}

test "a peak at the ceiling is untouched, and one past 16 bits isn't clamped" {
  with_server(() => {
    set_up(["limit 30000 1 1", "open a effect mono 0", "volume a 0 4"])
    expect send(samples("a", 0, [-32768, 7500, 7501])) == audio(0, [-30000, 30000]) + "ok\n"
    set_up(["end a 3"])
    expect_last_reply("finish\n", audio(2, [30000]) + "done 3 0 2 131072\n")
  })
}

test "the gain moves through declared silence, which counts as limited" {
  with_server(() => {
    set_up(["limit 10000 4 4", "open a effect mono 0"])
    expect send(samples("a", 0, [20000])) == "ok\n"
    set_up(["silence a 1 2"])
    expect send(samples("a", 3, [8000, 20000])) == audio(0, [10000]) + "ok\n"
    set_up(["end a 5"])
    expect_last_reply("finish\n", audio(1, [0, 0, 6000, 10000]) + "done 5 0 4 20000\n")
  })
}

test "an empty mix with a limit has no peak" {
  line = each("limit 30000 1 1", "limit 1 1 1", "limit 32767 24000 1000000")
  with_server(() => expect_last_reply("{line}\nfinish\n", "ok\ndone 0 0 0 0\n"))
}

test "the longest fall is straight from end to end, and so is a long rise" {
  with_server(() => {
    set_up(["limit 12000 24000 48000", "open a effect mono 0", "volume a 0 4"])
    var values = List.filled(100_000, i16(3000))
    values[25_000] = 30_000
    left = left_side_after(samples("a", 0, values), 0)
    expect left.size == 76_000 and left[25_000] == 12_000

    // The need is a tenth, which makes the other frames 1200. These are in quarters of a sample.
    for at, sample in left {
      line = 4800 + if at < 25_000 { 2 * (25_000 - at) } else { at - 25_000 }
      if at != 25_000 { expect (4 * sample - min(line, 48_000)).abs() <= 2 }
    }
  })
}
