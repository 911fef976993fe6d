// How the background dips under a voice.
import server/scenarios
import ../main { with_server }
import ./caller { audio, expect_last_reply, left_side_after, samples, send, set_up, stereo_audio }

with scenarios

test "the background dips under a voice and comes back, and an effect doesn't" {
  with_server(() => {
    set_up(["duck 0.2 5 2 1 2", "open host voice mono 0", "open bed background stereo 0"])
    set_up(["open bell effect mono 0", "pan host 0 1", "pan bell 0 1", "pan bed 0 -1"])
    expect send(concat([samples("bed", 0, [100; 12]), samples("bell", 0, [1000; 6])])) == "ok\nok\n"
    expect send(samples("host", 0, [5, 6, -6]))
      == stereo_audio(0, [(100, 1005), (60, 1006), (20, 994)]) + "ok\n"
    expect send("silence host 3 3\n")
      == stereo_audio(3, [(20, 1000), (60, 1000), (100, 1000)]) + "ok\n"
    expect send("duck 1 0 1 0 1\n") == "error late 6\n"
  })
}

test "the attack, the hold and the release each take their own time" {
  with_server(() => {
    set_up(["duck 0.2 5 2 3 4", "open host voice mono 0", "open bed background mono 0"])
    set_up(["pan host 0 1"])
    expect send(samples("bed", 0, [100; 10])) == "ok\n"
    expect left_side_after(samples("host", 0, [6, 6, 0, 0, 0, 0, 0, 0, 0, 0]), 0)
      == [60, 20, 20, 20, 20, 40, 60, 80, 100, 100]
  })
}

test "a muted voice causes no dip, and two that cancel out still do" {
  with_server(() => {
    set_up(["duck 0.5 0 1 0 1", "open a voice mono 0", "open b voice mono 0"])
    set_up(["open bed background mono 0", "volume a 0 0", "volume a 1 1"])
    expect send(concat([samples("a", 0, [900, 900]), samples("b", 0, [0, -900])])) == "ok\nok\n"
    expect send(samples("bed", 0, [100, 100])) == audio(0, [100, 50]) + "ok\n"
  })
}

test "a voice is measured after its volume and before its pan, and isn't rounded first" {
  with_server(() => {
    set_up(["duck 0 32768 1 0 1", "open bed background mono 0", "open host voice stereo 0"])
    set_up(["pan host 0 -1", "volume host 1 1.000001"])
    expect send(samples("bed", 0, [1000; 3])) == "ok\n"
    expect send(samples("host", 0, [0, -32768, 0, -32768, 0, 32767]))
      == audio(0, [1000, 0, 1000]) + "ok\n"
    set_up(["end bed 3", "end host 3"])
    expect_last_reply("finish\n", "done 3 0\n")
  })
}

test "with no settings, music dips to a quarter in 960 frames" {
  with_server(() => {
    set_up(["open host voice mono 0", "open bed background mono 0"])
    expect send(samples("host", 0, [301; 961])) == "ok\n"
    expect send(samples("bed", 0, [4000; 961]))
      .ends_with("(1304,1304) (1301,1301) (1301,1301)\nok\n")
  })
}

test "with no settings, a voice over 300 holds the dip for 14,400 frames, and it lifts in 24,000" {
  with_server(() => {
    set_up(["open host voice mono 0", "open bed background mono 0", "pan host 0 1"])
    expect send(samples("bed", 0, List.filled(40_000, i16(32_000)))) == "ok\n"
    expect left_side_after(samples("host", 0, [300, -300]), 0) == [32_000, 32_000]

    // The dip is 24,000 deep, so it comes back by one in each frame.
    expect left_side_after(samples("host", 2, [301; 960]), 2)
      == List.filled_by(960, i => 32_000 - 25 * (i + 1))
    expect left_side_after("silence host 962 14400\n", 962) == List.filled(14_400, 8000)
    expect left_side_after("silence host 15362 24001\n", 15_362)
      == List.filled_by(24_001, i => min(8001 + i, 32_000))
  })
}

// ## Dipping early

test "the background dips before a voice, and `finish` returns what was held back" {
  with_server(() => {
    set_up(["duck 0.5 300 2 0 2 2", "open bed background mono 0", "open host voice mono 4"])
    expect send(samples("bed", 0, [1000; 8])) == audio(0, [1000, 1000]) + "ok\n"
    expect send(samples("host", 4, [2000])) == audio(2, [750]) + "ok\n"
    set_up(["end bed 8"])
    expect send("end host 5\n") == audio(3, [500, 2500, 750]) + "ok\n"
    expect_last_reply("finish\n", audio(6, [1000, 1000]) + "done 8 0\n")
  })
}

test "a program that opens with speech starts with its music down" {
  with_server(() => {
    set_up(["duck 0.5 300 4 0 2 2", "open bed background mono 0", "open host voice mono 0"])
    expect send(concat([samples("bed", 0, [1000; 8]), samples("host", 0, [2000])])) == "ok\nok\n"
    set_up(["end bed 8"])
    expect send("end host 1\n") == audio(0, [2625, 875, 1000, 1000, 1000, 1000]) + "ok\n"
    expect_last_reply("finish\n", audio(6, [1000, 1000]) + "done 8 0\n")
  })
}
