// How far a track may run ahead of the audio that has been returned.
import server/scenarios
import ../main { with_server }
import ./caller { audio, left_side_after, samples, send, set_up }

with scenarios

test "a track that runs too far ahead waits until the position that it's told" {
  with_server(() => {
    set_up(["open fast effect mono 0", "open slow effect mono 0", "silence fast 0 262143"])
    expect send(samples("fast", 262143, [1])) == "ok\n"
    block = samples("fast", 262144, [2, 3])
    expect send(block) == "wait 2\n"

    // A caller that didn't stop for the reply loses nothing.
    expect send(samples("fast", 262146, [4])) == "error out-of-order 262144\n"
    expect send("end fast 262147\n") == "error out-of-order 262144\n"

    expect send("silence slow 0 1\n") == audio(0, [0]) + "ok\n"
    expect send(block) == "wait 2\n"
    expect send("silence slow 1 1\n") == audio(1, [0]) + "ok\n"
    expect send(block) == "ok\n"
  })
}

test "silence can be declared any distance ahead, but what follows it waits" {
  with_server(() => {
    set_up(["open host effect mono 0", "open outro effect mono 0", "silence outro 0 100000000"])
    expect send(samples("outro", 100_000_000, [1])) == "wait 99737857\n"
  })
}

test "waiting goes by the audio returned, and the largest block that's needed still fits" {
  with_server(() => {
    set_up(["duck 0.25 300 960 14400 24000 96000", "limit 29204 24000 48000"])
    set_up(["open a effect mono 0", "open b effect mono 400000", "silence a 0 1000"])
    expect send("limit 1 1 1\n") == "error late 1000\n"
    expect left_side_after("silence a 1000 199000\n", 0).size == 80_000
    expect send(samples("b", 400_000, [1])) == "wait 137857\n"
    expect left_side_after(samples("a", 200_000, List.filled(131_072, i16(7))), 80_000)
      == List.filled(120_000, 0) + List.filled(11_072, 7)
    expect send(samples("b", 400_000, [1])) == "ok\n"
  })
}
