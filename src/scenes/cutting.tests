// What a `cut` drops and keeps, and when it's refused.
import server/scenarios
import ../main { with_server }
import ./caller { audio, expect_last_reply, samples, send, set_up, stereo_audio }

with scenarios

test "a cut drops the rest of its own track, and ends the mix there" {
  with_server(() => {
    set_up(["open a effect mono 0", "open b effect mono 0"])
    expect send(samples("a", 0, [100, 200, 300, 400, 500, 600, 700, 800])) == "ok\n"
    expect send(samples("b", 0, [1000; 3])) == audio(0, [1100, 1200, 1300]) + "ok\n"
    set_up(["cut a 5"])
    expect send("end b 3\n") == audio(3, [400, 500]) + "ok\n"
    expect_last_reply("finish\n", "done 5 0\n")
  })
}

test "a fade that's under way is simply cut off" {
  with_server(() => {
    set_up(["open a effect mono 0", "open b effect mono 0", "fade a 2 4 0"])
    expect send(samples("a", 0, [100, 200, 300, 400, 500, 600, 700, 800])) == "ok\n"
    expect send(samples("b", 0, [1000; 3])) == audio(0, [1100, 1200, 1300]) + "ok\n"
    set_up(["cut a 5"])
    expect send("end b 3\n") == audio(3, [300, 250]) + "ok\n"
    expect_last_reply("finish\n", "done 5 0\n")
  })
}

test "speech that's dropped causes no dip, and speech that's kept still does" {
  (position, output) = each((4, [1000; 8]), (5, [1000, 1000, 750, 500, 2500, 750, 1000, 1000]))
  with_server(() => {
    set_up(["duck 0.5 300 2 0 2 2", "open bed background mono 0", "open host voice mono 0"])
    expect send(samples("host", 0, [0, 0, 0, 0, 2000, 2000])) == "ok\n"
    set_up(["cut host {position}"])
    expect send(samples("bed", 0, [1000; 8])) == audio(0, output[..6]) + "ok\n"
    set_up(["end bed 8"])
    expect_last_reply("finish\n", audio(6, output[6..]) + "done 8 0\n")
  })
}

test "a peak that's dropped isn't limited or reported" {
  with_server(() => {
    set_up(["limit 10000 4 8", "open a effect mono 0", "open b effect mono 0"])
    expect send(samples("a", 0, [8000, 8000, 8000, 8000, 20000])) == "ok\n"
    set_up(["cut a 4", "end b 0"])
    expect_last_reply("finish\n", audio(0, [8000; 4]) + "done 4 0 0 8000\n")
  })
}

test "an overloud sample that's dropped isn't counted as clamped" {
  with_server(() => {
    set_up(["open a effect mono 0", "open b effect mono 0", "volume a 0 2", "pan a 0 1"])
    expect send(samples("a", 0, [30000, 30000])) == "ok\n"
    set_up(["cut a 1"])
    expect send("end b 0\n") == stereo_audio(0, [(0, 32767)], clamped: 1) + "ok\n"
    expect_last_reply("finish\n", "done 1 1\n")
  })
}

test "a cut before a track's start withdraws it, and is still its end position" {
  with_server(() => {
    set_up(["open a effect mono 0", "open outro effect mono 100"])
    expect send(samples("outro", 100, [5000, 5000])) == "ok\n"
    expect send(samples("a", 0, [1, 2, 3])) == audio(0, [1, 2, 3]) + "ok\n"
    set_up(["cut outro 4"])
    expect send("end a 3\n") == audio(3, [0]) + "ok\n"
    expect_last_reply("finish\n", "done 4 0\n")
  })
}

test "a cut drops silence and frees the name, but can't pass the track" {
  with_server(() => {
    set_up(["open a effect mono 0", "open b effect mono 0"])
    expect send(concat([samples("a", 0, [100; 4]), "silence a 4 1000\n"])) == "ok\nok\n"
    expect send("cut a 1005\nend a 2\n") == "error out-of-order 1004\n".repeat(2)
    expect send("cut a 2\ncut a 2\n") == "ok\nerror no-such-track\n"
    set_up(["open a effect mono 2"])
    expect send(samples("a", 2, [7, 8])) == "ok\n"
    set_up(["cut a 4"])
    expect send("end b 0\n") == audio(0, [100, 100, 7, 8]) + "ok\n"
    expect_last_reply("finish\n", "done 4 0\n")
  })
}

test "a cut can't drop what's settled, even if it's still held back" {
  with_server(() => {
    set_up(["duck 0.5 300 2 0 2 2", "open a effect mono 0", "open b effect mono 4"])
    expect send(samples("a", 0, [1, 2, 3, 4, 5, 6])) == audio(0, [1, 2]) + "ok\n"
    for position in 0..4 { expect send("cut a {position}\n") == "error late 4\n" }
    set_up(["cut a 4", "end b 4"])
    expect_last_reply("finish\n", audio(2, [3, 4]) + "done 4 0\n")
  })
}

test "a track that hasn't begun can be withdrawn at a position that's settled" {
  start = each(3, 100)
  with_server(() => {
    set_up(["open a effect mono 0", "open outro effect mono {start}"])
    expect send(samples("outro", start, [5000, 5000])) == "ok\n"
    expect send(samples("a", 0, [1, 2, 3])) == audio(0, [1, 2, 3]) + "ok\n"
    set_up(["cut outro 0"])
    expect send(samples("a", 3, [4])) == audio(3, [4]) + "ok\n"
    expect_last_reply("end a 4\nfinish\n", "ok\ndone 4 0\n")
  })
}

test "a cut can't leave the output longer than every track" {
  with_server(() => {
    set_up(["open a effect mono 0", "open outro effect mono 3"])
    expect send("end a 0\n") == audio(0, [0, 0, 0]) + "ok\n"
    expect send("cut outro 2\n") == "error late 3\n"
    expect_last_reply("cut outro 3\nfinish\n", "ok\ndone 3 0\n")
  })
}

test "the longest silence can be cut, and the mix stops waiting for a cut track" {
  with_server(() => {
    set_up(["open a effect mono 0", "open b effect mono 0", "silence a 0 1000000000000", "cut a 2"])
    expect send("cut b 0\n") == audio(0, [0, 0]) + "ok\n"
    expect_last_reply("finish\n", "done 2 0\n")
  })
}
