// These tests run the real main on a simulated network and clock.
import tasks
import server/scenarios { checkpoint, send_sigterm, wait, write_bytes }
import ./scenes/caller { audio, expect_last_reply, samples, send, send_on, set_up, stereo_audio }

pub fn with_server(scenario: fn()) {
  scenarios.run(main, settings: ["--listen", "127.0.0.1:8090"], scenario)
}

// ## Lining tracks up

test "the longest names are told apart by their last character or its case" with scenarios {
  with_server(() => {
    stem = "n".repeat(63)
    for last in ["a", "b", "A"] { set_up(["open {stem}{last} effect mono 0"]) }
    set_up(["end {stem}a 0", "end {stem}A 0"])
    expect send("finish\n") == "error still-open {stem}b\n"
  })
}

// ## Cutting

test "a cut drops the rest of its own track, and ends the mix there" with scenarios {
  with_server(() => {
    set_up(["open a effect mono 0", "open b effect mono 0"])
    expect send(samples("a", 0, [100, 200, 300, 400, 500, 600, 700, 800])) == "ok\n"
    expect send(samples("b", 0, [1000; 3])) == audio(0, [1100, 1200, 1300]) + "ok\n"
    set_up(["cut a 5"])
    expect send("end b 3\n") == audio(3, [400, 500]) + "ok\n"
    expect_last_reply("finish\n", "done 5 0\n")
  })
}

test "a fade that's under way is simply cut off" with scenarios {
  with_server(() => {
    set_up(["open a effect mono 0", "open b effect mono 0", "fade a 2 4 0"])
    expect send(samples("a", 0, [100, 200, 300, 400, 500, 600, 700, 800])) == "ok\n"
    expect send(samples("b", 0, [1000; 3])) == audio(0, [1100, 1200, 1300]) + "ok\n"
    set_up(["cut a 5"])
    expect send("end b 3\n") == audio(3, [300, 250]) + "ok\n"
    expect_last_reply("finish\n", "done 5 0\n")
  })
}

test "speech that's dropped causes no dip, and speech that's kept still does" with scenarios {
  (position, output) = each((4, [1000; 8]), (5, [1000, 1000, 750, 500, 2500, 750, 1000, 1000]))
  with_server(() => {
    set_up(["duck 0.5 300 2 0 2 2", "open bed background mono 0", "open host voice mono 0"])
    expect send(samples("host", 0, [0, 0, 0, 0, 2000, 2000])) == "ok\n"
    set_up(["cut host {position}"])
    expect send(samples("bed", 0, [1000; 8])) == audio(0, output[..6]) + "ok\n"
    set_up(["end bed 8"])
    expect_last_reply("finish\n", audio(6, output[6..]) + "done 8 0\n")
  })
}

test "a peak that's dropped isn't limited or reported" with scenarios {
  with_server(() => {
    set_up(["limit 10000 4 8", "open a effect mono 0", "open b effect mono 0"])
    expect send(samples("a", 0, [8000, 8000, 8000, 8000, 20000])) == "ok\n"
    set_up(["cut a 4", "end b 0"])
    expect_last_reply("finish\n", audio(0, [8000; 4]) + "done 4 0 0 8000\n")
  })
}

test "an overloud sample that's dropped isn't counted as clamped" with scenarios {
  with_server(() => {
    set_up(["open a effect mono 0", "open b effect mono 0", "volume a 0 2", "pan a 0 1"])
    expect send(samples("a", 0, [30000, 30000])) == "ok\n"
    set_up(["cut a 1"])
    expect send("end b 0\n") == stereo_audio(0, [(0, 32767)], clamped: 1) + "ok\n"
    expect_last_reply("finish\n", "done 1 1\n")
  })
}

test "a cut before a track's start withdraws it, and is still its end position" with scenarios {
  with_server(() => {
    set_up(["open a effect mono 0", "open outro effect mono 100"])
    expect send(samples("outro", 100, [5000, 5000])) == "ok\n"
    expect send(samples("a", 0, [1, 2, 3])) == audio(0, [1, 2, 3]) + "ok\n"
    set_up(["cut outro 4"])
    expect send("end a 3\n") == audio(3, [0]) + "ok\n"
    expect_last_reply("finish\n", "done 4 0\n")
  })
}

test "a cut drops silence and frees the name, but can't pass the track" with scenarios {
  with_server(() => {
    set_up(["open a effect mono 0", "open b effect mono 0"])
    expect send(concat([samples("a", 0, [100; 4]), "silence a 4 1000\n"])) == "ok\nok\n"
    expect send("cut a 1005\nend a 2\n") == "error out-of-order 1004\n".repeat(2)
    expect send("cut a 2\ncut a 2\n") == "ok\nerror no-such-track\n"
    set_up(["open a effect mono 2"])
    expect send(samples("a", 2, [7, 8])) == "ok\n"
    set_up(["cut a 4"])
    expect send("end b 0\n") == audio(0, [100, 100, 7, 8]) + "ok\n"
    expect_last_reply("finish\n", "done 4 0\n")
  })
}

test "a cut can't drop what's settled, even if it's still held back" with scenarios {
  with_server(() => {
    set_up(["duck 0.5 300 2 0 2 2", "open a effect mono 0", "open b effect mono 4"])
    expect send(samples("a", 0, [1, 2, 3, 4, 5, 6])) == audio(0, [1, 2]) + "ok\n"
    for position in 0..4 { expect send("cut a {position}\n") == "error late 4\n" }
    set_up(["cut a 4", "end b 4"])
    expect_last_reply("finish\n", audio(2, [3, 4]) + "done 4 0\n")
  })
}

test "a track that hasn't begun can be withdrawn at a position that's settled" with scenarios {
  start = each(3, 100)
  with_server(() => {
    set_up(["open a effect mono 0", "open outro effect mono {start}"])
    expect send(samples("outro", start, [5000, 5000])) == "ok\n"
    expect send(samples("a", 0, [1, 2, 3])) == audio(0, [1, 2, 3]) + "ok\n"
    set_up(["cut outro 0"])
    expect send(samples("a", 3, [4])) == audio(3, [4]) + "ok\n"
    expect_last_reply("end a 4\nfinish\n", "ok\ndone 4 0\n")
  })
}

test "a cut can't leave the output longer than every track" with scenarios {
  with_server(() => {
    set_up(["open a effect mono 0", "open outro effect mono 3"])
    expect send("end a 0\n") == audio(0, [0, 0, 0]) + "ok\n"
    expect send("cut outro 2\n") == "error late 3\n"
    expect_last_reply("cut outro 3\nfinish\n", "ok\ndone 3 0\n")
  })
}

test "the longest silence can be cut, and the mix stops waiting for a cut track" with scenarios {
  with_server(() => {
    set_up(["open a effect mono 0", "open b effect mono 0", "silence a 0 1000000000000", "cut a 2"])
    expect send("cut b 0\n") == audio(0, [0, 0]) + "ok\n"
    expect_last_reply("finish\n", "done 2 0\n")
  })
}

// ## Reusing a name

// With the mix held at 0, a clip supplies frames 0 to 3 and ends, and a new one opens at `start`.
fn reopen_clip_at(start: Int) {
  set_up(["open hold effect mono 0", "open clip effect mono 0"])
  expect send(samples("clip", 0, [1000; 4])) == "ok\n"
  set_up(["end clip 4", "open clip effect mono {start}"])
}

test "what's meant for an ended clip is refused, and the next clip is left alone" with scenarios {
  with_server(() => {
    reopen_clip_at(4)
    for line in ["fade clip 2 2 0", "volume clip 0 0", "pan clip 3 1", "cut clip 2"] {
      expect send("{line}\n") == "error name-reused\n"
    }

    set_up(["volume clip 4 0.5"])
    expect send(samples("clip", 4, [1000; 4])) == "ok\n"
    set_up(["end clip 8"])
    expect send("end hold 0\n") == audio(0, [1000, 1000, 1000, 1000, 500, 500, 500, 500]) + "ok\n"
    expect_last_reply("finish\n", "done 8 0\n")
  })
}

test "an instruction may come before START, where no track had that name" with scenarios {
  with_server(() => {
    reopen_clip_at(6)
    set_up(["volume clip 4 0.5"])
    expect send(samples("clip", 6, [1000; 2])) == "ok\n"
    set_up(["end clip 8", "open other effect mono 8", "volume other 0 0.25"])
    expect send(samples("other", 8, [1000])) == "ok\n"
    set_up(["end other 9"])
    expect send("end hold 0\n") == audio(0, [1000, 1000, 1000, 1000, 0, 0, 500, 500, 250]) + "ok\n"
    expect_last_reply("finish\n", "done 9 0\n")
  })
}

test "where two tracks with one name overlap, the open one takes the command" with scenarios {
  with_server(() => {
    reopen_clip_at(2)
    expect send("volume clip 1 0\n") == "error name-reused\n"
    set_up(["volume clip 2 0.5"])
    expect send(samples("clip", 2, [1000; 4])) == "ok\n"
    set_up(["end clip 6"])
    expect send("end hold 0\n") == audio(0, [1000, 1000, 1500, 1500, 500, 500]) + "ok\n"
    expect_last_reply("finish\n", "done 6 0\n")
  })
}

test "at a settled position, a reused name's fade is late and its cut withdraws it" with scenarios {
  with_server(() => {
    reopen_clip_at(6)
    expect send(samples("clip", 6, [1000; 2])) == "ok\n"
    expect send("silence hold 0 2\n") == audio(0, [1000, 1000]) + "ok\n"
    expect send("fade clip 1 2 0\nfade clip 2 2 0\n") == "error late 2\nerror name-reused\n"
    set_up(["cut clip 0"])
    expect send("end hold 2\n") == audio(2, [1000, 1000]) + "ok\n"
    expect_last_reply("finish\n", "done 4 0\n")
  })
}

test "a reused name is checked before the room for changes" with scenarios {
  command = each("volume", "pan")
  with_server(() => {
    reopen_clip_at(4)
    expect send("{command} clip 4 1\n".repeat(4096)) == "ok\n".repeat(4096)
    expect send("{command} clip 3 1\n") == "error name-reused\n"
    expect send("{command} clip 4 1\n") == "error too-many-changes\n"
  })
}

test "every earlier track with the name counts, up to where it was ended or cut" with scenarios {
  with_server(() => {
    reopen_clip_at(4)
    set_up(["silence clip 4 5", "cut clip 6", "open clip effect mono 0", "end clip 0"])
    expect send("volume clip 0 1\n") == "error no-such-track\n"
    set_up(["open clip effect mono 1", "end clip 1", "open clip effect mono 20"])
    for at in 0..6 { expect send("volume clip {at} 1\n") == "error name-reused\n" }
    set_up(["volume clip 6 1", "cut clip 6"])
  })
}

// ## Connections

test "callers that mix at the same time never hear each other" with scenarios {
  with_server(() => {
    replies = simulate(only: [], () => tasks.map_index(3, i => {
      _ = send_on("caller-{i}", "open a voice mono 0\n")
      send_on("caller-{i}", samples("a", 0, [i16(i)]))
    }))

    for i, reply in replies { expect reply == audio(0, [i]) + "ok\n" }
  })
}

test "a caller that drops out in the middle of a block leaves nothing behind" with scenarios {
  with_server(() => {
    expect send("open a voice mono 0\nsamples a 0 4\nxy") == "ok\n"
    scenarios.close("caller")
    expect_last_reply("finish\n", "done 0 0\n")
  })
}

test "a caller may pause for minutes, but not forever" with scenarios {
  with_server(() => {
    expect send("open a effect mono 0\n") == "ok\n"
    wait(9m)
    expect send("end a 0\n") == "ok\n"
    wait(11m)
    expect_last_reply("", "error idle\n")
  })
}

test "a caller may stall for most of a minute in the middle of a block" with scenarios {
  with_server(() => {
    expect send("open a effect mono 0\nsamples a 0 2\nx") == "ok\n"
    wait(55s)
    expect send([0]) == audio(0, [120]) + "ok\n"
  })
}

test "a caller that stalls in the middle of a block is dropped sooner" with scenarios {
  with_server(() => {
    expect send("open a voice mono 0\nsamples a 0 4\nxy") == "ok\n"
    wait(2m)
    expect_last_reply("", "error idle\n")
  })
}

// main takes as many callers as its memory allows, and a scene's has no limit.
fn serve_two_callers() -> u8 {
  has_listened = listener.serve(
    "127.0.0.1",
    8090,
    listener.Options { ..talk.options, max_connections: 2 },
    _ => {},
    connection => talk.handle_connection(edit connection),
    talk.send_goodbye,
  )
  if has_listened { 0 } else { 1 }
}

test "a caller is told when the server is full, and the mixes under way carry on" with scenarios {
  scenarios.run(serve_two_callers, () => {
    for name in ["first", "second"] { expect send_on(name, "open a effect mono 0\n") == "ok\n" }

    // A mix that has paused doesn't lose its place to a newcomer.
    wait(5m)
    expect_last_reply("open a effect mono 0\n", "error full\n")
    for name in ["first", "second"] {
      expect send_on(name, "end a 0\nfinish\n") == "ok\ndone 0 0\n"
    }

    expect_last_reply("finish\n", "done 0 0\n")
  })
}

test "a full server gives a newcomer the place of a caller that has sent nothing" with scenarios {
  scenarios.run(serve_two_callers, () => {
    expect send_on("mixing", "open a effect mono 0\n") == "ok\n"
    expect send("") == ""
    wait(6s)
    expect send_on("newcomer", "open a effect mono 0\n") == "ok\n"
    expect_last_reply("", "error full\n")
    expect send_on("mixing", "end a 0\n") == "ok\n"
  })
}

test "a caller may leave its audio unread for most of a minute, but no longer" with scenarios {
  (pause, is_kept) = each((50s, true), (70s, false))
  with_server(() => {
    _ = write_bytes("caller", "open a effect mono 100000\nend a 100000\nfinish\n", 0s)
    wait(pause)
    reply = write_bytes("caller", "", 1s)
    expect reply.bytes().ends_with("done 100000 0\n") == is_kept
  })
}

test "a shutdown tells an idle caller, and doesn't wait for it" with scenarios {
  with_server(() => {
    expect send("open a effect mono 0\n") == "ok\n"
    since = checkpoint()
    send_sigterm()
    expect since.exit_codes() == [0]
    expect checkpoint().at - since.at < 1000
    expect_last_reply("", "error shutting-down\n")
  })
}

test "a shutdown tells a caller that's in the middle of a command" with scenarios {
  unfinished = each("end a", "samples a 0 4\nxy")
  with_server(() => {
    expect send("open a effect mono 0\n{unfinished}") == "ok\n"
    since = checkpoint()
    send_sigterm()
    expect since.exit_codes() == [0]
    expect checkpoint().at - since.at <= 4000
    expect_last_reply("", "error shutting-down\n")
  })
}
