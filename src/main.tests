// These tests run the real main on a simulated network and clock.
import tasks
import server/scenarios { checkpoint, send_sigterm, wait, write_bytes }
import ./scenes/caller {
  audio, expect_last_reply, left_side_after, samples, send, send_on, set_up, stereo_audio,
}

pub fn with_server(scenario: fn()) {
  scenarios.run(main, settings: ["--listen", "127.0.0.1:8090"], scenario)
}

// ## Lining tracks up

test "a stretch is returned once every open track has covered it" with scenarios {
  with_server(() => {
    expect send("open a effect mono 0\nopen b effect mono 0\nsilence a 0 3\n") == "ok\nok\nok\n"
    expect send("silence b 0 2\n") == audio(0, [0, 0]) + "ok\n"
    expect send("silence b 2 2\n") == audio(2, [0]) + "ok\n"
    expect send("end b 4\n") == "ok\n"
    expect send("finish\n") == "error still-open a\n"
    expect send("end a 3\n") == audio(3, [0]) + "ok\n"
    expect_last_reply("finish\n", "done 4 0\n")
  })
}

test "a long stretch comes in blocks of 8,192 frames, and all before the reply" with scenarios {
  with_server(() => {
    expect send("open a effect mono 16385\n")
      == audio(0, [0; 8192]) + audio(8192, [0; 8192]) + audio(16384, [0]) + "ok\n"
    set_up(["end a 16385"])
    expect_last_reply("finish\n", "done 16385 0\n")
  })
}

test "a mix with no tracks is empty" with scenarios {
  with_server(() => expect_last_reply("finish\n", "done 0 0\n"))
}

test "a track can join at any position that hasn't been mixed" with scenarios {
  with_server(() => {
    expect send("open a effect mono 1\n") == audio(0, [0]) + "ok\n"
    expect send("open b effect mono 0\n") == "error late 1\n"
    expect send("open a effect mono 1\n") == "error name-taken\n"
    expect send("end a 1\nopen a effect mono 2\n") == "ok\n" + audio(1, [0]) + "ok\n"
  })
}

test "an empty track holds the mix while the others are opened" with scenarios {
  with_server(() => {
    set_up(["open hold effect mono 0", "open host voice mono 2", "open music background mono 1"])
    set_up(["duck 0.25 300 960 14400 24000"])
    expect send("end hold 0\n") == audio(0, [0]) + "ok\n"
  })
}

test "a gap, an overlap and a misplaced end are refused" with scenarios {
  with_server(() => {
    expect send("open a effect mono 0\nopen b effect mono 5\n") == "ok\nok\n"
    for line in ["silence b 6 1\n", "silence b 4 2\n", "end b 4\n", "end b 6\n"] {
      expect send(line) == "error out-of-order 5\n"
    }

    expect send("silence c 0 1\nend c 0\n") == "error no-such-track\n".repeat(2)
    expect send("silence b 5 999999999996\n") == "error too-long\n"
    expect send("silence b 5 999999999995\n") == "ok\n"
  })
}

test "a mix has room for 32 tracks" with scenarios {
  with_server(() => {
    for i in 0..32 { expect send("open t{i} effect mono 0\n") == "ok\n" }
    expect send("open extra effect mono 0\n") == "error too-many-tracks\n"
    expect send("end t0 0\nopen extra effect mono 0\n") == "ok\nok\n"
  })
}

test "the longest names are told apart by their last character or its case" with scenarios {
  with_server(() => {
    stem = "n".repeat(63)
    for last in ["a", "b", "A"] { set_up(["open {stem}{last} effect mono 0"]) }
    set_up(["end {stem}a 0", "end {stem}A 0"])
    expect send("finish\n") == "error still-open {stem}b\n"
  })
}

// ## Samples

test "a refused block's bytes aren't taken for commands" with scenarios {
  with_server(() => {
    set_up(["open a effect stereo 0"])
    expect send("samples b 0 8\nend a 0\n") == "error no-such-track\n"
    expect send("samples a 1 8\nend a 0\n") == "error out-of-order 0\n"
    expect send("samples a 0 10\nend a 0\n\n\n") == "error partial-frame\n"
    expect send(samples("a", 0, [1, 2])) == stereo_audio(0, [(1, 2)]) + "ok\n"
  })
}

test "a block may arrive a byte at a time" with scenarios {
  with_server(() => {
    set_up(["open a effect mono 0"])
    expect samples("a", 0, [-2, 10]).map(byte => send([byte])).join("")
      == audio(0, [-2, 10]) + "ok\n"
  })
}

test "an ended track keeps its place until it has been mixed" with scenarios {
  with_server(() => {
    set_up(["open slow effect mono 0"])
    for _ in 0..31 { set_up(["open clip effect mono 1", "end clip 1"]) }
    expect send("open clip effect mono 1\n") == "error too-many-tracks\n"
    expect send("silence slow 0 1\nopen clip effect mono 1\n") == audio(0, [0]) + "ok\nok\n"
  })
}

// ## Instructions

test "a track has room for 4,096 pending volumes, and as many pans" with scenarios {
  with_server(() => {
    set_up(["open a effect mono 0"])
    for command in ["volume", "pan"] {
      expect send("{command} a 9 1\n".repeat(4097))
        == "ok\n".repeat(4096) + "error too-many-changes\n"
    }
  })
}

// ## Levels with many digits

test "a level's range is checked after it's rounded" with scenarios {
  line = each(
    "volume a 0 4.0000005",
    "volume a 0 -0.0000005",
    "pan a 0 -1.0000005",
    "volume a 0 nan",
    "volume a 0 inf",
  )
  with_server(() => {
    set_up(["open a effect mono 0", "volume a 0 4.0000004", "volume a 0 -1e-17"])
    set_up(["pan a 0 1.0000000000000002", "fade a 0 1 0.0000001"])
    expect_last_reply("{line}\n", "error bad-command\n")
  })
}

// ## Dipping early

test "tracks and changes give up their places once they're settled" with scenarios {
  with_server(() => {
    set_up(["duck 0.5 300 1 0 1 100", "open slow effect mono 0"])
    for _ in 0..31 { set_up(["open clip effect mono 1", "end clip 1"]) }
    expect send("open clip effect mono 1\n") == "error too-many-tracks\n"
    expect send("pan slow 0 1\n".repeat(4097)) == "ok\n".repeat(4096) + "error too-many-changes\n"
    set_up(["silence slow 0 1", "open clip effect mono 1", "pan slow 1 0"])
    expect send("pan slow 0 0\n") == "error late 1\n"
  })
}

// ## Cutting

test "a cut drops the rest of its own track, and ends the mix there" with scenarios {
  with_server(() => {
    set_up(["open a effect mono 0", "open b effect mono 0"])
    expect send(samples("a", 0, [100, 200, 300, 400, 500, 600, 700, 800])) == "ok\n"
    expect send(samples("b", 0, [1000; 3])) == audio(0, [1100, 1200, 1300]) + "ok\n"
    set_up(["cut a 5"])
    expect send("end b 3\n") == audio(3, [400, 500]) + "ok\n"
    expect_last_reply("finish\n", "done 5 0\n")
  })
}

test "a fade that's under way is simply cut off" with scenarios {
  with_server(() => {
    set_up(["open a effect mono 0", "open b effect mono 0", "fade a 2 4 0"])
    expect send(samples("a", 0, [100, 200, 300, 400, 500, 600, 700, 800])) == "ok\n"
    expect send(samples("b", 0, [1000; 3])) == audio(0, [1100, 1200, 1300]) + "ok\n"
    set_up(["cut a 5"])
    expect send("end b 3\n") == audio(3, [300, 250]) + "ok\n"
    expect_last_reply("finish\n", "done 5 0\n")
  })
}

test "speech that's dropped causes no dip, and speech that's kept still does" with scenarios {
  (position, output) = each((4, [1000; 8]), (5, [1000, 1000, 750, 500, 2500, 750, 1000, 1000]))
  with_server(() => {
    set_up(["duck 0.5 300 2 0 2 2", "open bed background mono 0", "open host voice mono 0"])
    expect send(samples("host", 0, [0, 0, 0, 0, 2000, 2000])) == "ok\n"
    set_up(["cut host {position}"])
    expect send(samples("bed", 0, [1000; 8])) == audio(0, output[..6]) + "ok\n"
    set_up(["end bed 8"])
    expect_last_reply("finish\n", audio(6, output[6..]) + "done 8 0\n")
  })
}

test "a peak that's dropped isn't limited or reported" with scenarios {
  with_server(() => {
    set_up(["limit 10000 4 8", "open a effect mono 0", "open b effect mono 0"])
    expect send(samples("a", 0, [8000, 8000, 8000, 8000, 20000])) == "ok\n"
    set_up(["cut a 4", "end b 0"])
    expect_last_reply("finish\n", audio(0, [8000; 4]) + "done 4 0 0 8000\n")
  })
}

test "an overloud sample that's dropped isn't counted as clamped" with scenarios {
  with_server(() => {
    set_up(["open a effect mono 0", "open b effect mono 0", "volume a 0 2", "pan a 0 1"])
    expect send(samples("a", 0, [30000, 30000])) == "ok\n"
    set_up(["cut a 1"])
    expect send("end b 0\n") == stereo_audio(0, [(0, 32767)], clamped: 1) + "ok\n"
    expect_last_reply("finish\n", "done 1 1\n")
  })
}

test "a cut before a track's start withdraws it, and is still its end position" with scenarios {
  with_server(() => {
    set_up(["open a effect mono 0", "open outro effect mono 100"])
    expect send(samples("outro", 100, [5000, 5000])) == "ok\n"
    expect send(samples("a", 0, [1, 2, 3])) == audio(0, [1, 2, 3]) + "ok\n"
    set_up(["cut outro 4"])
    expect send("end a 3\n") == audio(3, [0]) + "ok\n"
    expect_last_reply("finish\n", "done 4 0\n")
  })
}

test "a cut drops silence and frees the name, but can't pass the track" with scenarios {
  with_server(() => {
    set_up(["open a effect mono 0", "open b effect mono 0"])
    expect send(concat([samples("a", 0, [100; 4]), "silence a 4 1000\n"])) == "ok\nok\n"
    expect send("cut a 1005\nend a 2\n") == "error out-of-order 1004\n".repeat(2)
    expect send("cut a 2\ncut a 2\n") == "ok\nerror no-such-track\n"
    set_up(["open a effect mono 2"])
    expect send(samples("a", 2, [7, 8])) == "ok\n"
    set_up(["cut a 4"])
    expect send("end b 0\n") == audio(0, [100, 100, 7, 8]) + "ok\n"
    expect_last_reply("finish\n", "done 4 0\n")
  })
}

test "a cut can't drop what's settled, even if it's still held back" with scenarios {
  with_server(() => {
    set_up(["duck 0.5 300 2 0 2 2", "open a effect mono 0", "open b effect mono 4"])
    expect send(samples("a", 0, [1, 2, 3, 4, 5, 6])) == audio(0, [1, 2]) + "ok\n"
    for position in 0..4 { expect send("cut a {position}\n") == "error late 4\n" }
    set_up(["cut a 4", "end b 4"])
    expect_last_reply("finish\n", audio(2, [3, 4]) + "done 4 0\n")
  })
}

test "a track that hasn't begun can be withdrawn at a position that's settled" with scenarios {
  start = each(3, 100)
  with_server(() => {
    set_up(["open a effect mono 0", "open outro effect mono {start}"])
    expect send(samples("outro", start, [5000, 5000])) == "ok\n"
    expect send(samples("a", 0, [1, 2, 3])) == audio(0, [1, 2, 3]) + "ok\n"
    set_up(["cut outro 0"])
    expect send(samples("a", 3, [4])) == audio(3, [4]) + "ok\n"
    expect_last_reply("end a 4\nfinish\n", "ok\ndone 4 0\n")
  })
}

test "a cut can't leave the output longer than every track" with scenarios {
  with_server(() => {
    set_up(["open a effect mono 0", "open outro effect mono 3"])
    expect send("end a 0\n") == audio(0, [0, 0, 0]) + "ok\n"
    expect send("cut outro 2\n") == "error late 3\n"
    expect_last_reply("cut outro 3\nfinish\n", "ok\ndone 3 0\n")
  })
}

test "the longest silence can be cut, and the mix stops waiting for a cut track" with scenarios {
  with_server(() => {
    set_up(["open a effect mono 0", "open b effect mono 0", "silence a 0 1000000000000", "cut a 2"])
    expect send("cut b 0\n") == audio(0, [0, 0]) + "ok\n"
    expect_last_reply("finish\n", "done 2 0\n")
  })
}

test "a badly written cut closes the connection" with scenarios {
  line = each("cut a", "cut a -1", "cut a 0 0", "cut a 1000000000001")
  with_server(() => {
    set_up(["open a effect mono 0"])
    expect_last_reply("{line}\n", "error bad-command\n")
  })
}

// ## Reusing a name

// With the mix held at 0, a clip supplies frames 0 to 3 and ends, and a new one opens at `start`.
fn reopen_clip_at(start: Int) {
  set_up(["open hold effect mono 0", "open clip effect mono 0"])
  expect send(samples("clip", 0, [1000; 4])) == "ok\n"
  set_up(["end clip 4", "open clip effect mono {start}"])
}

test "what's meant for an ended clip is refused, and the next clip is left alone" with scenarios {
  with_server(() => {
    reopen_clip_at(4)
    for line in ["fade clip 2 2 0", "volume clip 0 0", "pan clip 3 1", "cut clip 2"] {
      expect send("{line}\n") == "error name-reused\n"
    }

    set_up(["volume clip 4 0.5"])
    expect send(samples("clip", 4, [1000; 4])) == "ok\n"
    set_up(["end clip 8"])
    expect send("end hold 0\n") == audio(0, [1000, 1000, 1000, 1000, 500, 500, 500, 500]) + "ok\n"
    expect_last_reply("finish\n", "done 8 0\n")
  })
}

test "an instruction may come before START, where no track had that name" with scenarios {
  with_server(() => {
    reopen_clip_at(6)
    set_up(["volume clip 4 0.5"])
    expect send(samples("clip", 6, [1000; 2])) == "ok\n"
    set_up(["end clip 8", "open other effect mono 8", "volume other 0 0.25"])
    expect send(samples("other", 8, [1000])) == "ok\n"
    set_up(["end other 9"])
    expect send("end hold 0\n") == audio(0, [1000, 1000, 1000, 1000, 0, 0, 500, 500, 250]) + "ok\n"
    expect_last_reply("finish\n", "done 9 0\n")
  })
}

test "where two tracks with one name overlap, the open one takes the command" with scenarios {
  with_server(() => {
    reopen_clip_at(2)
    expect send("volume clip 1 0\n") == "error name-reused\n"
    set_up(["volume clip 2 0.5"])
    expect send(samples("clip", 2, [1000; 4])) == "ok\n"
    set_up(["end clip 6"])
    expect send("end hold 0\n") == audio(0, [1000, 1000, 1500, 1500, 500, 500]) + "ok\n"
    expect_last_reply("finish\n", "done 6 0\n")
  })
}

test "at a settled position, a reused name's fade is late and its cut withdraws it" with scenarios {
  with_server(() => {
    reopen_clip_at(6)
    expect send(samples("clip", 6, [1000; 2])) == "ok\n"
    expect send("silence hold 0 2\n") == audio(0, [1000, 1000]) + "ok\n"
    expect send("fade clip 1 2 0\nfade clip 2 2 0\n") == "error late 2\nerror name-reused\n"
    set_up(["cut clip 0"])
    expect send("end hold 2\n") == audio(2, [1000, 1000]) + "ok\n"
    expect_last_reply("finish\n", "done 4 0\n")
  })
}

test "a reused name is checked before the room for changes" with scenarios {
  command = each("volume", "pan")
  with_server(() => {
    reopen_clip_at(4)
    expect send("{command} clip 4 1\n".repeat(4096)) == "ok\n".repeat(4096)
    expect send("{command} clip 3 1\n") == "error name-reused\n"
    expect send("{command} clip 4 1\n") == "error too-many-changes\n"
  })
}

test "every earlier track with the name counts, up to where it was ended or cut" with scenarios {
  with_server(() => {
    reopen_clip_at(4)
    set_up(["silence clip 4 5", "cut clip 6", "open clip effect mono 0", "end clip 0"])
    expect send("volume clip 0 1\n") == "error no-such-track\n"
    set_up(["open clip effect mono 1", "end clip 1", "open clip effect mono 20"])
    for at in 0..6 { expect send("volume clip {at} 1\n") == "error name-reused\n" }
    set_up(["volume clip 6 1", "cut clip 6"])
  })
}

// ## Waiting

test "a track that runs too far ahead waits until the position that it's told" with scenarios {
  with_server(() => {
    set_up(["open fast effect mono 0", "open slow effect mono 0", "silence fast 0 262143"])
    expect send(samples("fast", 262143, [1])) == "ok\n"
    block = samples("fast", 262144, [2, 3])
    expect send(block) == "wait 2\n"

    // A caller that didn't stop for the reply loses nothing.
    expect send(samples("fast", 262146, [4])) == "error out-of-order 262144\n"
    expect send("end fast 262147\n") == "error out-of-order 262144\n"

    expect send("silence slow 0 1\n") == audio(0, [0]) + "ok\n"
    expect send(block) == "wait 2\n"
    expect send("silence slow 1 1\n") == audio(1, [0]) + "ok\n"
    expect send(block) == "ok\n"
  })
}

test "silence can be declared any distance ahead, but what follows it waits" with scenarios {
  with_server(() => {
    set_up(["open host effect mono 0", "open outro effect mono 0", "silence outro 0 100000000"])
    expect send(samples("outro", 100_000_000, [1])) == "wait 99737857\n"
  })
}

test "waiting goes by the audio returned, and the largest block that's needed still fits"
    with scenarios {
  with_server(() => {
    set_up(["duck 0.25 300 960 14400 24000 96000", "limit 29204 24000 48000"])
    set_up(["open a effect mono 0", "open b effect mono 400000", "silence a 0 1000"])
    expect send("limit 1 1 1\n") == "error late 1000\n"
    expect left_side_after("silence a 1000 199000\n", 0).size == 80_000
    expect send(samples("b", 400_000, [1])) == "wait 137857\n"
    expect left_side_after(samples("a", 200_000, List.filled(131_072, i16(7))), 80_000)
      == List.filled(120_000, 0) + List.filled(11_072, 7)
    expect send(samples("b", 400_000, [1])) == "ok\n"
  })
}

// ## Connections

test "callers that mix at the same time never hear each other" with scenarios {
  with_server(() => {
    replies = simulate(only: [], () => tasks.map_index(3, i => {
      _ = send_on("caller-{i}", "open a voice mono 0\n")
      send_on("caller-{i}", samples("a", 0, [i16(i)]))
    }))

    for i, reply in replies { expect reply == audio(0, [i]) + "ok\n" }
  })
}

test "a caller that drops out in the middle of a block leaves nothing behind" with scenarios {
  with_server(() => {
    expect send("open a voice mono 0\nsamples a 0 4\nxy") == "ok\n"
    scenarios.close("caller")
    expect_last_reply("finish\n", "done 0 0\n")
  })
}

test "a bad line closes the connection" with scenarios {
  line = each(
    "",
    "play",
    "open a",
    "open a effect quad 0",
    "samples a 0 262145",
    "volume a 0 4.000001",
    "volume a 0 -0.5",
    "pan a 0 1.5",
    "open a drums mono 0",
    "duck 1.5 0 1 0 1",
    "duck 0.5 0 0 0 1",
    "duck 0.5 300 2 0 2 96001",
    "duck 0.5 300 2 0 2 2 2",
    "limit 0 1 1",
    "limit 32768 1 1",
    "limit 1 0 1",
    "limit 1 24001 1",
    "limit 1 1 0",
    "limit 1 1 1000001",
    "limit 1 1",
    "fade a 0 1 4.0000005",
    "open a! effect mono 0",
    "open a effect mono -1",
    "end a 1000000000001",
    "x".repeat(300),
  )
  with_server(() => expect_last_reply("{line}\nfinish\n", "error bad-command\n"))
}

test "a caller may pause for minutes, but not forever" with scenarios {
  with_server(() => {
    expect send("open a effect mono 0\n") == "ok\n"
    wait(9m)
    expect send("end a 0\n") == "ok\n"
    wait(11m)
    expect_last_reply("", "error idle\n")
  })
}

test "a caller may stall for most of a minute in the middle of a block" with scenarios {
  with_server(() => {
    expect send("open a effect mono 0\nsamples a 0 2\nx") == "ok\n"
    wait(55s)
    expect send([0]) == audio(0, [120]) + "ok\n"
  })
}

test "a caller that stalls in the middle of a block is dropped sooner" with scenarios {
  with_server(() => {
    expect send("open a voice mono 0\nsamples a 0 4\nxy") == "ok\n"
    wait(2m)
    expect_last_reply("", "error idle\n")
  })
}

// main takes as many callers as its memory allows, and a scene's has no limit.
fn serve_two_callers() -> u8 {
  has_listened = listener.serve(
    "127.0.0.1",
    8090,
    listener.Options { ..talk.options, max_connections: 2 },
    _ => {},
    connection => talk.handle_connection(edit connection),
    talk.send_goodbye,
  )
  if has_listened { 0 } else { 1 }
}

test "a caller is told when the server is full, and the mixes under way carry on" with scenarios {
  scenarios.run(serve_two_callers, () => {
    for name in ["first", "second"] { expect send_on(name, "open a effect mono 0\n") == "ok\n" }

    // A mix that has paused doesn't lose its place to a newcomer.
    wait(5m)
    expect_last_reply("open a effect mono 0\n", "error full\n")
    for name in ["first", "second"] {
      expect send_on(name, "end a 0\nfinish\n") == "ok\ndone 0 0\n"
    }

    expect_last_reply("finish\n", "done 0 0\n")
  })
}

test "a full server gives a newcomer the place of a caller that has sent nothing" with scenarios {
  scenarios.run(serve_two_callers, () => {
    expect send_on("mixing", "open a effect mono 0\n") == "ok\n"
    expect send("") == ""
    wait(6s)
    expect send_on("newcomer", "open a effect mono 0\n") == "ok\n"
    expect_last_reply("", "error full\n")
    expect send_on("mixing", "end a 0\n") == "ok\n"
  })
}

test "a caller may leave its audio unread for most of a minute, but no longer" with scenarios {
  (pause, is_kept) = each((50s, true), (70s, false))
  with_server(() => {
    _ = write_bytes("caller", "open a effect mono 100000\nend a 100000\nfinish\n", 0s)
    wait(pause)
    reply = write_bytes("caller", "", 1s)
    expect reply.bytes().ends_with("done 100000 0\n") == is_kept
  })
}

test "a line may have 256 bytes, and no more" with scenarios {
  with_server(() => {
    expect send("open a effect mono 0".pad_end(256) + "\n") == "ok\n"
    expect_last_reply("end a 0".pad_end(257) + "\n", "error bad-command\n")
  })
}

test "a shutdown tells an idle caller, and doesn't wait for it" with scenarios {
  with_server(() => {
    expect send("open a effect mono 0\n") == "ok\n"
    since = checkpoint()
    send_sigterm()
    expect since.exit_codes() == [0]
    expect checkpoint().at - since.at < 1000
    expect_last_reply("", "error shutting-down\n")
  })
}

test "a shutdown tells a caller that's in the middle of a command" with scenarios {
  unfinished = each("end a", "samples a 0 4\nxy")
  with_server(() => {
    expect send("open a effect mono 0\n{unfinished}") == "ok\n"
    since = checkpoint()
    send_sigterm()
    expect since.exit_codes() == [0]
    expect checkpoint().at - since.at <= 4000
    expect_last_reply("", "error shutting-down\n")
  })
}
