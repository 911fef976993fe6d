// Which track a command goes to, and when it's refused because a name was reused.
import server/scenarios
import ../main { with_server }
import ./caller { audio, expect_last_reply, samples, send, set_up, stereo_audio }

with scenarios

test "the longest names are told apart by their last character or its case" {
  with_server(() => {
    stem = "n".repeat(63)
    for last in ["a", "b", "A"] { set_up(["open {stem}{last} effect mono 0"]) }
    set_up(["end {stem}a 0", "end {stem}A 0"])
    expect send("finish\n") == "error still-open {stem}b\n"
  })
}

// ## Reusing a name

test "a track takes no channels, volume, fade or pan from the last with its name" {
  with_server(() => {
    set_up(["open a effect mono 0", "volume a 0 0.5", "pan a 0 1", "fade a 2 2 0"])
    expect send(samples("a", 0, [1000])) == stereo_audio(0, [(0, 500)]) + "ok\n"
    set_up(["end a 1", "open a effect stereo 1"])
    expect send(samples("a", 1, [100, 200, 100, 200, 100, 200]))
      == stereo_audio(1, [(100, 200); 3]) + "ok\n"
    expect_last_reply("end a 4\nfinish\n", "ok\ndone 4 0\n")
  })
}

// With the mix held at 0, a clip supplies frames 0 to 3 and ends, and a new one opens at `start`.
fn reopen_clip_at(start: Int) {
  set_up(["open hold effect mono 0", "open clip effect mono 0"])
  expect send(samples("clip", 0, [1000; 4])) == "ok\n"
  set_up(["end clip 4", "open clip effect mono {start}"])
}

test "what's meant for an ended clip is refused, and the next clip is left alone" {
  with_server(() => {
    reopen_clip_at(4)
    for line in ["fade clip 2 2 0", "volume clip 0 0", "pan clip 3 1", "cut clip 2"] {
      expect send("{line}\n") == "error name-reused\n"
    }

    set_up(["volume clip 4 0.5"])
    expect send(samples("clip", 4, [1000; 4])) == "ok\n"
    set_up(["end clip 8"])
    expect send("end hold 0\n") == audio(0, [1000, 1000, 1000, 1000, 500, 500, 500, 500]) + "ok\n"
    expect_last_reply("finish\n", "done 8 0\n")
  })
}

test "an instruction may come before START, where no track had that name" {
  with_server(() => {
    reopen_clip_at(6)
    set_up(["volume clip 4 0.5"])
    expect send(samples("clip", 6, [1000; 2])) == "ok\n"
    set_up(["end clip 8", "open other effect mono 8", "volume other 0 0.25"])
    expect send(samples("other", 8, [1000])) == "ok\n"
    set_up(["end other 9"])
    expect send("end hold 0\n") == audio(0, [1000, 1000, 1000, 1000, 0, 0, 500, 500, 250]) + "ok\n"
    expect_last_reply("finish\n", "done 9 0\n")
  })
}

test "where two tracks with one name overlap, the open one takes the command" {
  with_server(() => {
    reopen_clip_at(2)
    expect send("volume clip 1 0\n") == "error name-reused\n"
    set_up(["volume clip 2 0.5"])
    expect send(samples("clip", 2, [1000; 4])) == "ok\n"
    set_up(["end clip 6"])
    expect send("end hold 0\n") == audio(0, [1000, 1000, 1500, 1500, 500, 500]) + "ok\n"
    expect_last_reply("finish\n", "done 6 0\n")
  })
}

test "at a settled position, a reused name's fade is late and its cut withdraws it" {
  with_server(() => {
    reopen_clip_at(6)
    expect send(samples("clip", 6, [1000; 2])) == "ok\n"
    expect send("silence hold 0 2\n") == audio(0, [1000, 1000]) + "ok\n"
    expect send("fade clip 1 2 0\nfade clip 2 2 0\n") == "error late 2\nerror name-reused\n"
    set_up(["cut clip 0"])
    expect send("end hold 2\n") == audio(2, [1000, 1000]) + "ok\n"
    expect_last_reply("finish\n", "done 4 0\n")
  })
}

test "a reused name is checked before the room for changes" {
  command = each("volume", "pan")
  with_server(() => {
    reopen_clip_at(4)
    expect send("{command} clip 4 1\n".repeat(4096)) == "ok\n".repeat(4096)
    expect send("{command} clip 3 1\n") == "error name-reused\n"
    expect send("{command} clip 4 1\n") == "error too-many-changes\n"
  })
}

test "every earlier track with the name counts, up to where it was ended or cut" {
  with_server(() => {
    reopen_clip_at(4)
    set_up(["silence clip 4 5", "cut clip 6", "open clip effect mono 0", "end clip 0"])
    expect send("volume clip 0 1\n") == "error no-such-track\n"
    set_up(["open clip effect mono 1", "end clip 1", "open clip effect mono 20"])
    for at in 0..6 { expect send("volume clip {at} 1\n") == "error name-reused\n" }
    set_up(["volume clip 6 1", "cut clip 6"])
  })
}
