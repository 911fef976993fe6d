// The scenes of connections: simultaneous callers, timeouts, a full server and shutting down. A
// scene runs the real main on a simulated network and clock. The others are in scenes/.
import tasks
import server/scenarios { checkpoint, send_sigterm, wait, write_bytes }
import ./scenes/caller { audio, expect_last_reply, samples, send, send_on }

with scenarios

pub fn with_server(scenario: fn()) {
  scenarios.run(main, settings: ["--listen", "127.0.0.1:8090"], scenario)
}

test "callers that mix at the same time never hear each other" {
  with_server(() => {
    replies = simulate(only: [], () => tasks.map_index(3, i => {
      _ = send_on("caller-{i}", "open a voice mono 0\n")
      send_on("caller-{i}", samples("a", 0, [i16(i)]))
    }))

    for i, reply in replies { expect reply == audio(0, [i]) + "ok\n" }
  })
}

test "a caller that drops out in the middle of a block leaves nothing behind" {
  with_server(() => {
    expect send("open a voice mono 0\nsamples a 0 4\nxy") == "ok\n"
    scenarios.close("caller")
    expect_last_reply("finish\n", "done 0 0\n")
  })
}

// ## Timeouts

test "a caller may pause for minutes, but not forever" {
  with_server(() => {
    expect send("open a effect mono 0\n") == "ok\n"
    wait(9m)
    expect send("end a 0\n") == "ok\n"
    wait(11m)
    expect_last_reply("", "error idle\n")
  })
}

test "a caller may stall for most of a minute in the middle of a block" {
  with_server(() => {
    expect send("open a effect mono 0\nsamples a 0 2\nx") == "ok\n"
    wait(55s)
    expect send([0]) == audio(0, [120]) + "ok\n"
  })
}

test "a caller that stalls in the middle of a block is dropped sooner" {
  with_server(() => {
    expect send("open a voice mono 0\nsamples a 0 4\nxy") == "ok\n"
    wait(2m)
    expect_last_reply("", "error idle\n")
  })
}

test "a caller may leave its audio unread for most of a minute, but no longer" {
  (pause, is_kept) = each((50s, true), (70s, false))
  with_server(() => {
    _ = write_bytes("caller", "open a effect mono 100000\nend a 100000\nfinish\n", 0s)
    wait(pause)
    reply = write_bytes("caller", "", 1s)
    expect reply.bytes().ends_with("done 100000 0\n") == is_kept
  })
}

// ## A full server

// main takes as many callers as its memory allows, and a scene's has no limit.
fn serve_two_callers() -> u8 {
  has_listened = listener.serve(
    "127.0.0.1",
    8090,
    listener.Options { ..talk.options, max_connections: 2 },
    _ => {},
    connection => talk.handle_connection(edit connection),
    talk.send_goodbye,
  )
  if has_listened { 0 } else { 1 }
}

test "a caller is told when the server is full, and the mixes under way carry on" {
  scenarios.run(serve_two_callers, () => {
    for name in ["first", "second"] { expect send_on(name, "open a effect mono 0\n") == "ok\n" }

    // A mix that has paused doesn't lose its place to a newcomer.
    wait(5m)
    expect_last_reply("open a effect mono 0\n", "error full\n")
    for name in ["first", "second"] {
      expect send_on(name, "end a 0\nfinish\n") == "ok\ndone 0 0\n"
    }

    expect_last_reply("finish\n", "done 0 0\n")
  })
}

test "a full server gives a newcomer the place of a caller that has sent nothing" {
  scenarios.run(serve_two_callers, () => {
    expect send_on("mixing", "open a effect mono 0\n") == "ok\n"
    expect send("") == ""
    wait(6s)
    expect send_on("newcomer", "open a effect mono 0\n") == "ok\n"
    expect_last_reply("", "error full\n")
    expect send_on("mixing", "end a 0\n") == "ok\n"
  })
}

// ## Shutting down

test "a shutdown tells an idle caller, and doesn't wait for it" {
  with_server(() => {
    expect send("open a effect mono 0\n") == "ok\n"
    since = checkpoint()
    send_sigterm()
    expect since.exit_codes() == [0]
    expect checkpoint().at - since.at < 1000
    expect_last_reply("", "error shutting-down\n")
  })
}

test "a shutdown tells a caller that's in the middle of a command" {
  unfinished = each("end a", "samples a 0 4\nxy")
  with_server(() => {
    expect send("open a effect mono 0\n{unfinished}") == "ok\n"
    since = checkpoint()
    send_sigterm()
    expect since.exit_codes() == [0]
    expect checkpoint().at - since.at <= 4000
    expect_last_reply("", "error shutting-down\n")
  })
}
