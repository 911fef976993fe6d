// The audio that's held back for an early dip or a limit, and when those may be set.
import server/scenarios
import ../main { with_server }
import ./caller { audio, expect_last_reply, samples, send, set_up }

with scenarios

test "a mix that's shorter than its look-ahead all comes with `finish`" {
  with_server(() => {
    set_up(["duck 0.5 300 1 0 1 96000", "open a effect mono 0", "volume a 0 2"])
    expect send(samples("a", 0, [1, 30000])) == "ok\n"
    expect send("duck 0.5 300 1 0 1\n") == "error late 2\n"
    set_up(["end a 2"])
    expect_last_reply("finish\n", audio(0, [2, 32767], clamped: 2) + "done 2 2\n")
  })
}

test "audio stays held back while no track is open, so a later one can turn it down" {
  with_server(() => {
    set_up(["limit 10000 4 4", "open a effect mono 0"])
    expect send(samples("a", 0, [8000; 6])) == audio(0, [8000, 8000]) + "ok\n"
    expect send("finish\n") == "error still-open a\n"
    set_up(["end a 6"])
    expect send("open b effect mono 5\n") == "error late 6\n"
    set_up(["open b effect mono 6", "volume b 6 2"])
    expect send(samples("b", 6, [20000])) == audio(2, [8000]) + "ok\n"
    set_up(["end b 7"])
    expect_last_reply("finish\n", audio(3, [8000, 6000, 4000, 10000]) + "done 7 0 3 40000\n")
  })
}

test "a dip and a limit add their look-aheads, whichever comes first" {
  duck = "duck 0.5 300 2 0 2 2"
  limit = "limit 2000 10 10"
  (first, second) = each((limit, duck), (duck, limit))
  with_server(() => {
    set_up([first, second, "open bed background mono 0", "open host voice mono 4"])
    expect send(concat([samples("bed", 0, [1000; 8]), samples("host", 4, [2000])])) == "ok\nok\n"
    set_up(["end bed 8", "end host 5"])
    expect_last_reply(
      "finish\n",
      audio(0, [1000, 1000, 750, 450, 2000, 675, 1000, 1000]) + "done 8 0 3 2500\n",
    )
  })
}

test "a dip or a limit wholly replaces the last of its kind, until it's late" {
  with_server(() => {
    set_up(["duck 0 0 1 0 1 9", "limit 1 9 9", "open a effect mono 0"])
    set_up(["duck 0 0 1 0 1", "limit 100 1 1"])
    expect send(samples("a", 0, [50, 200, 50])) == audio(0, [50, 100]) + "ok\n"
    expect send("limit 1 1 1\nduck 0 0 1 0 1 9\n") == "error late 3\n".repeat(2)
    set_up(["end a 3"])
    expect_last_reply("finish\n", audio(2, [50]) + "done 3 0 1 200\n")
  })
}
