// The 32 places for tracks, and the 4,096 for each track's volumes and for its pans.
import server/scenarios
import ../main { with_server }
import ./caller { audio, send, set_up }

with scenarios

test "a mix has room for 32 tracks" {
  with_server(() => {
    for i in 0..32 { expect send("open t{i} effect mono 0\n") == "ok\n" }
    expect send("open extra effect mono 0\n") == "error too-many-tracks\n"
    expect send("end t0 0\nopen extra effect mono 0\n") == "ok\nok\n"
  })
}

test "an ended track keeps its place until it's settled" {
  with_server(() => {
    set_up(["open slow effect mono 0"])
    for _ in 0..31 { set_up(["open clip effect mono 1", "end clip 1"]) }
    expect send("open clip effect mono 1\n") == "error too-many-tracks\n"
    expect send("silence slow 0 1\nopen clip effect mono 1\n") == audio(0, [0]) + "ok\nok\n"
  })
}

test "a track that's cut before its start keeps its place until that end is settled" {
  with_server(() => {
    set_up(["open hold effect mono 0", "open t0 effect mono 100", "cut t0 2"])
    for i in 1..=30 { set_up(["open t{i} effect mono 100", "cut t{i} 3"]) }
    expect send("open x effect mono 5\n") == "error too-many-tracks\n"
    expect send("silence hold 0 1\n") == audio(0, [0]) + "ok\n"
    expect send("open x effect mono 5\n") == "error too-many-tracks\n"
    expect send("silence hold 1 1\n") == audio(1, [0]) + "ok\n"
    set_up(["open x effect mono 5"])
    expect send("open y effect mono 5\n") == "error too-many-tracks\n"
  })
}

test "a track has room for 4,096 pending volumes, and as many pans" {
  with_server(() => {
    set_up(["open a effect mono 0"])
    for command in ["volume", "pan"] {
      expect send("{command} a 9 1\n".repeat(4097))
        == "ok\n".repeat(4096) + "error too-many-changes\n"
    }
  })
}

test "tracks and changes give up their places once they're settled" {
  with_server(() => {
    set_up(["duck 0.5 300 1 0 1 100", "open slow effect mono 0"])
    for _ in 0..31 { set_up(["open clip effect mono 1", "end clip 1"]) }
    expect send("open clip effect mono 1\n") == "error too-many-tracks\n"
    expect send("pan slow 0 1\n".repeat(4097)) == "ok\n".repeat(4096) + "error too-many-changes\n"
    set_up(["silence slow 0 1", "open clip effect mono 1", "pan slow 1 0"])
    expect send("pan slow 0 0\n") == "error late 1\n"
  })
}
