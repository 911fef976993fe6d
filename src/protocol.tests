// The ranges here are README.md's, and not the code's own types, so that a change to those shows.
type Time = Int where 0 <= it <= 1_000_000_000_000
type Volume = Int where 0 <= it <= 4_000_000
type Side = Int where -1_000_000 <= it <= 1_000_000
type UpToMillion = Int where 0 <= it <= 1_000_000
type OneToMillion = Int where 1 <= it <= 1_000_000
type Loudness = Int where 0 <= it <= 32768
type Earliness = Int where 0 <= it <= 96_000
type CeilingSample = Int where 1 <= it <= 32767
type FallTime = Int where 1 <= it <= 24_000
type ByteCount = Int where 0 <= it <= 262_144

fn decimal(millionths: Int) -> Text {
  sign = if millionths < 0 { "-" } else { "" }
  "{sign}{millionths.abs() / 1_000_000}.{(millionths.abs() % 1_000_000).zero_pad(6)}"
}

test "a track's commands are read as they were written" (
  role: Role,
  channels: Channels,
  position: Time,
  length: Time,
  size: ByteCount,
) {
  expect parse_command("open a {role.name} {channels.name} {position}")
    == :open("a", role, channels, position)
  expect parse_command("samples b {position} {size}") == :samples("b", position, size)
  expect parse_command("silence c {position} {length}") == :silence("c", position, length)
  expect parse_command("end d {position}") == :end("d", position)
  expect parse_command("cut e {position}") == :cut("e", position)
}

test "instructions are read as they were written" (
  position: Time,
  length: Time,
  volume: Volume,
  side: Side,
) {
  expect parse_command("volume a {position} {decimal(volume)}")
    == :volume("a", Change { position, length: 0, target: volume })
  expect parse_command("fade b {position} {length} {decimal(volume)}")
    == :volume("b", Change { position, length, target: volume })
  expect parse_command("pan c {position} {decimal(side)}")
    == :pan("c", Change { position, length: 0, target: side })
}

test "each number of a duck line goes to its own setting" (
  level: UpToMillion,
  threshold: Loudness,
  attack: OneToMillion,
  hold: UpToMillion,
  release: OneToMillion,
  early: Earliness,
) {
  expect parse_command("duck {decimal(level)} {threshold} {attack} {hold} {release}")
    == :duck(Ducking { level, threshold, attack, hold, release, early: 0 })
  expect parse_command("duck {decimal(level)} {threshold} {attack} {hold} {release} {early}")
    == :duck(Ducking { level, threshold, attack, hold, release, early })
}

test "each number of a limit line goes to its own setting" (
  ceiling: CeilingSample,
  fall: FallTime,
  rise: OneToMillion,
) {
  expect parse_command("limit {ceiling} {fall} {rise}") == :limit(Limiting { ceiling, fall, rise })
}

test "each number is accepted at both its limits, and refused just past them" {
  last = "1000000000000"
  past = "1000000000001"
  (form, allowed, refused) = each(
    ("open a voice mono #", ["0", last], ["-1", past]),
    ("samples a # 0", ["0", last], ["-1", past]),
    ("samples a 0 #", ["0", "262144"], ["-1", "262145"]),
    ("silence a # 0", ["0", last], ["-1", past]),
    ("silence a 0 #", ["0", last], ["-1", past]),
    ("end a #", ["0", last], ["-1", past]),
    ("cut a #", ["0", last], ["-1", past]),
    ("volume a # 1", ["0", last], ["-1", past]),
    ("volume a 0 #", ["0", "4"], ["-0.000001", "4.000001"]),
    ("fade a # 0 1", ["0", last], ["-1", past]),
    ("fade a 0 # 1", ["0", last], ["-1", past]),
    ("fade a 0 0 #", ["0", "4"], ["-0.000001", "4.000001"]),
    ("pan a # 0", ["0", last], ["-1", past]),
    ("pan a 0 #", ["-1", "1"], ["-1.000001", "1.000001"]),
    ("duck # 0 1 0 1", ["0", "1"], ["-0.000001", "1.000001"]),
    ("duck 0 # 1 0 1", ["0", "32768"], ["-1", "32769"]),
    ("duck 0 0 # 0 1", ["1", "1000000"], ["0", "1000001"]),
    ("duck 0 0 1 # 1", ["0", "1000000"], ["-1", "1000001"]),
    ("duck 0 0 1 0 #", ["1", "1000000"], ["0", "1000001"]),
    ("duck 0 0 1 0 1 #", ["0", "96000"], ["-1", "96001"]),
    ("limit # 1 1", ["1", "32767"], ["0", "32768"]),
    ("limit 1 # 1", ["1", "24000"], ["0", "24001"]),
    ("limit 1 1 #", ["1", "1000000"], ["0", "1000001"]),
  )
  for word in allowed { expect parse_command(form.replace("#", word)) is not none }
  for word in refused { expect parse_command(form.replace("#", word)) is none }

  // This is 2^64 + 1, which mustn't wrap around to 1.
  expect parse_command(form.replace("#", "18446744073709551617")) is none
}

// All 64 characters that a name may have, which is also as many as it may have.
const longest_name = "abcdefghijklmnopqrstuvwxyzABCDEFGHIJKLMNOPQRSTUVWXYZ0123456789-_"

test "a name has up to 64 characters, and is kept whole" {
  expect parse_command("end {longest_name} 0") == :end(longest_name, 0)
  expect parse_command("end {longest_name}a 0") is none
}

test "a name has only ASCII letters, digits, hyphens and underscores" {
  for byte in 0..256 {
    line = concat(["end a", [u8(byte)], "z 0"])
    expect (parse_command(line) is not none) == longest_name.bytes.has(u8(byte))
  }

  expect parse_command("end café 0") is none
}
