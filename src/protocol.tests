// The ranges here are README.md's, and not the code's own types, so that a change to those shows.
type Time = Int where 0 <= it <= 1_000_000_000_000
type Volume = Int where 0 <= it <= 4_000_000
type Side = Int where -1_000_000 <= it <= 1_000_000
type UpToMillion = Int where 0 <= it <= 1_000_000
type OneToMillion = Int where 1 <= it <= 1_000_000
type Loudness = Int where 0 <= it <= 32768
type Earliness = Int where 0 <= it <= 96_000
type CeilingSample = Int where 1 <= it <= 32767
type FallTime = Int where 1 <= it <= 24_000
type ByteCount = Int where 0 <= it <= 262_144

fn decimal(millionths: Int) -> Text {
  sign = if millionths < 0 { "-" } else { "" }
  "{sign}{millionths.abs() / 1_000_000}.{(millionths.abs() % 1_000_000).zero_pad(6)}"
}

test "a track's commands are read as they were written" (
  role: Role,
  channels: Channels,
  position: Time,
  length: Time,
  size: ByteCount,
) {
  expect parse_command("open a {role.name} {channels.name} {position}")
    == :open("a", role, channels, position)
  expect parse_command("samples b {position} {size}") == :samples("b", position, size)
  expect parse_command("silence c {position} {length}") == :silence("c", position, length)
  expect parse_command("end d {position}") == :end("d", position)
  expect parse_command("cut e {position}") == :cut("e", position)
}

test "instructions are read as they were written" (
  position: Time,
  length: Time,
  volume: Volume,
  side: Side,
) {
  expect parse_command("volume a {position} {decimal(volume)}")
    == :volume("a", Change { position, length: 0, target: volume })
  expect parse_command("fade b {position} {length} {decimal(volume)}")
    == :volume("b", Change { position, length, target: volume })
  expect parse_command("pan c {position} {decimal(side)}")
    == :pan("c", Change { position, length: 0, target: side })
}

test "each number of a duck line goes to its own setting" (
  level: UpToMillion,
  threshold: Loudness,
  attack: OneToMillion,
  hold: UpToMillion,
  release: OneToMillion,
  early: Earliness,
) {
  expect parse_command("duck {decimal(level)} {threshold} {attack} {hold} {release}")
    == :duck(Ducking { level, threshold, attack, hold, release, early: 0 })
  expect parse_command("duck {decimal(level)} {threshold} {attack} {hold} {release} {early}")
    == :duck(Ducking { level, threshold, attack, hold, release, early })
}

test "each number of a limit line goes to its own setting" (
  ceiling: CeilingSample,
  fall: FallTime,
  rise: OneToMillion,
) {
  expect parse_command("limit {ceiling} {fall} {rise}") == :limit(Limiting { ceiling, fall, rise })
}

test "each number is accepted at both its limits, and refused just past them" {
  last = "1000000000000"
  past = "1000000000001"
  (form, allowed, refused) = each(
    ("open a voice mono #", ["0", last], ["-1", past]),
    ("samples a # 0", ["0", last], ["-1", past]),
    ("samples a 0 #", ["0", "262144"], ["-1", "262145"]),
    ("silence a # 0", ["0", last], ["-1", past]),
    ("silence a 0 #", ["0", last], ["-1", past]),
    ("end a #", ["0", last], ["-1", past]),
    ("cut a #", ["0", last], ["-1", past]),
    ("volume a # 1", ["0", last], ["-1", past]),
    ("volume a 0 #", ["0", "4"], ["-0.000001", "4.000001"]),
    ("fade a # 0 1", ["0", last], ["-1", past]),
    ("fade a 0 # 1", ["0", last], ["-1", past]),
    ("fade a 0 0 #", ["0", "4"], ["-0.000001", "4.000001"]),
    ("pan a # 0", ["0", last], ["-1", past]),
    ("pan a 0 #", ["-1", "1"], ["-1.000001", "1.000001"]),
    ("duck # 0 1 0 1", ["0", "1"], ["-0.000001", "1.000001"]),
    ("duck 0 # 1 0 1", ["0", "32768"], ["-1", "32769"]),
    ("duck 0 0 # 0 1", ["1", "1000000"], ["0", "1000001"]),
    ("duck 0 0 1 # 1", ["0", "1000000"], ["-1", "1000001"]),
    ("duck 0 0 1 0 #", ["1", "1000000"], ["0", "1000001"]),
    ("duck 0 0 1 0 1 #", ["0", "96000"], ["-1", "96001"]),
    ("limit # 1 1", ["1", "32767"], ["0", "32768"]),
    ("limit 1 # 1", ["1", "24000"], ["0", "24001"]),
    ("limit 1 1 #", ["1", "1000000"], ["0", "1000001"]),
  )
  for word in allowed { expect parse_command(form.replace("#", word)) is not none }
  for word in refused { expect parse_command(form.replace("#", word)) is none }

  // This is 2^64 + 1, which mustn't wrap around to 1.
  expect parse_command(form.replace("#", "18446744073709551617")) is none
}

test "a whole number has no point, exponent or sign" {
  for line in [
    "open a voice mono 1",
    "samples a 1 2",
    "silence a 1 2",
    "end a 1",
    "cut a 1",
    "volume a 1 0.5",
    "fade a 1 2 0.5",
    "pan a 1 0.5",
    "duck 0.5 1 2 3 4 5",
    "limit 1 2 3",
  ] {
    expect parse_command(line) is not none
    for number in line.words().filter(word => word.to_int() is not none) {
      for word in ["{number}.0", "{number}.0000001", "{number}e0", "+{number}"] {
        expect parse_command(line.replace(" {number}", " {word}")) is none
      }
    }
  }
}

// ## Levels

// Each command that takes a level has to read `word` as this many millionths, and only be refused
// if that's out of its range. With none, they all have to be refused.
fn expect_level(word: Str, millionths: Int?) {
  for (form, low, high) in [
    ("volume a 0 #", 0, 4_000_000),
    ("fade a 0 1 #", 0, 4_000_000),
    ("pan a 0 #", -1_000_000, 1_000_000),
    ("duck # 0 1 0 1", 0, 1_000_000),
    ("duck # 0 1 0 1 2", 0, 1_000_000),
  ] {
    command = parse_command(form.replace("#", word))
    if millionths is some(level) and low <= level <= high {
      expect command is not none and command == parse_command(form.replace("#", decimal(level)))
    } else {
      expect command is none
    }
  }
}

type Digit = Int where 0 <= it <= 9
type Padding = Int where 0 <= it <= 60
type Place = Int where 0 <= it <= 200

// Writes digits that have `whole_size` before their point, with it moved to after `place` of them.
fn with_exponent(digits: Str, whole_size: Int, place: Int) -> Text {
  "{digits[..place]}.{digits[place..]}e{whole_size - place}"
}

test "a level is read as its nearest millionth, however it's written" (
  volume: Volume,
  later_digits: [Digit; 60],
  later_count: Padding,
  zero_count: Padding,
  place: Place,
) {
  for (sign, direction) in [("", 1), ("+", 1), ("-", -1)] {
    for nearest in [Int(volume), 0, 1, 1_000_000, 1_000_001, 4_000_000, 4_000_001] {
      // These run from half a millionth below it to just short of half a millionth above.
      for ten_millionths in max(10 * nearest - 5, 0)..10 * nearest + 5 {
        later = later_digits[..later_count].map(digit => "{digit}").join("")
        digits = "0".repeat(zero_count) + ten_millionths.zero_pad(8) + later
        whole_size = zero_count + 1
        for word in [
          "{digits[..whole_size]}.{digits[whole_size..]}",
          "{digits}E{whole_size - digits.size}",
          with_exponent(digits, whole_size, place % (digits.size + 1)),
        ] {
          expect_level("{sign}{word}", direction * nearest)
        }
      }
    }
  }
}

test "a level's digits and exponent may be as long as the line allows" {
  zeros = "0".repeat(230)
  nines = "9".repeat(230)
  for (word, millionths) in [
    ("0.{nines}", 1_000_000),
    ("0.0000004{nines}", 0),
    ("0.0000005{zeros}", 1),
    ("-0.0000005{zeros}1", -1),
    ("0.{zeros}5e+230", 500_000),
    ("5{zeros}e-231", 500_000),
    ("5e-{zeros}1", 500_000),
    ("5e-324", 0),
    ("-9e-{nines}", 0),
    ("0e{nines}", 0),
    ("1e-18446744073709551616", 0),
  ] {
    expect_level(word, millionths)
  }

  // None of these may wrap around into range. The last two are 2^64 millionths and ten-millionths.
  for word in [
    nines,
    "1e{nines}",
    "1e18446744073709551616",
    "922337203685.4775807",
    "9223372036854.7758075",
    "18446744073709.551616",
    "1844674407370.9551616",
  ] {
    for sign in ["", "-"] { expect_level("{sign}{word}", none) }
  }
}

test "a level has to be a finite decimal number" {
  for word in "nan NaN inf -inf Infinity . - e0 .e0 1e 1e+ 1e0.5 1e+-0 --1 0.1.2 0,5 0_1 0x1".words() {
    expect_level(word, none)
  }

  // A mistake counts even among the digits that are rounded away.
  for word in ["0.50000000x", "0.50000000.1", "0.50000000-1", "0.50000000é", "1e-99x"] {
    expect_level(word, none)
  }
}

// ## Names

// All 64 characters that a name may have, which is also as many as it may have.
const longest_name = "abcdefghijklmnopqrstuvwxyzABCDEFGHIJKLMNOPQRSTUVWXYZ0123456789-_"

test "a name has up to 64 characters, and is kept whole" {
  expect parse_command("end {longest_name} 0") == :end(longest_name, 0)
  expect parse_command("end {longest_name}a 0") is none
}

test "a name has only ASCII letters, digits, hyphens and underscores" {
  for byte in 0..256 {
    line = concat(["end a", [u8(byte)], "z 0"])
    expect (parse_command(line) is not none) == longest_name.bytes.has(u8(byte))
  }

  expect parse_command("end café 0") is none
}
