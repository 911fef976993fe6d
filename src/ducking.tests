// The background's level in percent, for each of a voice's samples.
fn percents(settings: Ducking, voice: [Int]) -> List<Int> {
  var ducker = Ducker.new(settings)
  voice.map(sample => ducker.step(sample * unity) / 10_000)
}

const quick = Ducking { level: 200_000, threshold: 10, attack: 2, hold: 1, release: 4 }

test "the background dips, holds and comes back in the frames that it's given" {
  expect percents(quick, [10, 11, 11, 11, 0, 0, 0, 0, 0, 0])
    == [100, 60, 20, 20, 20, 40, 60, 80, 100, 100]
}

test "speech that resumes during a release dips from where that had got to" {
  expect percents(quick, [11, 0, 0, 0, 0, 11, 11]) == [60, 20, 40, 60, 80, 40, 20]
}

test "any attack and release take exactly their time" (level: Fraction, attack: u8, release: u8) {
  var ducker = Ducker.new(Ducking { level, attack: attack + 1, hold: 0, release: release + 1 })
  for _ in 0..attack {
    if ducker.step(32768 * unity) == level { expect level == unity }
  }

  expect ducker.step(32768 * unity) == level
  for _ in 0..release { _ = ducker.step(0) }
  expect ducker.step(0) == unity
}

test "the slowest and deepest dip doesn't overflow" {
  var ducker = Ducker.new(Ducking { level: 0, attack: 1_000_000, release: 1_000_000 })
  for frame in 1..=1_000_000 { expect ducker.step(32768 * unity) == unity - frame }
}
