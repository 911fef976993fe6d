import ./bus { Input }
import ./units { Frame, unity }

// Music at 1000 on the left, and a voice on the right.
fn bus_with(voice: i16) -> Bus {
  var both = Bus.new()
  both.add(Input { role: :background, frame: Frame { left: 1000 }, volume: unity, pan: 0 })
  both.add(Input { role: :voice, frame: Frame { right: voice }, volume: unity, pan: 0 })
  both
}

fn Summing.hear(edit self, voice: [i16]) -> List<(Int, Int)> {
  @add(voice.map(sample => bus_with(sample))).map(sum => (sum.left, sum.right))
}

test "the dip comes early, and the sums wait until it's known" {
  var summing = Summing.new(Ducking { level: 500_000, attack: 2, hold: 0, release: 2, early: 2 })
  expect summing.hear([0, 0]) == []
  expect summing.hear([0, 2000]) == [(1000, 0), (750, 0)]
  expect summing.hear([0, 0, 0, 0]) == [(500, 0), (500, 2000), (750, 0), (1000, 0)]
}

test "the dip may begin before position 0" {
  var summing = Summing.new(Ducking { level: 500_000, attack: 4, hold: 0, release: 2, early: 2 })
  expect summing.hear([2000, 0, 0, 0]) == [(625, 2000), (875, 0)]
}

type Few = Int where 0 <= it <= 6

test "a dip that's the attack time early is all the way down on every loud frame" (
  loud: List<Bool>,
  attack: Few,
  spare: Few,
  hold: Few,
  release: Few,
) {
  early = attack + 1 + spare
  var summing = Summing.new(Ducking { attack: attack + 1, hold, release: release + 1, early })
  voice = loud.map(is_loud => i16(if is_loud { 301 } else { 300 }))
  sums = summing.hear(voice + List.filled(early, i16(0)))
  expect sums.size == loud.size
  for position, is_loud in loud {
    if is_loud { expect sums[position] == (250, 301) }
  }
}
