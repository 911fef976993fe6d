fn levels(start: Level, changes: [Change], count: Size) -> List<Int> {
  var envelope = Envelope.new(start)
  for change in changes { envelope.schedule(change) }
  List.filled_by(count, position => envelope.advance_to(position))
}

fn fade(position: Position, length: FrameCount, target: Level) -> Change {
  Change { position, length, target }
}

test "a fade is a straight line between exact positions" {
  expect levels(0, [fade(1, 4, 100)], 7) == [0, 0, 25, 50, 75, 100, 100]
  expect levels(100, [fade(0, 3, 0)], 4) == [100, 67, 34, 0]
  expect levels(5, [fade(2, 0, 9)], 4) == [5, 5, 9, 9]
}

test "a fade that interrupts another starts from where that had got to" {
  expect levels(0, [fade(0, 10, 100), fade(4, 2, 0)], 8) == [0, 10, 20, 30, 40, 20, 0, 0]
}

test "changes apply by position, and ties in the order that they were sent" {
  expect levels(0, [fade(2, 0, 7), fade(1, 0, 3)], 3) == [0, 3, 7]
  expect levels(100, [fade(0, 0, 0), fade(0, 2, 50)], 3) == [0, 25, 50]
  expect levels(100, [fade(0, 2, 50), fade(0, 0, 0)], 3) == [0, 0, 0]
}

test "the longest and widest fade is exact" {
  var envelope = Envelope.new(0)
  envelope.schedule(fade(0, units.max_position, 4_000_000))
  expect envelope.advance_to(units.max_position - 1) == 3_999_999
  expect envelope.advance_to(units.max_position) == 4_000_000
}

test "a change only takes up room until it begins" {
  var envelope = Envelope.new(0)
  for position in 0..4096 { envelope.schedule(fade(position, 0, 1)) }
  expect envelope.schedule(fade(5000, 0, 1)) fails :too_many_changes
  _ = envelope.advance_to(0)
  envelope.schedule(fade(5000, 0, 1))
}
