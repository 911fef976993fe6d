import ./limit_model { Limited, model_limit }

// Limits a whole mix, and pushes its last frames out with silence.
fn limit(frames: [(Int, Int)], settings: Limiting) -> Limited {
  var limiter = Limiter.new(settings)
  early = limiter.add(frames.map(((left, right)) => Sum { left, right }))
  expect early.size == max(frames.size - settings.fall, 0)
  output = early + limiter.add(List.filled(settings.fall, Sum {}))
  Limited {
    samples: output.flat_map(sum => [sum.left, sum.right]),
    limited: limiter.report.limited,
    peak: limiter.report.peak,
  }
}

fn compare_with_model(frames: [(Int, Int)], settings: Limiting) {
  result = limit(frames, settings)
  expect result == model_limit(frames.flat_map(((left, right)) => [left, right]), settings)
  expect result.samples.all(sample => sample.abs() <= settings.ceiling)
}

type Loudest = Int where -4_194_304 <= it <= 4_194_304
type Small = Int where -12 <= it <= 12
type Few = Int where 1 <= it <= 12

test "any sums and settings give the model's output" (
  frames: List<(Loudest, Loudest)>,
  settings: Limiting,
) {
  compare_with_model(frames.map(((left, right)) => (Int(left), Int(right))), settings)
}

// With short slopes and mild peaks, the gain has time to get back to 1, and peaks often tie.
test "peaks that come and go give the model's output" (
  frames: List<(Small, Small)>,
  ceiling: Few,
  fall: Few,
  rise: Few,
) {
  compare_with_model(frames.map(((left, right)) => (2501 * left, 2501 * right)), Limiting {
    ceiling: 2501 * ceiling,
    fall,
    rise,
  })
}

test "halves are rounded away from zero" {
  expect limit([(200, 1), (-200, -3)], Limiting { ceiling: 100, fall: 1, rise: 1 }).samples
    == [100, 1, -100, -2]
}

test "a need under a millionth is 0, and silent frames count as limited" {
  expect limit([(0, 0), (0, -4_194_304), (0, 0)], Limiting {
    ceiling: 1,
    fall: 24_000,
    rise: 1_000_000,
  }) == Limited { samples: [0, 0, 0, 0, 0, 0], limited: 3, peak: 4_194_304 }
}
