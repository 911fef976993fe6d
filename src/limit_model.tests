// A slow model of limiting, which compares every frame with every other.
import ./limiting { Limiting }

// `samples` has each frame's left and then its right.
pub data Limited { samples: List<Int>, limited: Int = 0, peak: Int = 0 }

pub fn model_limit(samples: [Int], settings: Limiting) -> Limited {
  peaks = List.filled_by(samples.size / 2, i => max(samples[2 * i].abs(), samples[2 * i + 1].abs()))
  needs = peaks.map(peak => 1_000_000 * settings.ceiling / max(peak, settings.ceiling))
  var result = Limited { samples: [], peak: peaks.max() else 0 }
  for at, need in needs {
    var gain = need
    for later in at + 1..needs.size {
      gain = min(gain, needs[later] + 1_000_000 * (later - at) / settings.fall)
    }

    for earlier in 0..at {
      gain = min(gain, needs[earlier] + 1_000_000 * (at - earlier) / settings.rise)
    }

    if gain < 1_000_000 { result.limited += 1 }
    for sample in samples[2 * at..2 * at + 2] {
      exact = F64(sample * gain) / 1_000_000.0
      result.samples.push(exact.round().to_int() else panic("a sample is finite"))
    }
  }

  result
}
