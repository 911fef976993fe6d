// The quantities that audio is measured in.

pub const max_position = 1_000_000_000_000  // about 240 days at 48 kHz

// How far past the returned audio a track's samples may reach, which is about 5 seconds at 48 kHz.
pub const max_lead = 262_144

pub const max_tracks = 32  // counting those that have ended, until their ends are settled

// A number of frames from the start of the mix.
pub type Position = Int where 0 <= it <= max_position

pub type FrameCount = Int where 0 <= it <= max_position

// The samples that play at one position.
pub data Frame { left: i16 = 0, right: i16 = 0 }

// Levels are in millionths, so this is the one that leaves a sample as it is.
pub const unity = 1_000_000

pub type Fraction = Int where 0 <= it <= unity  // a level that can only turn a sample down
pub type Volume = Int where 0 <= it <= 4 * unity
pub type Pan = Int where -unity <= it <= unity  // from left to right

// A volume or a pan.
pub type Level = Int where -unity <= it <= 4 * unity

// What the tracks add up to in one frame. Until it's limited or clamped, it may not fit in 16 bits.
pub data Sum { left: Int = 0, right: Int = 0 }

pub const max_sum = max_tracks * 32768 * 4  // every track at full scale and full volume

pub spec fn Sum.exact_peak(self) -> Int { max(@left.abs(), @right.abs()) }

// Rounds millionths to the nearest sample, and halves away from zero.
pub spec fn rounded(millionths: Int) -> Int {
  size = (2 * millionths.abs() + unity) / (2 * unity)
  if millionths < 0 { -size } else { size }
}

pub fn unscale(scaled: Int) -> Int {
  claim result == rounded(scaled)
  claim 2 * (result * unity - scaled).abs() <= unity

  (scaled + scaled.sign() * (unity / 2)) / unity
}
