part of mixer

// Playing a stretch leaves the tracks' later inputs as they were.
proof fn same_tracks_play_alike(tracks: [Track], before: [Track], start: Position) {
  require tracks.size == before.size
  require every i, track in tracks { track.plays_like(before[i], start) }
  claim every position in start..max_position {
    every input: Input {
      count_playing(tracks, input, position) == count_playing(before, input, position)
    }
  }
}

// Dropping the tracks that have been played to their ends loses only silence.
proof fn finished_tracks_are_silent(tracks: [Track], end: Position) {
  claim every position in end..max_position {
    every input: Input {
      input.frame == Frame {}
        or count_playing(tracks.filter(track => track.covered > end), input, position)
          == count_playing(tracks, input, position)
    }
  }
}
