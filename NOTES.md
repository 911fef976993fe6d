# Notes

## Open questions
None.

## Rules that must always hold
1. The output is exactly as long as the end position of the last track, with no gap and no repeat.
2. A stretch is never mixed until every open track has supplied samples or declared silence for it.
   It's then *settled*. Audio is returned at once up to exactly EARLY + FALL frames before the
   settled position, and a successful `finish` returns the rest.
3. Overloud sums are clamped and counted, and never wrap around.
4. Every sample, volume, pan and fade lands on the exact position that it was given, however the
   tracks were cut into blocks and interleaved. One that comes too late for that is refused.
5. Background tracks dip while a voice is active, and come back afterward. No other track dips.
   When EARLY is at least ATTACK, they're all the way down on every loud frame of a voice.
6. A track that runs too far ahead is told to wait, but the track that the mix needs never is.
7. A refused command changes nothing.
8. The server lets in no more mixes than it has memory for, however large they become. The one
   exception is a server with less than 128 MiB, which still takes one, and may lose a very large one.
9. With a `limit`, no sample's magnitude is ever over CEILING, and a frame that's at least FALL
   before or RISE after every peak over CEILING is untouched.
10. Looking ahead never moves, drops or adds a frame, and never makes the track that the mix needs
    wait. The sound is the same however the tracks are cut and interleaved.
11. What a `cut` drops leaves no trace in the mix, and what it keeps is played in full. One that
    comes too late for that, or for rule 1, is refused.
12. A `cut` drops nothing from any other track.
13. A level gives exactly the replies and sound that its nearest millionth gives.
14. A mix that reuses no name is never refused as `name-reused`.

## Other rules that a caller would notice
- Instructions for the same position apply in the order that they were sent, so `volume` 0 and then
  `fade` is a fade in.
- A track that supplies nothing still has an end position, and counts toward the output's length.
  So does one that's cut before its START, which is one of the 32 until that end is settled.
- Whether a `cut` is late goes by positions alone, so settled silence can't be cut either.
- Tracks are summed in millionths of a sample. The total is rounded once, with halves away from
  zero, and then clamped, so a loud track can be canceled by another. There's no dither.
- Cutting levels to millionths moves a loud track by hundredths of a sample, so a sum of many can be
  a sample or more from the exact one.
- Each voice is measured by itself, before its pan. One at volume 0 causes no dip.
- The music comes back up in a long pause, even if the pause is sent as samples.
- Looking ahead finds only silence past the end of the mix, and LIMITED counts no frame there.
- Declared silence never has to wait, since it takes no memory.
- Tracks that are opened ahead of time count toward the 32.
- Left and right are counted apart, so one frame can add two to the clamped count.
- A block of output has at most 8,192 frames.
- A full server turns a new caller away, and doesn't drop a mix that has paused between commands.
  But a caller that hasn't sent its first command may lose its place, and is told `error full`.
- A finished mix may keep its place for a few seconds, unless its caller closes the connection.
- There's no quota, so one caller can take every place, and keep each with a line every ten minutes.
- A shutdown loses the mixes under way within 4 seconds. A mix that's lost, for any reason, doesn't
  return the audio that was held back.
