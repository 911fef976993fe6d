# Notes

## Open questions
None.

## Rules that must always hold
1. The output is exactly as long as the end position of the last track, with no gap and no repeat.
2. A stretch is never settled until every open track has supplied samples or declared silence for
   it. Audio is returned at once up to exactly EARLY + FALL frames before the settled position, and
   a successful `finish` returns the rest.
3. Overloud sums are clamped and counted, and never wrap around.
4. Every sample, volume, pan and fade lands on the exact position that it was given, however far the
   mix looks ahead. One that comes too late for that is refused. The sound is the same however the
   tracks were split into blocks and interleaved.
5. Background tracks dip while a voice is active, and come back afterward. No other track dips.
   When EARLY is at least ATTACK, they're all the way down on every loud frame of a voice.
6. A track that runs too far ahead is told to wait. The track that the mix needs never is, however
   far the mix looks ahead.
7. A refused command changes nothing.
8. The server lets in no more mixes than it has memory for, however large they become. The one
   exception is a server with less than 128 MiB, which still takes one, and may lose a very large one.
9. With a `limit`, no sample's magnitude is ever over CEILING, and a frame that's at least FALL
   before or RISE after every peak over CEILING is untouched.
10. What a `cut` drops leaves no trace in the mix. What it keeps, and every other track, is played
    in full. One that comes too late for that, or for rule 1, is refused.
11. A level gives exactly the replies and sound that its nearest millionth gives.

## Other rules that a caller would notice
- A line's words may be separated by any spaces and tabs, and it may end in a carriage return. A
  number may have leading zeros.
- A block with several faults gets the first of `no-such-track`, `partial-frame`, `out-of-order`,
  `too-long` and `wait`. Even an empty block may have to wait.
- `error still-open` names the track that has been open the longest.
- A fade that begins before its track's START is already under way when the track starts.
- Instructions for the same position apply in the order that they were sent, so `volume` 0 and then
  `fade` is a fade in.
- A track that supplies nothing still has an end position, and counts toward the output's length.
- Whether a `cut` is late goes by positions alone, so settled silence can't be cut either.
- Tracks are summed in millionths of a sample. The total is rounded once, with halves away from
  zero, and then clamped, so a loud track can be canceled by another. There's no dither.
- Each step of a fade or a dip, and each volume times its pan, is truncated to whole millionths.
  That moves a loud track by hundredths of a sample, so a sum of many can be a sample or more from
  the exact one.
- Each voice is measured by itself, before its pan.
- Looking ahead finds only silence past the end of the mix, and LIMITED counts no frame there.
- Declared silence never has to wait, since it takes no memory.
- A full server turns a new caller away, and doesn't drop a mix that has paused between commands.
  But a caller that hasn't sent its first command may lose its place, and is told `error full`.
- A finished mix may keep its place for a few seconds, unless its caller closes the connection.
- There's no quota, so one caller can take every place, and keep each with a line every ten minutes.
- A shutdown loses the mixes under way within 4 seconds. A mix that's lost, for any reason, doesn't
  return the audio that was held back.
