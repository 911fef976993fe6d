# Notes

## Open questions
SPEC.md is a short brief. These are the readings that were chosen where it's silent.
- **Does one caller send all of a mix?** Yes: a connection is one mix, and nothing outlives it.
- **May one track's blocks come out of order?** No. Tracks interleave freely, but each block starts
  where its track's last one ended, and any other is refused with the position that's expected.
- **When is a voice "active"?** While it's louder than a threshold, and for a hold time after that.
  So the music comes back up in a long pause, even if the pause is sent as samples.
- **What does "told to wait" do with the block?** It's refused, and the caller sends it again.
- **Does declared silence have to wait?** No, since it takes no memory.
- **Is the stretch before a track's START declared silence?** Yes. So if the first track opens at
  48000, that much silence is returned at once, and an earlier track or a `duck` is then late. The
  alternative is to mix nothing until the caller says that its tracks are open.
- **Are 32 tracks enough?** Those that are opened ahead of time count, so a program of many clips
  has to open them as it goes. More would take about 2 MiB each, and so allow fewer mixes.
- **Are all callers trusted?** Yes. There's no sign-in, so one caller on the local network can take
  every place, and keep each with a line every ten minutes. The alternative is a token or a quota.
- **May a shutdown lose the mixes under way?** Yes, within 4 seconds, and their callers start again.
  The alternative is to wait for them, however long they take.

## Rules that must always hold
1. The output is exactly as long as the end position of the last track, with no gap and no repeat.
2. A stretch is never mixed until every open track has supplied samples or declared silence for it,
   and it's returned as soon as they all have.
3. Overloud sums are clamped and counted, and never wrap around.
4. Every sample, volume, pan and fade lands on the exact position that it was given, however the
   tracks were cut into blocks and interleaved. One that comes too late for that is refused.
5. Background tracks dip while a voice is active, and come back afterward. No other track dips.
6. A track that runs too far ahead is told to wait, but the track that the mix needs never is.
7. A refused command changes nothing.
8. The server lets in no more mixes than it has memory for, however large they become.

## Other rules that a caller would notice
- Instructions for the same position apply in the order that they were sent, so `volume` 0 and then
  `fade` is a fade in.
- A track takes no more instructions once it has ended, even for a stretch that isn't mixed yet.
- A track that supplies nothing still has an end position, and counts toward the output's length.
- Tracks are summed in millionths of a sample. The total is rounded once, with halves away from
  zero, and then clamped, so a loud track can be canceled by another. There's no dither.
- Cutting levels to millionths moves a loud track by hundredths of a sample, so a sum of many can be
  a sample or more from the exact one.
- Each voice is measured by itself, before its pan. One at volume 0 causes no dip.
- A dip starts on the voice's first loud frame, and doesn't look ahead.
- Left and right are counted apart, so one frame can add two to the clamped count.
- A block of output has at most 8,192 frames.
- A full server turns a new caller away, and doesn't drop a mix that has paused between commands.
  But a caller that hasn't sent its first command may lose its place, and is told `error full`.
- A finished mix may keep its place for a few seconds, unless its caller closes the connection.
