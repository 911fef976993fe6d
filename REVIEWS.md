# Reviews

## 2027-01-07, at 14eb456: no bug found

**What was tried,** all through the built server:
- 6,000 random mixes against a separate model, with every command, misplaced and late ones, cuts at
  each edge, reused names, 32 tracks, early dips and limits. Every reply, sample and count agreed,
  and so did the amount of audio that was held back after each command.
- Odd numbers, spacing and line ends, lines at the limit, positions at 10^12, the edge of `wait`, and
  samples that look like commands, HTTP, TLS or STUN.
- A half-closed connection, a block cut short, junk after `finish`, both idle limits in real time, a
  stranger naming another caller's track, 4,000 mixes back to back on a server with one place, and a
  shutdown and restart.
- Three hours of silence at the longest look-ahead (24 s), while another caller on that core never
  waited 2 ms. One program of 30,000 clips, each of them cut (4 s, in 9 MiB).
- Full servers of 128 MiB to 1 GiB, running the largest mixes with uneven blocks, repeated `duck` and
  `limit`, and tracks that were cut and opened again. Every mix finished.

**For the owner to decide.** README.md or NOTES.md gives each of these, but each could hurt a caller.
The likeliest come first.
1. **Should ending the last voice before the `cut` leave the music uncuttable?** With music supplied
   to 130,000 and a voice to 4,800, `end host 4800` returns all 130,000 frames, and `cut music 4800`
   gets `error late 130000`. Likewise an unwanted outro that's opened at 480,000 leaves 9.9 s of dead
   air at 48 kHz, which is what the ticket wanted rid of. Cutting first works in both cases.
2. **Should a `cut` reach audio that's settled but not yet returned?** With EARLY 4,800 and both
   tracks at 4,800 or more, no audio has come, but `cut music 4000` gets `error late 4800`. And the
   track that's furthest behind can never be cut back, so a voice under music that was sent ahead
   can't have its tail trimmed. This and the last are the open question in NOTES.md.
3. **Should a level with over six places lose the whole mix?** `volume a 0 0.7079457843841379`, which
   is -3 dB as a float prints, gets `error bad-command`, and the connection closes.
4. **Should the first `open` settle the silence before it?** After `open host voice mono 48000`,
   `open music background mono 0` gets `error late 48000`. An empty track that holds the mix avoids it.
5. **Is it still fine that a mix can be shut out or lost?** A caller that has only opened a track
   keeps the one place of a 128 MiB server for ten minutes, and others get `error full`. A shutdown
   loses a mix and its held-back audio. At 64 MiB, the largest mix stalls for 30 s and then gets
   `error full`, though four tracks finish.
