# Reviews

## 2027-01-07, at 14eb456: no bug found

**What was tried,** all through the built server:
- 6,000 random mixes against a separate model, with every command, misplaced and late ones, cuts at
  each edge, reused names, 32 tracks, early dips and limits. Every reply, sample and count agreed,
  and so did the amount of audio that was held back after each command.
- Odd numbers, spacing and line ends, lines at the limit, positions at 10^12, the edge of `wait`, and
  samples that look like commands, HTTP, TLS or STUN.
- A half-closed connection, a block cut short, junk after `finish`, both idle limits in real time, a
  stranger naming another caller's track, 4,000 mixes back to back on a server with one place, and a
  shutdown and restart.
- Three hours of silence at the longest look-ahead (24 s), while another caller on that core never
  waited 2 ms. One program of 30,000 clips, each of them cut (4 s, in 9 MiB).
- Full servers of 128 MiB to 1 GiB, running the largest mixes with uneven blocks, repeated `duck` and
  `limit`, and tracks that were cut and opened again. Every mix finished.

**For the owner to decide.** README.md or NOTES.md gives each of these, but each could hurt a caller.
The likeliest come first.
1. **Should ending the last voice before the `cut` leave the music uncuttable?** With music supplied
   to 130,000 and a voice to 4,800, `end host 4800` returns all 130,000 frames, and `cut music 4800`
   gets `error late 130000`. Likewise an unwanted outro that's opened at 480,000 leaves 9.9 s of dead
   air at 48 kHz, which is what the ticket wanted rid of. Cutting first works in both cases.
2. **Should a `cut` reach audio that's settled but not yet returned?** With EARLY 4,800 and both
   tracks at 4,800 or more, no audio has come, but `cut music 4000` gets `error late 4800`. And the
   track that's furthest behind can never be cut back, so a voice under music that was sent ahead
   can't have its tail trimmed. This and the last are the open question in NOTES.md.
3. **Should a level with over six places lose the whole mix?** `volume a 0 0.7079457843841379`, which
   is -3 dB as a float prints, gets `error bad-command`, and the connection closes.
4. **Should the first `open` settle the silence before it?** After `open host voice mono 48000`,
   `open music background mono 0` gets `error late 48000`. An empty track that holds the mix avoids it.
5. **Is it still fine that a mix can be shut out or lost?** A caller that has only opened a track
   keeps the one place of a 128 MiB server for ten minutes, and others get `error full`. A shutdown
   loses a mix and its held-back audio. At 64 MiB, the largest mix stalls for 30 s and then gets
   `error full`, though four tracks finish.

## 2027-01-07, at 0418f4a: no bug found

**What was tried,** all through the built server, and where the review above hadn't looked:
- The build from before `cut`, on 2,000 random mixes without one. Every byte agreed, with the commands
  sent ahead and split at random. Ten minutes of a voice over music took about 2.5 s in both.
- A mix of 25 hours at 48 kHz. A scene with a fade, a pan, a dip, a limit and a cut came out the same
  across positions 2^31 and 2^32 as near 0, in 4 MiB. Also 102,400 volumes and pans on one track.
- Callers that read at 4 to 192 KB/s for four minutes, or paused for 55 s after `finish`. Callers that
  write a line and its samples apart, or send until they're told to wait. The README's example.
- 148 of the largest mixes in turn on 128 MiB servers of 1 to 64 cores, most of them abandoned: closed
  or reset, mid-block, mid-audio or after a bad line. Each freed its place at once, and memory stayed
  under 80 MiB. Four tracks with the longest look-ahead finish in 32 MiB, but not in 16.
- 13,000 short mixes from up to 200 callers at once, on 1 to 16 places. None that was let in was lost
  or wrong. Floods of refusals, `duck`, `wait` and `cut` held up a neighbor for under 6 ms.
- IPv6, port 0, bad addresses, a limit of 64 files, a signal during a short mix, and a server that was
  frozen for 65 s in the middle of a block.

**For the owner to decide,** besides the five above, which are still open. None breaks a stated rule.

6. **Should a track that has ended still take a `cut` or a fade?** A caller may well `end` its music
   when the file runs out. With the voice holding the mix at 0, `end music 130000` makes both
   `cut music 4800` and `fade music 2400 2400 0` get `error no-such-track`. The mix is then
   `done 130000 0`, though none of it was settled. The ticket only cuts an open track, so the caller
   has to leave the music open until it knows where the program ends.
7. **Should an instruction before a track's START be accepted when its name was reused?** With the mix
   held at 0, a `clip` supplies 0 to 4 and ends, and a new `clip` opens at 4. `fade clip 2 2 0`, meant
   for the first, gets `ok`. The first isn't faded, and all of the second is silent, with no warning.
   A name for each clip avoids it.
8. **Should ended clips count toward the 32?** A caller that opens its music and then sends each
   sentence as a track, ending each one, gets `error too-many-tracks` on the 32nd, with only the music
   open. Supplying the music as it goes avoids it.
9. **May a very slow caller lose its mix?** One that read steadily at 2 KB/s was reset after 97 s. On
   a full server, one that sent a block at 100 bytes a second got `error full` partway through it. Both
   are the server library's limits, and far slower than speech. README.md gives neither.
