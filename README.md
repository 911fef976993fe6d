# Live Track Mixer

A TCP server that mixes interleaved audio tracks into one stereo stream, with fades placed at exact
samples and music that dips under speech.

    stet build
    tmp/main --listen 127.0.0.1:9000

There's no sign-in or encryption, so listen only where you trust the callers. The server takes one
mix at a time for each 128 MiB of its memory, and always at least one. That memory is the machine's
or the container's, unless you set a limit such as `STET_MEMORY=2G`. On a server with less than
128 MiB, a very large mix can be lost partway. An ordinary one of four tracks finishes in 64 MiB.

## An example
This writes mix.wav: three seconds of a low tone, which fades in and out, and dips under a high one.

```python
import math, socket, struct, wave

server = socket.create_connection(("127.0.0.1", 9000))
replies = server.makefile("rb")

def call(line, payload=b""):
    server.sendall(line.encode() + b"\n" + payload)
    while (reply := replies.readline().decode().split())[0] == "audio":
        output.writeframes(replies.read(int(reply[2])))
    assert reply[0] in ("ok", "done"), reply
    return reply

def tone(name, hertz, start, end):
    for at in range(start, end, 4800):
        block = [int(8000 * math.sin(i * hertz * math.tau / 48000)) for i in range(at, at + 4800)]
        call(f"samples {name} {at} 9600", struct.pack("<4800h", *block))
    call(f"end {name} {end}")

with wave.open("mix.wav", "wb") as output:
    output.setparams((2, 2, 48000, 0, "NONE", ""))
    call("open music background mono 0")
    call("open host voice mono 48000")
    call("volume music 0 0")
    call("fade music 0 24000 1")
    call("fade music 120000 24000 0")
    call("pan host 48000 -1")
    tone("host", 880, 48000, 72000)
    tone("music", 220, 0, 144000)
    print(*call("finish"))  # done 144000 0
```

## The protocol
A connection is one mix. A command is a line of words. It's answered by any audio that it made
ready, and then by one line, which is `ok` unless it's given below. You can send commands without
waiting for their replies, as long as you keep reading.

Samples are signed 16-bit little-endian, with left before right in stereo. A *frame* is what plays
at one instant, and positions and lengths count frames, up to 10^12. The server never needs to know
the sample rate, but all the tracks have to share one.

A LEVEL or SIDE is a decimal with any number of places that fits the line, with or without an
exponent, such as `0.7079457843841379` or `6.1e-17`. It's rounded as written to the nearest
millionth, with halves away from zero, and only then checked against its range. Every other number
is whole, and has only digits.

| Command | What it does |
|-|-|
| `open NAME ROLE CHANNELS START` | Opens a track that's silent before START. ROLE is `voice`, `background` or `effect`, and CHANNELS is `mono` or `stereo`. NAME is up to 64 ASCII letters, digits, `-` and `_` |
| `samples NAME POSITION BYTES` | Supplies a block, as the BYTES bytes (up to 262,144) that follow the line |
| `silence NAME POSITION LENGTH` | Declares silence |
| `volume NAME POSITION LEVEL` | Sets the volume from that frame on. It goes from 0 to 4, and starts at 1 |
| `fade NAME POSITION LENGTH LEVEL` | Moves the volume in a straight line, from what it is at POSITION to LEVEL at POSITION + LENGTH |
| `pan NAME POSITION SIDE` | Sets the pan from that frame on, from -1 (left) to 1 (right). It turns the far side down, so at 0 both sides are at full volume |
| `duck LEVEL THRESHOLD ATTACK HOLD RELEASE [EARLY]` | Sets how the background dips. It starts as `duck 0.25 300 960 14400 24000`, which suits 48 kHz |
| `limit CEILING FALL RISE` | Turns the whole mix down smoothly around its peaks. Without it, they're clamped |
| `end NAME POSITION` | Ends a track, and frees its name |
| `cut NAME POSITION` | Ends a track like `end`, at a position that it may have passed, and drops what it supplied from there on |
| `finish` | Once every track has ended, returns any audio that was held back, replies `done LENGTH CLAMPED` and closes the connection. With a `limit`, that's `done LENGTH CLAMPED LIMITED PEAK` |

**Audio** comes as `audio POSITION BYTES CLAMPED`, followed by that many bytes of stereo frames.
CLAMPED counts the samples that were overloud. A stretch is *settled* as soon as every open track has
covered it, and is sent then unless the mix looks ahead. So open each track, and send each
instruction, before the others cover its position. That includes the silence before a START, so open
the earliest track first. Or have an empty track hold the mix at 0 while you open the others in any
order. It's one of the 32 until it ends:

    open hold effect mono 0
    open host voice mono 48000
    open music background mono 0
    end hold 0

**Order.** A track's `samples`, `silence` and `end` each have to be at the position that it has got
to. Instructions can come in any order. A volume or a fade takes over from one that's under way.

**Ending.** An ended track takes no `cut` or instruction, even for a stretch that isn't settled yet.
So leave music open for as long as you may want to fade or cut it, even after its file has run out.
The mix waits for an open track, so declare silence for it if the others go on past its samples.

**Cutting.** A `cut` makes POSITION the track's end position, and can't be past where the track has
got to. What it drops isn't heard, causes no dip, and adds nothing to CLAMPED, LIMITED or PEAK. The
frames before it keep their volumes and pans, and no fade is added. What's settled can't be cut, even
if it's still held back, and gets `error late`. So to end a program with its speech, cut the music
while the voice is still open and holds the mix there:

    cut music 480000
    end host 480000

A POSITION before START withdraws the track, and still counts toward the output's length. Until the
settled position passes START, POSITION may be as early as 0, unless that would leave the output
longer than every track, or the next rule refuses it.

**Reusing a name.** A command always goes to the open track with its name. So that one meant for an
earlier track doesn't land there, a `volume`, `fade`, `pan` or `cut` gets `error name-reused` when its
POSITION is all of these:
- at or after the settled position
- before the START of the open track with that name
- before the end position of any earlier track with that name, whether it was ended or cut

This can't catch every such mistake. Where two tracks with one name overlap, the open one takes the
command. A `cut` before the settled position can still withdraw the open one, too. To be safe, give
each clip its own name. To withdraw a track whose name was reused, cut it at the furthest end of
the earlier ones, or at its own START if that comes first.

**Waiting.** A block that would end more than 262,144 frames past the audio returned so far gets
`wait POSITION`, and isn't kept. Supply the other tracks, and send it again once the audio has
reached that position.

**Ducking.** A voice is active while a sample, times its volume, is louder than THRESHOLD (0 to
32768), for EARLY frames before, and for HOLD frames after. While any is, background tracks dip
toward LEVEL (0 to 1) times their volume. A full dip takes ATTACK frames, and coming back takes
RELEASE. Those two are at least 1, and they and HOLD are at most 1,000,000. EARLY is 0 to 96,000,
and 0 if it's left out. The dip may begin before position 0, so a program that opens with speech can
start with its music down. Effects neither dip nor cause a dip.

**Limiting.** CEILING is 1 to 32,767, FALL is 1 to 24,000, and RISE is 1 to 1,000,000. A frame's
*peak* is the larger magnitude of its two sums, after dipping and rounding. Its *need* is CEILING /
peak if the peak is over CEILING, and otherwise 1. Its *gain* is the least of its own need, each
later frame's need plus distance / FALL, and each earlier frame's need plus distance / RISE, with
each quotient cut to whole millionths. Both sums are multiplied by the gain and rounded, halves away
from zero. LIMITED counts the frames, silent or not, whose gain was below 1. PEAK is the greatest
peak, or 0 in an empty mix.

**Looking ahead.** Until `finish`, audio is returned up to exactly EARLY + FALL frames before the
settled position, even while no track is open. FALL counts as 0 without a `limit`. `duck` and `limit`
are late once the settled position is above 0. Until then they may come in either order, and each
wholly replaces the last of its kind. For speech at 48 kHz, try:

    duck 0.25 300 4800 14400 24000 4800
    limit 29204 480 24000

The music then goes down over the 100 ms before the first word, peaks stay within -1 dB, and 110 ms
of audio is held back. Keep EARLY at least ATTACK, so that the dip is complete when speech starts.

| A refusal, after which the mix carries on | Why |
|-|-|
| `error out-of-order POSITION` | The track has got to POSITION |
| `error late POSITION` | Everything before POSITION is settled |
| `error no-such-track`, `error name-taken` | No open track has that name, or one already has |
| `error name-reused` | The command may have been meant for an earlier track with that name. This is checked before `too-many-changes` |
| `error partial-frame` | BYTES isn't a whole number of frames |
| `error too-long` | The track would pass position 10^12 |
| `error too-many-tracks` | 32 tracks are open, or have ended and aren't fully settled |
| `error too-many-changes` | The track has 4,096 volumes and fades, or 4,096 pans, at or after the settled position |
| `error still-open NAME` | `finish` came before that track's `end` or `cut` |

The server closes the connection, and the mix is lost, after `error bad-command` (which includes a
number that's out of range or isn't finite, or a line over 256 bytes), `error idle` (10 minutes
between commands, or one in the middle of one), `error full` and `error shutting-down`. It also drops
a caller that leaves its replies unread for a minute, or that's still being sent audio a few seconds
into a shutdown. A mix is only complete if it ends with `done`.

**Slow callers.** To keep your mix, read at about 8 KB a second or more while replies are waiting.
The server only learns of your reading in steps of some hundreds of KB, and resets the connection
after a minute without one. So a caller that reads steadily at 2 KB a second can be dropped, and one
that has raised its receive buffer to megabytes needs about 16 KB a second.

Send each command and its samples at about 300 bytes a second or more. A full server may give the
place of a slower sender to a newcomer, with `error full`. One that's short of memory may end a slow
sender's mix too. Otherwise, only the limits on pauses above apply. For comparison, audio at 48 kHz
comes back at 192 KB a second.

## What's proved
The proofs start from a command that has been read, and stop at the bytes that are handed to the
connection. They assume that memory doesn't run out, and trust Stet's own libraries. They cover what
each command does to a mix. That a connection keeps the same mix between commands is only tested.

**Length and order**
- Nothing is settled until every open track has covered it.
- Before the next command is read, the mix is settled as far as the open track that's furthest
  behind. With no track open, it's settled to the furthest end of any track. The audio has been sent
  up to exactly EARLY + FALL frames before the settled position.
- The audio is sent from position 0 with no gap and no repeat, in blocks of at most 8,192 frames.
  Each block is sent just as the mixer returned it.
- `done` only comes once every track has ended. Its length is the furthest end, and is exactly the
  number of frames that have been sent. Its clamped count is the total of those blocks' counts.

**Commands**
- A command only succeeds if the mixer accepted it, just as it was read and with the bytes that
  followed it. None is carried out twice, and nothing else gives the mixer a command.
- The mixer accepts a command exactly when it's in order, on time, within the limits and not refused
  for a reused name. A refused one leaves the mix as it was.
- The mixer refuses a volume, fade, pan or cut as `name-reused` exactly when the three conditions
  above hold, counting every track that has ended in the mix. So it never does if no name was reused.
- An ended track stops counting toward the 32 once it's settled. A settled volume, fade or pan stops
  counting toward its track's 4,096 too, but that's only tested.
- `samples`, `silence`, `end` and each instruction change only the track that they name. Every other
  open track stays as it was, and an ended track still plays what it supplied.
- A `cut` silences its track from POSITION on, and keeps the samples, volumes and pans before that.
  Every other track stays as it was, and so does all that's settled. A cut is refused if it
  would drop samples or declared silence that are settled.
- A block that's in order is told to wait exactly when it's too far ahead, and never if it's the one
  that the mix needs. The position that it's told is the first at which it fits.

**The sound**
- Each sample is taken from the right bytes, and played at the position that it was given, wherever
  the blocks were cut. Declared silence is silent.
- A volume, fade or pan changes nothing before its position, and sets the level from there until the
  next one. A fade starts from the level that it finds, stays within a millionth of a straight line,
  never overshoots, and is at its target at its end.
- Each output sample is the sum of the tracks at their volumes, pans and dip, rounded to the nearest
  sample. Each level, and each volume times its pan, is first cut to whole millionths. Without a
  `limit`, a sum that fits 16 bits is kept, and any other is clamped and counted.
- With a `limit`, each sum is then multiplied by just the gain that's given above. No sample's
  magnitude is over CEILING, and none is clamped. A frame that's at least FALL before or RISE after
  every peak over CEILING is untouched. LIMITED and PEAK are as they're given above.
- Only background tracks dip, and never below LEVEL. They're all the way down once a voice has been
  active for ATTACK frames. If EARLY is at least ATTACK, they're all the way down whenever a voice is
  louder than THRESHOLD.
- There's no dip when no voice is louder than THRESHOLD in the last HOLD + RELEASE frames or the next
  EARLY frames.
- No sum can overflow. Parsing a command, carrying it out and mixing never panic.

## What's only tested
- **Reading a line.** Each command is read back from generated values, and each number is tried at
  and just past its limits. Rounding a level is tried on generated digits and exponents, from half a
  millionth below to half above.
- **The numbers in this page,** such as the ducking's defaults, the 32 tracks and the 262,144 frames
  of lead. The proofs take those from the code.
- **Replies.** That covers the wording of each line but `audio`, that a good command gets `ok`,
  which error most refused ones get, and that the line comes after the command's audio.
- **The connection.** Slow, silent and simultaneous callers, a full server and shutting down are
  tested on a simulated network. test/run.stet runs four of the largest mixes at once through the
  built server, cuts 31 tracks that are as far ahead as they may be, and gives 31 tracks one name and
  levels that fill their lines. The slowest rates of reading and sending were only measured by hand,
  on Linux over loopback.
- **Memory.** test/run.stet also counts the mixes that servers of several sizes let in, and fills a
  small one with the largest mixes, with and without the longest look-ahead. They all have to finish.

The mixer is also compared with a slow model, written apart from the code and its claims, on
generated interleavings of tracks, instructions and cuts, with and without an early dip and a limit.
The model mixes as if what was cut had never been sent. Some of those runs shorten the lead to six
frames more than the look-ahead, so that blocks are told to wait and are sent again. In others, clips
take turns with two names.

Speed was measured by hand. An hour of a voice over music at 48 kHz, in 960-frame blocks, took 16
seconds on one core, and 24 with EARLY and FALL at their largest. A single track took up to 1.9 times
as long with them as without. The largest mix takes 56 MiB, or 61 with that look-ahead.

## The code
In src/, talk.stet serves a connection, and protocol.stet reads and writes its bytes. mixer.stet
lines up the tracks (track.stet), each of which has a volume and a pan (envelope.stet). They're
added up in bus.stet, and master.stet takes it from there. summing.stet holds each frame until
ducking.stet knows its dip, limiting.stet holds it until it knows its gain (sliding_minimum.stet),
and output.stet clamps it. The claims are beside the code, and lemmas/ has steps that only their
proofs need.
