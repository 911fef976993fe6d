# Live Track Mixer

Live Track Mixer is a TCP server that mixes several audio tracks into one stereo stream. It's for
teams that assemble spoken programs automatically, such as a news bulletin that has synthesized
speech, music and sound effects.

Your program sends each track's samples as it gets them, along with any volumes, pans and fades. The
server lines the tracks up, puts each fade on its exact sample, dips the music under the speech, and
returns the mix as it goes. It takes and returns raw samples, so your program reads and writes any
audio files.

## Make your first mix
You need Stet to build the server, and Python 3.8 or later to run the example.

**1.** In this folder, build the server and start it. It prints `listening on 127.0.0.1:9000`, and
runs until you press Ctrl-C.

    stet build
    tmp/main --listen 127.0.0.1:9000

There's no sign-in or encryption, so listen only where you trust the callers.

**2.** Save this as example.py. A low tone stands in for the music, and a high one for the voice.

```python
import math, socket, struct, wave

server = socket.create_connection(("127.0.0.1", 9000))
replies = server.makefile("rb")

def call(line, payload=b""):
    server.sendall(line.encode() + b"\n" + payload)
    while (reply := replies.readline().decode().split())[0] == "audio":
        output.writeframes(replies.read(int(reply[2])))
    assert reply[0] in ("ok", "done"), reply
    return reply

def tone(name, hertz, start, end):
    for at in range(start, end, 4800):
        block = [int(8000 * math.sin(i * hertz * math.tau / 48000)) for i in range(at, at + 4800)]
        call(f"samples {name} {at} 9600", struct.pack("<4800h", *block))
    call(f"end {name} {end}")

with wave.open("mix.wav", "wb") as output:
    output.setparams((2, 2, 48000, 0, "NONE", ""))
    call("open music background mono 0")
    call("open host voice mono 48000")
    call("volume music 0 0")
    call("fade music 0 24000 1")
    call("fade music 120000 24000 0")
    call("pan host 48000 -1")
    tone("host", 880, 48000, 72000)
    tone("music", 220, 0, 144000)
    print(*call("finish"))
```

**3.** Run it in a second terminal.

    python3 example.py

It prints `done 144000 0`, which says that the mix has 144,000 frames and that no sample was too
loud. It also writes mix.wav in the current folder. That's three seconds of the low tone, which
fades in and out. After one second, it dips under the high tone, which plays on the left.

The rest of this page gives [the protocol](#the-protocol), [what's proved](#whats-proved),
[what's only tested](#whats-only-tested), and the server's [memory and speed](#memory-and-speed).

## The protocol
A connection is one mix. A command is a line of words. It's answered by any audio that it made
ready, and then by one line, which is `ok` unless it's given below. You can send commands without
waiting for their replies, as long as you keep reading.

Samples are signed 16-bit little-endian, with left before right in stereo. A *frame* is what plays
at one instant, and positions and lengths count frames, up to 10^12. The server never needs to know
the sample rate, but all the tracks have to share one.

A LEVEL or SIDE is a decimal with any number of places that fits the line, with or without an
exponent, such as `0.7079457843841379` or `6.1e-17`. It's rounded as written to the nearest
millionth, with halves away from zero, and only then checked against its range. Every other number
is whole, and has only digits.

| Command | What it does |
|-|-|
| `open NAME ROLE CHANNELS START` | Opens a track that's silent before START. ROLE is `voice`, `background` or `effect`, and CHANNELS is `mono` or `stereo`. NAME is up to 64 ASCII letters, digits, `-` and `_` |
| `samples NAME POSITION BYTES` | Supplies a block, as the BYTES bytes (up to 262,144) that follow the line |
| `silence NAME POSITION LENGTH` | Declares silence |
| `volume NAME POSITION LEVEL` | Sets the volume from that frame on. It goes from 0 to 4, and starts at 1 |
| `fade NAME POSITION LENGTH LEVEL` | Moves the volume in a straight line, from what it is at POSITION to LEVEL at POSITION + LENGTH |
| `pan NAME POSITION SIDE` | Sets the pan from that frame on, from -1 (left) to 1 (right). It turns the far side down, so at 0 both sides are at full volume |
| `duck LEVEL THRESHOLD ATTACK HOLD RELEASE [EARLY]` | Sets how the background dips. It starts as `duck 0.25 300 960 14400 24000`, which suits 48 kHz |
| `limit CEILING FALL RISE` | Turns the whole mix down smoothly around its peaks. Without it, they're clamped |
| `end NAME POSITION` | Ends a track, and frees its name |
| `cut NAME POSITION` | Ends a track like `end`, at a position that it may have passed, and drops what it supplied from there on |
| `finish` | Once every track has ended, returns any audio that was held back, replies `done LENGTH CLAMPED` and closes the connection. With a `limit`, that's `done LENGTH CLAMPED LIMITED PEAK` |

A `volume`, `fade` or `pan` is called an *instruction*.

**Audio** is *returned* as `audio POSITION BYTES CLAMPED`, followed by that many bytes of stereo
frames. Such a block has at most 8,192 frames. CLAMPED counts the samples that were overloud, so one
frame can add two.

**Settling.** A track has *covered* the silence before its START, and the samples and silence that
it has supplied. A stretch is *settled* as soon as every open track has covered it. With no track
open, the mix is settled to the furthest end of any track. Settled audio is returned at once, unless
it's *held back* because the mix looks ahead. Either way, no command can change what's in it.

So open each track, and send each instruction, before the others cover its position. That means
opening the earliest track first. Or have an empty track hold the mix at 0 while you open the others
in any order. It's one of the mix's 32 tracks until it ends:

    open hold effect mono 0
    open host voice mono 48000
    open music background mono 0
    end hold 0

**Order.** A track's `samples`, `silence` and `end` each have to be at the position that it has got
to. Instructions can come in any order. A volume or a fade takes over from one that's under way.

**Ending.** An ended track takes no `cut` or instruction, even for a stretch that isn't settled yet.
So leave music open for as long as you may want to fade or cut it, even after its file has run out.
The mix waits for an open track, so declare silence for it if the others go on past its samples.

**Cutting.** A `cut` makes POSITION the track's end position, and can't be past where the track has
got to. What it drops isn't heard, causes no dip, and adds nothing to CLAMPED, LIMITED or PEAK. The
frames before it keep their volumes and pans, and no fade is added. What's settled can't be cut,
even if it's still held back, and gets `error late`. So to end a program with its speech, cut the
music while the voice is still open and holds the mix there:

    cut music 480000
    end host 480000

A POSITION before START withdraws the track, and still counts toward the output's length. Until the
settled position passes START, POSITION may be as early as 0, unless that would leave the output
longer than every track, or the next rule refuses it.

**Reusing a name.** A command always goes to the open track with its name. So that one meant for an
earlier track doesn't land there, a `volume`, `fade`, `pan` or `cut` gets `error name-reused` when
its POSITION is all of these:
- at or after the settled position
- before the START of the open track with that name
- before the end position of any earlier track with that name, whether it was ended or cut

This can't catch every such mistake. Where two tracks with one name overlap, the open one takes the
command. A `cut` before the settled position can still withdraw the open one, too. To be safe, give
each clip its own name. To withdraw a track whose name was reused, cut it at the furthest end of
the earlier ones, or at its own START if that comes first.

**Waiting.** A block that would end more than 262,144 frames past the audio returned so far gets
`wait POSITION`, and isn't kept. Supply the other tracks, and send it again once the audio has
reached that position.

**Ducking.** A voice is active while a sample, times its volume, is louder than THRESHOLD (0 to
32768), for EARLY frames before, and for HOLD frames after. While any is, background tracks dip
toward LEVEL (0 to 1) times their volume. A full dip takes ATTACK frames, and coming back takes
RELEASE. Those two are at least 1, and they and HOLD are at most 1,000,000. EARLY is 0 to 96,000,
and 0 if it's left out. The dip may begin before position 0, so a program that opens with speech can
start with its music down. Effects neither dip nor cause a dip.

**Limiting.** CEILING is 1 to 32,767, FALL is 1 to 24,000, and RISE is 1 to 1,000,000. A frame's
*peak* is the larger magnitude of its two sums, after dipping and rounding. Its *need* is CEILING /
peak if the peak is over CEILING, and otherwise 1. Its *gain* is the least of its own need, each
later frame's need plus distance / FALL, and each earlier frame's need plus distance / RISE, with
each quotient truncated to whole millionths. Both sums are multiplied by the gain and rounded,
halves away from zero. LIMITED counts the frames, silent or not, whose gain was below 1. PEAK is the
greatest peak, or 0 in an empty mix.

**Looking ahead.** Until `finish`, audio is returned up to exactly EARLY + FALL frames before the
settled position, even while no track is open. FALL counts as 0 without a `limit`. `duck` and
`limit` are late once the settled position is above 0. Until then they may come in either order, and
each wholly replaces the last of its kind. For speech at 48 kHz, try:

    duck 0.25 300 4800 14400 24000 4800
    limit 29204 480 24000

The music then goes down over the 100 ms before the first word, peaks stay within -1 dB, and 110 ms
of audio is held back. Keep EARLY at least ATTACK, so that the dip is complete when speech starts.

**Refusals.** A refused command changes nothing, and the mix carries on.

| The reply | Why |
|-|-|
| `error out-of-order POSITION` | The track has got to POSITION |
| `error late POSITION` | Everything before POSITION is settled |
| `error no-such-track`, `error name-taken` | No open track has that name, or one already has |
| `error name-reused` | The command may have been meant for an earlier track with that name. This is checked before `too-many-changes` |
| `error partial-frame` | BYTES isn't a whole number of frames |
| `error too-long` | The track would pass position 10^12 |
| `error too-many-tracks` | 32 tracks are open, or have an end position that's after the settled position |
| `error too-many-changes` | The track has 4,096 volumes and fades, or 4,096 pans, at or after the settled position |
| `error still-open NAME` | `finish` came before that track's `end` or `cut` |

The server closes the connection, and the mix is lost, after `error bad-command` (which includes a
number that's out of range or isn't finite, or a line over 256 bytes), `error idle` (10 minutes
between commands, or one in the middle of one), `error full` and `error shutting-down`. It also
drops a caller that leaves its replies unread for a minute, or that's still being sent audio a few
seconds into a shutdown. A mix is only complete if it ends with `done`.

**Slow callers.** To keep your mix, read at about 8 KB a second or more while replies are waiting.
The server only learns of your reading in steps of some hundreds of KB, and resets the connection
after a minute without one. So a caller that reads steadily at 2 KB a second can be dropped, and one
that has raised its receive buffer to megabytes needs about 16 KB a second.

Send each command and its samples at about 300 bytes a second or more. A full server may give the
place of a slower sender to a newcomer, with `error full`. One that's short of memory may end a slow
sender's mix too. Otherwise, only the limits on pauses above apply. For comparison, audio at 48 kHz
comes back at 192 KB a second.

## What's proved
Stet's prover checks these for every mix, from a command that has been read to the bytes that are
handed to the connection. It assumes that memory doesn't run out, and trusts Stet's own libraries.

- **The output is whole.** It's returned in order, with no gap and no repeat. When `done` comes,
  it's exactly as long as the furthest end of any track.
- **Nothing comes early or late.** A stretch is settled just when every open track has covered it,
  and all but the last EARLY + FALL settled frames are returned before the next command is read. The
  track that the mix needs is never told to wait.
- **Commands do no harm.** The mixer accepts one exactly when it's in order, on time, within the
  limits and not refused for a reused name. A refused one changes nothing, and a command for one
  track changes no other. A `cut` drops just what's at or after its position.
- **The sum is right.** Each sample and instruction lands on the position that it was given. The
  output is the rounded sum of the tracks at their volumes, pans and dip, which are truncated to
  millionths. Without a `limit`, an overloud sum is clamped and counted, and never wraps around.
- **Only background tracks dip,** and never below LEVEL. They're all the way down once a voice has
  been active for ATTACK frames, and back up once none has been loud for HOLD + RELEASE frames,
  unless one is about to be.
- **A `limit` holds.** Each frame gets just the gain that's given above, and no sample's magnitude
  is over CEILING.
- **Nothing overflows or panics** while a command is parsed and carried out, or audio is mixed.

The exact claims are beside the code. `stet prove` checks them, and `stet prove --list-claims` lists
them.

## What's only tested
These rest on the tests, which `stet test --scripts` runs.

- **Reading a line** gives the command that was written, with each level rounded to its nearest
  millionth. That's tried on generated values, and at each number's limits.
- **The replies** are worded as above, and each line comes after its command's audio. A good command
  gets `ok`, and a refused one gets the right error. Of the wording, only that of `audio` is proved.
- **The numbers in this page** are the ones in the code, such as the 32 tracks, the 262,144 frames
  that a track may run ahead and the ducking's defaults. A settled instruction stops counting toward
  its track's 4,096.
- **A connection** keeps the same mix between commands. Slow, silent and simultaneous callers, a
  full server and a shutdown are tried on a simulated network.
- **A server has the memory** for the mixes that it lets in. test/run.stet fills a small built
  server with the largest mixes, which all have to finish.

The tests also compare the mixer with a slow model, on generated mixes. The model is written apart
from both the code and its claims.

## Memory and speed
The server takes one mix at a time for each 128 MiB of its memory, and always at least one. That
memory is the machine's or the container's, unless you set a limit such as `STET_MEMORY=2G`. On a
server with less than 128 MiB, a very large mix can be lost partway. An ordinary one of four tracks
finishes in 64 MiB.

The figures below were measured by hand, on x86-64 Linux over loopback, and so were the slowest
rates of reading and sending above. Other machines will differ a little.

The largest mix has 32 stereo tracks that are full of instructions, and 31 of them are as far ahead
as they may be. This is the peak resident memory (VmHWM) of a whole server that ran one such mix:

| Cores (`STET_CORES`) | Idle | The largest mix | With EARLY and FALL at their largest |
|-|-|-|-|
| 1 | 2 MiB | 59 MiB | 65 MiB |
| 4 | 3 MiB | 63 MiB | 66 MiB |
| 16 | 5 MiB | 76 MiB | 80 MiB |

An hour of a voice over music at 48 kHz, in 960-frame blocks, took about 16 seconds on one core, and
up to 24 with EARLY and FALL at their largest.

## The code
In src/, talk.stet serves a connection, and protocol.stet reads and writes its bytes. mixer.stet
lines up the tracks (track.stet), each of which has a volume and a pan (envelope.stet). They're
added up in bus.stet, and master.stet takes it from there. summing.stet holds each frame back until
ducking.stet knows its dip, limiting.stet holds it back until it knows its gain
(sliding_minimum.stet), and output.stet clamps it. lemmas/ has steps that only the proofs need.

The tests of what a caller sees are in src/scenes/, which has a file for each subject, and those of
connections are in src/main.tests. The slow model is in src/mixer.tests and src/limit_model.tests.
NOTES.md has the rules that must always hold.
