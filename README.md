# Live Track Mixer

A TCP server that mixes interleaved audio tracks into one stereo stream, with fades placed at exact
samples and music that dips under speech.

    stet build
    tmp/main --listen 127.0.0.1:9000

There's no sign-in or encryption, so listen only where you trust the callers.

## An example
This writes mix.wav: three seconds of a low tone, which fades in and out, and dips under a high one.

```python
import math, socket, struct, wave

server = socket.create_connection(("127.0.0.1", 9000))
replies = server.makefile("rb")

def call(line, payload=b""):
    server.sendall(line.encode() + b"\n" + payload)
    while (reply := replies.readline().decode().split())[0] == "audio":
        output.writeframes(replies.read(int(reply[2])))
    assert reply[0] in ("ok", "done"), reply
    return reply

def tone(name, hertz, start, end):
    for at in range(start, end, 4800):
        block = [int(8000 * math.sin(i * hertz * math.tau / 48000)) for i in range(at, at + 4800)]
        call(f"samples {name} {at} 9600", struct.pack("<4800h", *block))
    call(f"end {name} {end}")

with wave.open("mix.wav", "wb") as output:
    output.setparams((2, 2, 48000, 0, "NONE", ""))
    call("open music background mono 0")
    call("open host voice mono 48000")
    call("volume music 0 0")
    call("fade music 0 24000 1")
    call("fade music 120000 24000 0")
    call("pan host 48000 -1")
    tone("host", 880, 48000, 72000)
    tone("music", 220, 0, 144000)
    print(*call("finish"))  # done 144000 0
```

## The protocol
A connection is one mix. A command is a line of words. It's answered by any audio that it made
ready, and then by one line, which is `ok` unless it's given below. You can send commands without
waiting for their replies, as long as you keep reading.

Samples are signed 16-bit little-endian, with left before right in stereo. A *frame* is what plays
at one instant, and positions and lengths count frames, up to 10^12. The server never needs to know
the sample rate, but all the tracks have to share one. Levels are decimals of up to six places.

| Command | What it does |
|-|-|
| `open NAME ROLE CHANNELS START` | Opens a track that's silent before START. ROLE is `voice`, `background` or `effect`, and CHANNELS is `mono` or `stereo`. NAME is up to 64 ASCII letters, digits, `-` and `_` |
| `samples NAME POSITION BYTES` | Supplies a block, as the BYTES bytes (up to 262,144) that follow the line |
| `silence NAME POSITION LENGTH` | Declares silence |
| `volume NAME POSITION LEVEL` | Sets the volume from that frame on. It goes from 0 to 4, and starts at 1 |
| `fade NAME POSITION LENGTH LEVEL` | Moves the volume in a straight line, from what it is at POSITION to LEVEL at POSITION + LENGTH |
| `pan NAME POSITION SIDE` | Sets the pan from that frame on, from -1 (left) to 1 (right). It turns the far side down, so at 0 both sides are at full volume |
| `duck LEVEL THRESHOLD ATTACK HOLD RELEASE` | Sets how the background dips, before any audio has been returned. It starts as `duck 0.25 300 960 14400 24000`, which suits 48 kHz |
| `end NAME POSITION` | Ends a track, and frees its name |
| `finish` | Once every track has ended, replies `done LENGTH CLAMPED` and closes the connection |

**Audio** comes as `audio POSITION BYTES CLAMPED`, followed by that many bytes of stereo frames.
CLAMPED counts the samples that were overloud. A stretch is sent as soon as every open track has
covered it, so open each track, and send each instruction, before the others cover its position.
That includes the silence before a START, so open the earliest track first.

**Order.** A track's `samples`, `silence` and `end` each have to be at the position that it has got
to. Instructions can come in any order. A volume or a fade takes over from one that's under way.

**Waiting.** A block that would end more than 262,144 frames past the audio returned so far gets
`wait POSITION`, and isn't kept. Supply the other tracks, and send it again once the audio has
reached that position.

**Ducking.** A voice is active while a sample, times its volume, is louder than THRESHOLD (0 to
32768), and for HOLD frames after. While any is, background tracks dip toward LEVEL (0 to 1) times
their volume. A full dip takes ATTACK frames, and coming back takes RELEASE. Those two are at least
1, and all three times are at most 1,000,000. Effects neither dip nor cause a dip.

| A refusal, after which the mix carries on | Why |
|-|-|
| `error out-of-order POSITION` | The track has got to POSITION |
| `error late POSITION` | Everything before POSITION has been mixed |
| `error no-such-track`, `error name-taken` | No open track has that name, or one already has |
| `error partial-frame` | BYTES isn't a whole number of frames |
| `error too-long` | The track would pass position 10^12 |
| `error too-many-tracks` | 32 tracks are open, or have ended and aren't fully mixed |
| `error too-many-changes` | The track has 4,096 volumes and fades, or 4,096 pans, that haven't begun |
| `error still-open NAME` | `finish` came before that track's `end` |

The server closes the connection, and the mix is lost, after `error bad-command` (which includes a
number that's out of range, or a line over 256 bytes), `error idle` (10 minutes between commands, or
one in the middle of one), `error full` and `error shutting-down`. It also drops a caller that
leaves its replies unread for a minute. A mix is only complete if it ends with `done`.

## What's proved
These are about the mixing code, apart from the connection.
- The mix never passes the position that an open track has covered, and only stops when it reaches
  one. With no track open, it stops exactly at the furthest end of any track.
- Each block of output starts where the one before it ended.
- A sum that fits 16 bits is kept, and any other becomes the nearest limit and is counted. Working
  out the sums is only tested, and an overflow there is checked for at run time.
- A block's frames are stored at the positions that they were given, and a track holds at most
  262,144. Playing them back is only tested.
- A block is only told to wait if it's too far ahead, and never if it's the one that the mix needs.
- A refused command leaves the mix as it was, and an instruction for a mixed position is refused.
  That good commands are accepted is only tested.
- One fade starts from the level that it's given, never overshoots, and is at its target at its end.
  Choosing which fade applies, and that it's straight, are only tested.
- Ducking never turns the background up, or below LEVEL. When it dips is only tested.

## What's only tested
The value of each output sample is compared with a slow model, on generated interleavings of tracks
and instructions. The protocol, silent callers and shutting down are tested on a simulated network,
and test/run.stet runs four of the largest mixes at once through the built server.

An hour of speech over music at 48 kHz took 12 seconds on one core. The largest mix takes 55 MiB.

## The code
In src/, talk.stet serves a connection, and protocol.stet reads and writes its bytes. mixer.stet
lines up the tracks (track.stet), each of which has a volume and a pan (envelope.stet). They're
summed in bus.stet, dipped by ducking.stet and clamped in output.stet.
