// Handles one connection, which is one mix. Each command is answered by the audio that it made
// ready, and then by one line.
import net
import tasks
import server/listener { EndReason }
import ./mixer { Mixer }
import ./output { Block }
import ./protocol { Command }
import ./refusal { Refusal }
import ./units { max_lead }

const max_output_frames = 8192  // in one block

pub const options: listener.Options = listener.Options {
  idle_timeout: 10m,  // A caller may be waiting for its speech to be synthesized.
  read_timeout: 60s,
  shutdown_timeout: 4s,
  files_per_connection: 0,

  // The largest mix, looking ahead, took a one-core server from 2.4 to 64.9 MiB resident. README.md
  // has more figures. The listener gives only half of its memory to connections.
  memory_per_connection: 64 << 20,
}

// What the blocks that this connection has sent add up to.
spec fn frames_sent() -> Int { send_block.calls.sum(call => call.result?.frames else 0) }

spec fn clamped_sent() -> Int { send_block.calls.sum(call => call.result?.clamped else 0) }

pub fn handle_connection(edit connection: listener.Connection) {
  // The audio is sent in order from position 0, with no gap and no repeat.
  claim before send_block(_, block) {
    block.position == frames_sent() and 1 <= block.frames.size <= 8192
  }

  claim never uses protocol.encode_block except [send_block]
  claim never uses send_block except [send_ready_audio]

  // `done` gives just as many frames, and clamped samples, as have been sent.
  claim before protocol.done_line(length, clamped, _) {
    length == frames_sent() and clamped == clamped_sent()
  }

  claim never uses protocol.done_line except [last_reply]

  // Each command that's read is run once, with the bytes that came after it.
  claim before run_command(_, command, payload) {
    last protocol.parse_command returned some(command)
      and last listener.Connection.read_exact returned payload
  }

  claim before listener.Connection.read_line(_, _) {
    run_command.calls.size == listener.Connection.read_line.calls.size
  }

  // No other code gives the mixer a command.
  claim never uses Mixer.open_track except [run_command]
  claim never uses Mixer.add_frames except [run_command]
  claim never uses Mixer.add_silence except [run_command]
  claim never uses Mixer.add_instruction except [run_command]
  claim never uses Mixer.set_ducking except [run_command]
  claim never uses Mixer.set_limiting except [run_command]
  claim never uses Mixer.end_track except [run_command]
  claim never uses Mixer.cut_track except [run_command]
  claim never uses Mixer.finish except [run_command]

  var mixer = Mixer.new()
  loop {
    // All that can be returned has been sent, before the next command is read.
    invariant mixer.is_caught_up() and not mixer.is_finished
    invariant mixer.master.returned == frames_sent() and mixer.master.clamped == clamped_sent()

    connection.mark_idle()
    line = connection.read_line(protocol.max_line_size)

    // After a bad line, there's no telling where the next command starts.
    command = protocol.parse_command(line) else return connection.send("error bad-command\n")
    payload = connection.read_exact(command.payload_size())
    run_command(edit mixer, command, payload) catch Refusal(refusal) {
      connection.send(protocol.refusal_line(refusal))
      continue
    }

    send_ready_audio(edit connection, edit mixer)
    if mixer.is_finished { return connection.send(last_reply(mixer)) }
    connection.send("ok\n")
  }
}

fn run_command(edit mixer: Mixer, command: Command, payload: [u8]) {
  proved require payload.size <= protocol.max_payload_size and mixer.lead == max_lead
  proved require not mixer.is_finished
  claim never panics
  claim if fails { identical(mixer, old mixer) }
  claim mixer.is_finished == (succeeds and command is :finish)
  claim mixer.lead == max_lead
  claim mixer.master.returned == old mixer.master.returned
    and mixer.master.clamped == old mixer.master.clamped

  // Each command is handed to the mixer just as it was read, and only succeeds if that accepts it.
  claim if succeeds {
    match command {
      :open(name, role, channels, start) =>
        Mixer.open_track(_, name, role, channels, start) returned _
      :samples(name, position, _) => any Mixer.add_frames(_, track, at, frames) returned _ {
        track == name
          and at == position
          and frames == protocol.decode_frames(payload, (old mixer).channels_of(name))
      }
      :silence(name, position, length) => Mixer.add_silence(_, name, position, length) returned _
      :volume(name, change) => Mixer.add_instruction(_, name, :volume(change)) returned _
      :pan(name, change) => Mixer.add_instruction(_, name, :pan(change)) returned _
      :duck(settings) => Mixer.set_ducking(_, settings) returned _
      :limit(settings) => Mixer.set_limiting(_, settings) returned _
      :end(name, position) => Mixer.end_track(_, name, position) returned _
      :cut(name, position) => Mixer.cut_track(_, name, position) returned _
      :finish => Mixer.finish(_) returned _
    }
  }

  // It makes no other change.
  claim Mixer.open_track.calls.size
      + Mixer.add_frames.calls.size
      + Mixer.add_silence.calls.size
      + Mixer.add_instruction.calls.size
      + Mixer.set_ducking.calls.size
      + Mixer.set_limiting.calls.size
      + Mixer.end_track.calls.size
      + Mixer.cut_track.calls.size
      + Mixer.finish.calls.size
    <= 1

  match command {
    :open(name, role, channels, start) => mixer.open_track(name, role, channels, start)
    :samples(name, position, _) =>
      mixer.add_frames(name, position, protocol.decode_frames(payload, mixer.channels_of(name)))
    :silence(name, position, length) => mixer.add_silence(name, position, length)
    :volume(name, change) => mixer.add_instruction(name, :volume(change))
    :pan(name, change) => mixer.add_instruction(name, :pan(change))
    :duck(settings) => mixer.set_ducking(settings)
    :limit(settings) => mixer.set_limiting(settings)
    :end(name, position) => mixer.end_track(name, position)
    :cut(name, position) => mixer.cut_track(name, position)
    :finish => mixer.finish()
  }
}

fn last_reply(mixer: Mixer) -> Text {
  proved require mixer.is_finished
  claim result
    == protocol.done_line(mixer.final_length(), mixer.master.clamped, mixer.master.limiter?.report)

  protocol.done_line(mixer.final_length(), mixer.master.clamped, mixer.master.limiter?.report)
}

// One line can declare days of silence, so this holds a block at a time and lets other mixes run.
fn send_ready_audio(edit connection: listener.Connection, edit mixer: Mixer) {
  claim before send_block(_, block) {
    block.position == old mixer.master.returned + frames_sent() and 1 <= block.frames.size <= 8192
  }

  // Each block is sent just as the mixer returned it.
  claim before send_block(_, block) { last Mixer.mix_next returned some(block) }

  claim mixer.lead == old mixer.lead and mixer.is_finished == old mixer.is_finished
  claim if succeeds {
    mixer.is_caught_up()
      and mixer.master.returned == old mixer.master.returned + frames_sent()
      and mixer.master.clamped == old mixer.master.clamped + clamped_sent()
  }

  while mixer.mix_next(max_output_frames) is some(block) {
    invariant mixer.master.returned == old mixer.master.returned + frames_sent()
    invariant mixer.master.clamped == old mixer.master.clamped + clamped_sent()

    if not block.frames.is_empty() { _ = send_block(edit connection, block) }
    if not tasks.yield_now() { fail EndReason.aborted }
  }
}

data Sent { frames: Size, clamped: Size }

// The result is only for the claims, which add it up.
fn send_block(edit connection: listener.Connection, block: Block) -> Sent {
  claim listener.Connection.send.calls.size <= 1
  claim if succeeds {
    result.frames == block.frames.size
      and result.clamped == block.clamped
      and any listener.Connection.send(_, bytes) returned _ {
        bytes == protocol.encode_block(block)
      }
  }

  connection.send(protocol.encode_block(block))
  Sent { frames: block.frames.size, clamped: block.clamped }
}

// The listener calls this whenever a connection ends, unless handle_connection returned normally.
pub fn send_goodbye(socket: net.Conn, reason: EndReason) {
  line = match reason {
    :full => "error full\n"
    :idle => "error idle\n"
    :draining => "error shutting-down\n"
    :too_long => "error bad-command\n"
    :stopped(_) | :closed | :aborted => return
  }

  _ = Net.write(socket, line)
}
