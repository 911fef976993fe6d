// Handles one connection, which is one mix. Each command is answered by the audio that it made
// ready, and then by one line.
import net
import tasks
import server/listener { EndReason }
import ./mixer { Mixer }
import ./protocol { Command }
import ./refusal { Refusal }
import ./units { max_lead }

const max_output_frames = 8192  // in one block

pub const options: listener.Options = listener.Options {
  idle_timeout: 10m,  // A caller may be waiting for its speech to be synthesized.
  read_timeout: 60s,
  shutdown_timeout: 4s,
  files_per_connection: 0,
  memory_per_connection: 64 << 20,  // A mix with every track full was measured at 55 MiB.
}

pub fn handle_connection(edit connection: listener.Connection) {
  var mixer = Mixer.new()
  loop {
    connection.mark_idle()
    line = connection.read_line(protocol.max_line_size)

    // After a bad line, there's no telling where the next command starts.
    command = protocol.parse_command(line) else return connection.send("error bad-command\n")
    payload = connection.read_exact(command.payload_size())
    reply = run_command(edit mixer, command, payload) catch Refusal(refusal) {
      connection.send(protocol.refusal_line(refusal))
      continue
    }

    send_ready_audio(edit connection, edit mixer)
    connection.send(reply)
    if command is :finish { return }
  }
}

fn run_command(edit mixer: Mixer, command: Command, payload: [u8]) -> Text {
  proved require payload.size <= protocol.max_payload_size and mixer.lead == max_lead
  claim if fails { identical(mixer, old mixer) }

  match command {
    :open(name, role, channels, start) => mixer.open_track(name, role, channels, start)
    :samples(name, position, _) =>
      mixer.add_frames(name, position, protocol.decode_frames(payload, mixer.channels_of(name)))
    :silence(name, position, length) => mixer.add_silence(name, position, length)
    :volume(name, change) => mixer.change_volume(name, change)
    :pan(name, change) => mixer.change_pan(name, change)
    :duck(settings) => mixer.set_ducking(settings)
    :end(name, position) => mixer.end_track(name, position)
    :finish => return "done {mixer.final_length()} {mixer.clamped}\n"
  }

  "ok\n"
}

// One line can declare days of silence, so this holds a block at a time and lets other mixes run.
fn send_ready_audio(edit connection: listener.Connection, edit mixer: Mixer) {
  while mixer.mix_next(max_output_frames) is some(block) {
    connection.send(protocol.encode_block(block))
    if not tasks.yield_now() { fail EndReason.aborted }
  }
}

// The listener calls this whenever a connection ends, unless handle_connection returned normally.
pub fn send_goodbye(socket: net.Conn, reason: EndReason) {
  line = match reason {
    :full => "error full\n"
    :idle => "error idle\n"
    :draining => "error shutting-down\n"
    :too_long => "error bad-command\n"
    :stopped(_) | :closed | :aborted => return
  }

  _ = Net.write(socket, line)
}
