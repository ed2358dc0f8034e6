// Handles one connection, which has a sorter to itself.
import net
import tasks
import server/listener
import ./protocol { Line }
import ./refusal { Refusal }
import ./session { Session }

const max_line_size = 1_024
const first_line_timeout = 60s

pub const options: listener.Options = listener.Options {
  idle_timeout: 1h,  // An exercise ends with its connection, so a trainee gets time for a break.
  shutdown_timeout: 4s,
  files_per_connection: 0,
  memory_per_connection: 48 << 20,  // The largest exercise was measured at about 48 MB.
  limits: tasks.Limits { cpu: :per_slice(10s), memory: 64 << 20 },
}

// A client whose first line isn't a command may be speaking another protocol, and is sent away.
// Later on such a line is a mistake, which shouldn't cost the trainee the exercise.
pub fn handle_connection(edit connection: listener.Connection) {
  var session = Session.new(), has_sent_command = false
  loop {
    connection.mark_idle()  // A shutdown doesn't wait for a connection that is between requests.
    line = next_line(edit connection, has_sent_command) catch :too_long {
      if not has_sent_command { fail listener.EndReason.too_long }
      skip_line(edit connection)
      connection.send(Refusal.too_long(max_line_size).reply())
      continue
    }

    if line.is_blank() { continue }

    reply = session.respond(line) catch refusal {
      if refusal is :unknown_command | :encoding and not has_sent_command {
        return connection.send(refusal.reply())
      }

      refusal.reply()
    }

    has_sent_command = true
    connection.evict_when_full = :never  // Or a full server would end a slow typist's exercise.
    connection.send(reply)
  }
}

// A client that hasn't sent a command has a minute for a line, counted from the line's first byte.
fn next_line(edit connection: listener.Connection, has_sent_command: Bool) -> Line {
  if has_sent_command { return read_line(edit connection) }
  _ = connection.peek(1)
  tasks.limit_waits(first_line_timeout, () => read_line(edit connection))
}

// The end of the input also ends a line, since a file's last one may have no ending.
fn read_line(edit connection: listener.Connection) -> Line {
  bytes = connection.read_line(max_line_size) catch :closed {
    rest = copy connection.buffered()
    if rest.is_empty() { fail listener.EndReason.closed }
    line = rest.strip_suffix("\r") else rest
    if line.size > max_line_size { fail listener.EndReason.too_long }
    connection.skip(rest.size)
    return Line(line)
  }

  Line(bytes)
}

// The listener's own skip_line can't be followed by a reply if it meets the end of the input.
fn skip_line(edit connection: listener.Connection) {
  loop {
    if connection.buffered().find('\n') is some(at) { return connection.skip(at + 1) }
    connection.skip(connection.buffered_size())
    connection.fill_buffer() catch :closed { return }
  }
}

// The listener calls this whenever a connection ends, unless handle_connection returned normally.
pub fn send_goodbye(socket: net.Conn, reason: listener.EndReason) {
  match reason {
    :full => _ = Net.write(socket, "BYE every sorter is in use\n")
    :idle => _ = Net.write(socket, "BYE the console was silent for too long\n")
    :too_long => _ = Net.write(socket, "BYE a line can have at most {max_line_size} bytes\n")
    :draining => _ = Net.write(socket, "BYE the server is stopping\n")
    :stopped(_) | :closed | :aborted => {}
  }
}
