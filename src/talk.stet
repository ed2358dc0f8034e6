// Handles one connection, which has a sorter to itself.
import net
import tasks
import server/listener
import ./protocol { Line }
import ./refusal { Refusal, explain_line_limit }
import ./session { Session }

const max_line_size = 1_024
const first_line_timeout = 60s

pub const options: listener.Options = listener.Options {
  idle_timeout: 1h,  // An exercise ends with its connection, so a trainee gets time for a break.
  shutdown_timeout: 4s,
  files_per_connection: 0,
  memory_per_connection: 48 << 20,  // The largest exercise was measured at about 48 MB.
  limits: tasks.Limits { cpu: :per_slice(10s), memory: 64 << 20 },
}

pub fn handle_connection(edit connection: listener.Connection) {
  var session = Session.new()
  if admit(edit connection, edit session) { serve_trainee(edit connection, edit session) }
}

// Answers a client's first line, and returns whether the client may stay. If that line is slow, too
// long or not a command, the client may be speaking another protocol, and is sent away. Until it's
// admitted, a full server can also evict it.
fn admit(edit connection: listener.Connection, edit session: Session) -> Bool {
  line = read_first_line(edit connection)
  reply = session.respond(line) catch refusal {
    if refusal is :unknown_command | :encoding {
      connection.send(refusal.reply())
      return false
    }

    refusal.reply()
  }

  connection.evict_when_full = :never  // Or a full server would end a slow typist's exercise.
  connection.send(reply)
  true
}

// Blank lines don't count. The time limit runs from a line's first byte.
fn read_first_line(edit connection: listener.Connection) -> Line {
  loop {
    connection.mark_idle()
    _ = connection.peek(1)
    line = tasks.limit_waits(first_line_timeout, () => read_line(edit connection))
    if not line.is_blank() { return line }
  }
}

// From here on a bad line is a mistake, which shouldn't cost the trainee the exercise.
fn serve_trainee(edit connection: listener.Connection, edit session: Session) {
  loop {
    connection.mark_idle()  // A shutdown doesn't wait for a connection that is between requests.
    line = read_line(edit connection) catch :too_long {
      skip_line(edit connection)
      connection.send(Refusal.too_long(max_line_size).reply())
      continue
    }

    if line.is_blank() { continue }
    reply = session.respond(line) catch refusal { refusal.reply() }
    connection.send(reply)
  }
}

// The end of the input also ends a line, since a file's last one may have no ending.
fn read_line(edit connection: listener.Connection) -> Line {
  bytes = connection.read_line(max_line_size) catch :closed {
    rest = copy connection.buffered()
    if rest.is_empty() { fail listener.EndReason.closed }
    line = rest.strip_suffix("\r") else rest
    if line.size > max_line_size { fail listener.EndReason.too_long }
    connection.skip(rest.size)
    return Line(line)
  }

  Line(bytes)
}

// The listener's own skip_line can't be followed by a reply if it meets the end of the input.
fn skip_line(edit connection: listener.Connection) {
  loop {
    if connection.buffered().find('\n') is some(at) { return connection.skip(at + 1) }
    connection.skip(connection.buffered_size())
    connection.fill_buffer() catch :closed { return }
  }
}

// The listener calls this whenever a connection ends, unless handle_connection returned normally.
pub fn send_goodbye(socket: net.Conn, reason: listener.EndReason) {
  match reason {
    :full => _ = Net.write(socket, "BYE every sorter is in use\n")
    :idle => _ = Net.write(socket, "BYE the console was silent for too long\n")
    :too_long => _ = Net.write(socket, "BYE {explain_line_limit(max_line_size)}\n")
    :draining => _ = Net.write(socket, "BYE the server is stopping\n")
    :stopped(_) | :closed | :aborted => {}
  }
}
