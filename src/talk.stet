// Handles one connection, which has a sorter to itself.
import net
import tasks
import server/listener
import ./protocol
import ./session { Session }

const max_line_size = 1_024

pub const options: listener.Options = listener.Options {
  idle_timeout: 1h,  // An exercise ends with its connection, so a trainee gets time for a break.
  request_read_timeout: 60s,
  shutdown_timeout: 4s,
  files_per_connection: 0,
  memory_per_connection: 48 << 20,  // The largest exercise was measured at about 45 MB.
  limits: tasks.Limits { cpu: :per_slice(10s), memory: 64 << 20 },
}

pub fn handle_connection(edit connection: listener.Connection) {
  var session = Session.new(), has_sent_command = false
  loop {
    connection.mark_idle()  // A shutdown doesn't wait for a connection that is between requests.
    line = connection.read_line(max_line_size)
    if protocol.is_blank(line) { continue }

    reply = session.respond(line) catch refusal {
      // A client that begins this way may be speaking another protocol. Later on it's a typing
      // mistake, which shouldn't cost the trainee the exercise.
      if refusal is :unknown_command and not has_sent_command {
        return connection.send(refusal.reply())
      }

      refusal.reply()
    }

    has_sent_command = true
    connection.send(reply)
  }
}

// The listener calls this whenever a connection ends, unless handle_connection returned normally.
pub fn send_goodbye(socket: net.Conn, reason: listener.EndReason) {
  match reason {
    :full => _ = Net.write(socket, "BYE every sorter is in use\n")
    :idle => _ = Net.write(socket, "BYE the console was silent for too long\n")
    :too_long => _ = Net.write(socket, "BYE a line can have at most {max_line_size} bytes\n")
    :draining => _ = Net.write(socket, "BYE the server is stopping\n")
    :stopped(_) | :closed | :aborted => {}
  }
}
