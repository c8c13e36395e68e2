// Handles one connection: it reads each request, and sends the reply.
import error
import net
import server/listener
import ./commands
import ./protocol
import ./rejection { Rejection }

const max_line_size = 4_096

pub const options: listener.Options = listener.Options {
  files_per_connection: 0,
  idle_timeout: 5m,
  read_timeout: 1m,
  shutdown_timeout: 4s,
}

pub fn handle_connection(edit connection: listener.Connection) {
  loop {
    connection.mark_idle()  // A shutdown doesn't wait for a connection that is between requests.
    line = connection.read_line(max_line_size)
    reply = commands.run(protocol.parse(line)) catch e {
      match e {
        // There's no telling where the next request begins, so nothing more is read.
        Rejection(:bad) => return connection.send("ERR bad\n")
        Rejection(reason) => concat(["ERR {reason.name}\n"])
        error.Error(failure) => {
          Log.line("the store failed: {failure}")
          return connection.send("ERR down\n")
        }
      }
    }

    connection.send(reply)
  }
}

pub fn send_goodbye(socket: net.Conn, reason: listener.EndReason) {
  match reason {
    :full => _ = Net.write(socket, "ERR busy\n")
    :too_long => _ = Net.write(socket, "ERR bad\n")
    :draining | :idle | :stopped(_) | :closed | :aborted => {}
  }
}
