// Handles one connection: it signs the caller in, reads each request, and sends the reply.
import error
import net
import server/listener
import ./access { Caller }
import ./commands
import ./file_limit
import ./layout { max_piece_size }
import ./protocol
import ./rejection { Rejection }
import ./seats { Seats }

pub fn options() -> listener.Options {
  usual = listener.Options {
    files_per_connection: 0,
    memory_per_connection: 3 * max_piece_size,
    idle_timeout: 5m,
    read_timeout: 1m,
    shutdown_timeout: 4s,
  }

  // The listener leaves a quarter of the files alone, which under a low limit isn't enough.
  most = file_limit.max_connections(file_limit.current())
  if usual.effective_max_connections() <= most { return usual }
  listener.Options { ..usual, max_connections: most }
}

pub fn handle_connection(edit connection: listener.Connection) {
  // Each request is made with the token that this connection signed in with.
  claim before respond(_, given) {
    last sign_in returned some((accepted, _)) and accepted == given
  }

  // Once the caller has signed in, all that's sent is an error or the latest request's reply.
  claim before listener.Connection.send(_, bytes) {
    not respond called
      or bytes.starts_with("ERR ")
      or (last respond returned reply and reply == bytes)
  }

  // A reply is on its way before the next request is read.
  claim before respond(_, _) {
    after respond returned _ {
      listener.Connection.send called
        and after listener.Connection.send returned _ { listener.Connection.flush called }
    }
  }

  signed_in = sign_in(edit connection) catch e {
    match e {
      Rejection(reason) => return turn_away(edit connection, reason.name)
      listener.EndReason(:too_long) => return turn_away(edit connection, "bad")
      listener.EndReason(reason) => fail reason
    }
  }

  (token, caller) = signed_in else return turn_away(edit connection, "token")
  if not Seats.take_seat(caller, connection.socket) { return turn_away(edit connection, "busy") }
  connection.send("OK {caller.name} {caller.role.name}\n")

  loop {
    connection.mark_idle()  // A shutdown doesn't wait for a connection that is between requests.
    reply = respond(edit connection, token) catch e {
      match e {
        // After a bad line there's no telling where the next request begins.
        Rejection(:bad) => return connection.send("ERR bad\n")
        Rejection(:token) => return connection.send("ERR token\n")
        Rejection(:down) => return connection.send("ERR down\n")
        Rejection(reason) => concat(["ERR {reason.name}\n"])
        listener.EndReason(reason) => fail reason
        error.Error(failure) => {
          Log.line("the store failed: {failure}")
          return connection.send("ERR down\n")
        }
      }
    }

    // A piece that was held back to go with later replies could be sealed in the meantime.
    connection.send(reply)
    connection.flush()
  }
}

// Reads the connection's first line, and returns its token and the token's owner if it's valid.
fn sign_in(edit connection: listener.Connection) -> (Text, Caller)? {
  connection.mark_idle()
  token = try protocol.read_sign_in(edit connection)
  caller = try access.identify(connection.socket, token)
  (token, caller)
}

// Refuses a connection that has no seat. It's closed at once, or the listener would keep it while
// the caller went on sending, in room that's kept for clerks.
fn turn_away(edit connection: listener.Connection, error: Str) {
  connection.send("ERR {error}\n")
  connection.flush()

  // Closing over unread input resets the connection, which could lose the error.
  var unread = List<u8>()
  _ = Net.read_some(connection.socket, edit unread, max_piece_size)
  Net.close(connection.socket)
}

fn respond(edit connection: listener.Connection, token: Str) -> List<u8> {
  // The request that was read is run for the token's owner, who is looked up once it has arrived.
  claim before commands.run(caller, request) {
    last access.identify(_, token) returned some(owner)
      and owner == caller
      and last protocol.read_request returned asked
      and asked == request
      and after protocol.read_request returned _ { access.identify called }
  }

  claim if succeeds { last commands.run returned reply and reply == result }

  request = protocol.read_request(edit connection)
  caller = access.identify(connection.socket, token) else fail Rejection.token
  commands.run(caller, request)
}

pub fn send_goodbye(socket: net.Conn, reason: listener.EndReason) {
  match reason {
    :full => _ = Net.write(socket, "ERR busy\n")
    :too_long => _ = Net.write(socket, "ERR bad\n")
    :draining | :idle | :stopped(_) | :closed | :aborted => {}
  }
}
