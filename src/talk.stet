// Handles one connection: it signs the caller in, seats them, and serves their requests.
//
// An error closes a connection in one of two ways. A caller who isn't admitted is cut off at once,
// by `turn_away`. Otherwise the listener closes it, after a short wait for them to stop sending.
import error
import net
import server/listener
import ./access { Caller }
import ./commands
import ./file_limit
import ./layout { max_piece_size }
import ./protocol
import ./rejection { Rejection }
import ./seats { Seats }

pub fn options() -> listener.Options {
  file_limit.limit_connections(listener.Options {
    files_per_connection: 0,
    memory_per_connection: 3 * max_piece_size,
    idle_timeout: 5m,
    read_timeout: 1m,
    shutdown_timeout: 4s,
  })
}

pub fn handle_connection(edit connection: listener.Connection) {
  // Each request is made with the token that this connection signed in with.
  claim before respond(_, given) { last sign_in returned (accepted, _) and accepted == given }

  // Once the caller has signed in, all that's sent is an error or the latest request's reply.
  claim before listener.Connection.send(_, bytes) {
    not respond called
      or bytes.starts_with("ERR ")
      or (last respond returned reply and reply == bytes)
  }

  // A reply is on its way before the next request is read.
  claim before respond(_, _) {
    after respond returned _ {
      listener.Connection.send called
        and after listener.Connection.send returned _ { listener.Connection.flush called }
    }
  }

  token = admit(edit connection) catch e {
    match e {
      Rejection(reason) => return turn_away(edit connection, reason)
      listener.EndReason(:too_long) => return turn_away(edit connection, :bad)
      listener.EndReason(reason) => fail reason
    }
  }

  serve(edit connection, token)
}

// ## Signing in

// Signs the caller in, gives them a seat and greets them. Returns their token.
fn admit(edit connection: listener.Connection) -> Text {
  (token, caller) = sign_in(edit connection)
  if not Seats.take_seat(caller, connection.socket) { fail Rejection.busy }
  connection.send("OK {caller.name} {caller.role.name}\n")
  token
}

// Reads the connection's first line, and returns its token and the token's owner.
fn sign_in(edit connection: listener.Connection) -> (Text, Caller) {
  connection.mark_idle()
  token = protocol.read_sign_in(edit connection) else fail Rejection.token
  caller = access.identify(connection.socket, token) else fail Rejection.token
  (token, caller)
}

// Refuses a connection that has no seat. It's closed at once, or the listener would keep it while
// the caller went on sending, in room that's kept for clerks.
fn turn_away(edit connection: listener.Connection, reason: Rejection) {
  connection.send(reason.reply())
  connection.flush()

  // Closing over unread input resets the connection, which could lose the error.
  var unread = List<u8>()
  _ = Net.read_some(connection.socket, edit unread, max_piece_size)
  Net.close(connection.socket)
}

// ## Serving

// Answers each request in turn, until one gets an error that closes the connection.
fn serve(edit connection: listener.Connection, token: Str) {
  loop {
    connection.mark_idle()  // A shutdown doesn't wait for a connection that is between requests.
    reply = respond(edit connection, token) catch e {
      rejection: Rejection = match e {
        Rejection(reason) => reason
        listener.EndReason(reason) => fail reason
        error.Error(failure) => {
          Log.line("the store failed: {failure}")
          :down
        }
      }

      if rejection.closes { return connection.send(rejection.reply()) }
      rejection.reply()
    }

    // A piece that was held back to go with later replies could be sealed in the meantime.
    connection.send(reply)
    connection.flush()
  }
}

fn respond(edit connection: listener.Connection, token: Str) -> List<u8> {
  // The request that was read is run for the token's owner, who is looked up once it has arrived.
  claim before commands.run(caller, request) {
    last access.identify(_, token) returned some(owner)
      and owner == caller
      and last protocol.read_request returned asked
      and asked == request
      and after protocol.read_request returned _ { access.identify called }
  }

  claim if succeeds { last commands.run returned reply and reply == result }

  request = protocol.read_request(edit connection)
  caller = access.identify(connection.socket, token) else fail Rejection.token
  commands.run(caller, request)
}

// The listener calls this when it ends a connection itself, or when a read or a write has failed.
pub fn send_goodbye(socket: net.Conn, reason: listener.EndReason) {
  match reason {
    :full => _ = Net.write(socket, Rejection.busy.reply())
    :too_long => _ = Net.write(socket, Rejection.bad.reply())
    :draining | :idle | :stopped(_) | :closed | :aborted => {}
  }
}
