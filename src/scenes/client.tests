// Speaks the protocol for the scenes in this folder, and reads what the server logged.
import codec
import sha256
import time
import server/scenarios { Checkpoint, checkpoint, write_bytes }

// Sends a line on the named connection, which stays open. Returns the reply, which is empty if
// there wasn't one.
pub fn send(connection: Str, line: Str) -> Text {
  write_bytes(connection, "{line}\n", 10s).bytes().utf8_lossy().trim_end()
}

pub fn expect_hang_up(connection: Str, line: Str, error: Str) {
  reply = write_bytes(connection, "{line}\n", 10s)
  expect reply.bytes().utf8_lossy() == "{error}\n"
  expect reply.is_closed()
}

pub fn digest_of(bytes: [u8]) -> Text { codec.hex(sha256.sha256(bytes)) }

// `place` is the recording, the track and the piece's index.
pub fn put(person: Str, place: Str, bytes: [u8]) -> Text {
  request = concat(["PUT {place} {bytes.size} {digest_of(bytes)}\n", bytes])
  write_bytes(person, request, 10s).bytes().utf8_lossy().trim_end()
}

// Fetches a piece and checks its size and digest. Returns its bytes with a dot for each zero, or
// else the error.
pub fn get(person: Str, place: Str) -> Text {
  reply = write_bytes(person, "GET {place}\n", 10s).bytes()
  (header, rest) = reply.cut('\n')
  ["OK", _, size, digest] = header.utf8_lossy().words().list() else return header.utf8_lossy()
  bytes = rest else []
  expect size == "{bytes.size}" and digest == digest_of(bytes)
  bytes.utf8_lossy().replace("\0", ".")
}

// Each held piece is its index and its bytes, written as `get` returns them.
pub fn repair(person: Str, place: Str, held: [(Int, Str)]) -> Text {
  lines = held.map(((index, bytes)) => "\n{index} {digest_of(bytes.replace(".", "\0"))}")
  send(person, "REPAIR {place} {held.size}{lines.join("")}")
}

// Returns the reply with a semicolon between its lines.
pub fn peaks(person: Str, arguments: Str) -> Text {
  send(person, "PEAKS {arguments}").replace("\n", "; ")
}

// Returns a command with its count of turns, and then a line for each.
pub fn with_turns(command: Str, turns: [Str]) -> Text {
  "{command} {turns.size}{turns.map(turn => "\n{turn}").join("")}"
}

// Returns the lines that were logged, without the time that each has to begin with.
pub fn amendments_since(since: Checkpoint) -> List<Text> {
  since.log_lines().map(line => {
    (stamp, rest) = line.cut(' ')
    expect stamp.ends_with("Z")
    expect time.parse(stamp) is some(at) and since.at <= at.ms() <= checkpoint().at
    Text(rest else "")
  })
}
