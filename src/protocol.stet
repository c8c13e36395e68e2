// Reads and parses requests. README.md lists the commands.
import codec
import server/listener
import ./layout { Layout, Length, max_piece_size, Rate, Tracks }
import ./names { Name }
import ./pieces { Digest }
import ./rejection { Rejection }

const max_line_size = 4_096

pub type Request =
  | create(recording: Name, layout: Layout)
  | put(recording: Name, track: Name, index: Int, digest: Digest, bytes: List<u8>)
  | uploaded(recording: Name)
  | publish(recording: Name)
  | info(recording: Name)

// Returns the token in a connection's first line.
pub fn read_sign_in(edit connection: listener.Connection) -> Text? {
  line = connection.read_line(max_line_size)
  try (try line.utf8()).strip_prefix("AUTH ")
}

// Reads a whole request, so that the connection can go on if it's then rejected.
pub fn read_request(edit connection: listener.Connection) -> Request {
  line = connection.read_line(max_line_size)
  words = split_words(line)
  match words[..] {
    ["CREATE", recording, rate, length, ..] =>
      :create(parse_name(recording), parse_layout(rate, length, words[4..]))
    ["PUT", recording, track, index, size, digest] => :put(
      parse_name(recording),
      parse_name(track),
      parse_number(index),
      parse_digest(digest),
      read_samples(edit connection, parse_number(size)),
    )
    ["UPLOADED", recording] => :uploaded(parse_name(recording))
    ["PUBLISH", recording] => :publish(parse_name(recording))
    ["INFO", recording] => :info(parse_name(recording))
    else => fail Rejection.bad
  }
}

fn read_samples(edit connection: listener.Connection, size: Int) -> List<u8> {
  if size > max_piece_size { fail Rejection.bad }
  connection.read_exact(size)
}

fn split_words(line: [u8]) -> List<Str> { (line.utf8() else fail Rejection.bad).split(' ').list() }

fn parse_layout(rate: Str, length: Str, tracks: [Str]) -> Layout {
  Layout {
    rate: Rate.of(parse_number(rate)) else fail Rejection.bad,
    length: Length.of(parse_number(length)) else fail Rejection.bad,
    tracks: Tracks.of(tracks.map(track => parse_name(track))) else fail Rejection.bad,
  }
}

fn parse_name(word: Str) -> Name { Name.of(word) else fail Rejection.bad }

fn parse_number(word: Str) -> Int { word.parse_digits(10) else fail Rejection.bad }

fn parse_digest(word: Str) -> Digest {
  bytes = codec.from_hex(word) else fail Rejection.bad
  var digest: Digest = [0; 32]
  if bytes.size != digest.size { fail Rejection.bad }
  digest.copy_from(bytes)
  digest
}
