// Reads and parses requests. README.md lists the commands.
import codec
import server/listener
import ./columns { Count, View, Width }
import ./delivery { Held }
import ./layout { Layout, Length, max_piece_size, Position, Rate, Span, Tracks }
import ./names { Name }
import ./orders { max_turns, Turn, Turns }
import ./pieces { Digest }
import ./rejection { Rejection }
import ./state { Write }

const max_line_size = 4_096
const max_held_pieces = 3_600  // An hour of one track.

pub type Request =
  | write(recording: Name, write: Write)
  | uploaded(recording: Name)
  | order(recording: Name)
  | list(after: Name?)
  | info(recording: Name)
  | get(recording: Name, track: Name, index: Int)
  | repair(recording: Name, track: Name, held: List<Held>)
  | peaks(recording: Name, view: View)

// Returns the token in a connection's first line.
pub fn read_sign_in(edit connection: listener.Connection) -> Text? {
  line = connection.read_line(max_line_size)
  try (try line.utf8()).strip_prefix("AUTH ")
}

// Reads a whole request, so that the connection can go on if it's then rejected.
pub fn read_request(edit connection: listener.Connection) -> Request {
  line = connection.read_line(max_line_size)
  words = split_words(line)
  match words[..] {
    ["CREATE", recording, rate, length, ..] =>
      :write(parse_name(recording), :create(parse_layout(rate, length, words[4..])))
    ["PUT", recording, track, index, size, digest] => :write(
      parse_name(recording),
      :put(
        parse_name(track),
        parse_number(index),
        parse_digest(digest),
        read_samples(edit connection, parse_number(size)),
      ),
    )
    ["UPLOADED", recording] => :uploaded(parse_name(recording))
    ["PUBLISH", recording] => :write(parse_name(recording), :publish)
    ["SEAL", recording, name, ..] =>
      :write(parse_name(recording), :amend(:seal(parse_name(name), parse_turn(words[3..]))))
    ["EXTEND", recording, name, count] => :write(
      parse_name(recording),
      :amend(:extend(parse_name(name), read_turns(edit connection, parse_number(count)))),
    )
    ["RECUT", recording, name, version, count] => :write(
      parse_name(recording),
      :amend(
        :recut(
          parse_name(name),
          parse_number(version),
          read_turns(edit connection, parse_number(count)),
        )
      ),
    )
    ["UNSEAL", recording, name, ..] =>
      :write(parse_name(recording), :amend(:unseal(parse_name(name), parse_version(words[3..]))))
    ["CLEAR", recording, name, person, ..] => :write(
      parse_name(recording),
      :amend(:clear(parse_name(name), parse_name(person), parse_version(words[4..]))),
    )
    ["REVOKE", recording, name, person] =>
      :write(parse_name(recording), :amend(:revoke(parse_name(name), parse_name(person))))
    ["ORDER", recording] => :order(parse_name(recording))
    ["LIST"] => :list(none)
    ["LIST", after] => :list(parse_name(after))
    ["INFO", recording] => :info(parse_name(recording))
    ["GET", recording, track, index] =>
      :get(parse_name(recording), parse_name(track), parse_number(index))
    ["REPAIR", recording, track, count] => :repair(
      parse_name(recording),
      parse_name(track),
      read_held(edit connection, parse_number(count)),
    )
    ["PEAKS", recording, track, start, width, count] =>
      :peaks(parse_name(recording), parse_view(track, start, width, count))
    else => fail Rejection.bad
  }
}

fn read_samples(edit connection: listener.Connection, size: Int) -> List<u8> {
  if size > max_piece_size { fail Rejection.bad }
  connection.read_exact(size)
}

fn read_held(edit connection: listener.Connection, count: Int) -> List<Held> {
  if count > max_held_pieces { fail Rejection.bad }
  var held = List<Held>()
  for _ in 0..count {
    line = connection.read_line(max_line_size)
    [index, digest] = split_words(line) else fail Rejection.bad
    held.push(Held { index: parse_number(index), digest: parse_digest(digest) })
  }

  held
}

fn read_turns(edit connection: listener.Connection, count: Int) -> Turns {
  if not 1 <= count <= max_turns { fail Rejection.bad }
  var turns = List<Turn>()
  for _ in 0..count {
    line = connection.read_line(max_line_size)
    turns.push(parse_turn(split_words(line)))
  }

  turns
}

fn split_words(line: [u8]) -> List<Str> { (line.utf8() else fail Rejection.bad).split(' ').list() }

fn parse_layout(rate: Str, length: Str, tracks: [Str]) -> Layout {
  Layout {
    rate: Rate.of(parse_number(rate)) else fail Rejection.bad,
    length: Length.of(parse_number(length)) else fail Rejection.bad,
    tracks: Tracks.of(tracks.map(track => parse_name(track))) else fail Rejection.bad,
  }
}

fn parse_view(track: Str, start: Str, width: Str, count: Str) -> View {
  View {
    track: parse_name(track),
    start: parse_number(start),
    width: Width.of(parse_number(width)) else fail Rejection.bad,
    count: Count.of(parse_number(count)) else fail Rejection.bad,
  }
}

fn parse_turn(words: [Str]) -> Turn {
  [track, start, end, other_track, other_start, other_end] = words else fail Rejection.bad
  Turn {
    original: parse_span(track, start, end),
    interpretation: parse_span(other_track, other_start, other_end),
  }
}

fn parse_span(track: Str, first: Str, last: Str) -> Span {
  start = Position.of(parse_number(first)) else fail Rejection.bad
  end = Position.of(parse_number(last)) else fail Rejection.bad
  if start >= end { fail Rejection.bad }
  Span { track: parse_name(track), start, end }
}

// The version that may end a line.
fn parse_version(words: [Str]) -> Int? {
  match words {
    [] => none
    [version] => parse_number(version)
    else => fail Rejection.bad
  }
}

fn parse_name(word: Str) -> Name { Name.of(word) else fail Rejection.bad }

fn parse_number(word: Str) -> Int { word.parse_digits(10) else fail Rejection.bad }

fn parse_digest(word: Str) -> Digest {
  bytes = codec.from_hex(word) else fail Rejection.bad
  var digest: Digest = [0; 32]
  if bytes.size != digest.size { fail Rejection.bad }
  digest.copy_from(bytes)
  digest
}
