// Parses a line into a request. README.md lists the commands.
import ./layout { Layout, Length, Rate, Tracks }
import ./names { Name }
import ./rejection { Rejection }

pub type Request = create(recording: Name, layout: Layout) | info(recording: Name)

// Returns the token in a connection's first line.
pub fn parse_sign_in(line: [u8]) -> Text? { try (try line.utf8()).strip_prefix("AUTH ") }

pub fn parse(line: [u8]) -> Request {
  words = (line.utf8() else fail Rejection.bad).split(' ').list()
  match words[..] {
    ["CREATE", recording, rate, length, ..] =>
      :create(parse_name(recording), parse_layout(rate, length, words[4..]))
    ["INFO", recording] => :info(parse_name(recording))
    else => fail Rejection.bad
  }
}

fn parse_layout(rate: Str, length: Str, tracks: [Str]) -> Layout {
  Layout {
    rate: Rate.of(parse_number(rate)) else fail Rejection.bad,
    length: Length.of(parse_number(length)) else fail Rejection.bad,
    tracks: Tracks.of(tracks.map(track => parse_name(track))) else fail Rejection.bad,
  }
}

fn parse_name(word: Str) -> Name { Name.of(word) else fail Rejection.bad }

fn parse_number(word: Str) -> Int { word.parse_digits(10) else fail Rejection.bad }
