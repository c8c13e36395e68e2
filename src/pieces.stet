// A piece of a track as it was recorded. Its samples and its digest are private to this module, so
// other code can only send what the two `heard_by` methods return.
import sha256
import server/store
import ./layout { bytes_per_sample, Span }
import ./orders { Order }
import ./rejection { Rejection }

pub type Digest = [u8; 32]  // SHA-256

// Signed 16-bit samples, low byte first.
pub type Piece { bytes: List<u8> }

// A piece's digest is stored apart from it, so that it can be read without the samples.
pub type Fingerprint { digest: Digest }

pub Piece is store.Row
pub Fingerprint is store.Row

pub spec fn Piece.recorded(self) -> [u8] { @bytes }

pub spec fn Fingerprint.is_of(self, piece: Piece) -> Bool { @digest == sha256.sha256(piece.bytes) }

// The bytes that a person may hear of a piece that begins at sample `start`.
pub spec fn Piece.silenced(self, person: Str, order: Order, track: Str, start: Int) -> [u8] {
  claim result.size == @bytes.size

  range_list(0, @bytes.size).map(at => {
    if order.withholds(person, track, start + at / 2) { u8(0) } else { @bytes[at] }
  })
}

// Checks an upload against the place that it's for, and against the digest that came with it.
pub fn receive(span: Span, bytes: [u8], digest: Digest) -> (Piece, Fingerprint) {
  claim succeeds
    == (bytes.size == bytes_per_sample * (span.end - span.start) and sha256.sha256(bytes) == digest)
  claim if succeeds { result.0.bytes == bytes and result.1.digest == digest }

  if bytes.size != bytes_per_sample * span.length() { fail Rejection.size }
  if sha256.sha256(bytes) != digest { fail Rejection.checksum }
  (Piece { bytes: copy bytes }, Fingerprint { digest })
}

// Returns the bytes to send to a person. `span` is where the piece lies in the recording.
pub fn Piece.heard_by(self, person: Str, order: Order, span: Span) -> List<u8> {
  require @bytes.size == bytes_per_sample * span.length()

  // **Silencing.** A withheld sample is zero, and every other one is as recorded, in its own place.
  claim result.size == @bytes.size
  claim every at in 0..result.size {
    result[at]
      == if order.withholds(person, span.track, span.start + at / 2) { 0 } else { @bytes[at] }
  }

  claim result == @silenced(person, order, span.track, span.start)

  // Thousands of long turns may cover the whole piece, and each would zero it again.
  silences = order.silences(person, span)
  if silences.has(span) { return List.filled(@bytes.size, u8(0)) }

  var heard = copy @bytes
  for done, silence in silences {
    invariant every at in 0..heard.size {
      is_silenced = any i in 0..done { silences[i].start <= span.start + at / 2 < silences[i].end }
      heard[at] == if is_silenced { 0 } else { @bytes[at] }
    }

    from = bytes_per_sample * (silence.start - span.start)
    to = bytes_per_sample * (silence.end - span.start)
    heard[from..to].fill(0)
  }

  heard
}

// Returns the digest of what a person would be sent, unless some of it is silenced for them. The
// recorded digest isn't given out then, since it could be used to test guesses at the sealed words.
pub fn Fingerprint.heard_by(self, person: Str, order: Order, span: Span) -> Digest? {
  claim (result is none)
    == any sample in span.start..span.end { order.withholds(person, span.track, sample) }
  claim if result is some(digest) { digest == @digest }

  if order.silences(person, span).is_empty() { @digest } else { none }
}
