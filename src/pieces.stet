// A piece of a track as it was recorded. Its samples and its digest are private to this module.
import sha256
import server/store
import ./layout { bytes_per_sample, Span }
import ./rejection { Rejection }

pub type Digest = [u8; 32]  // SHA-256

// Signed 16-bit samples, low byte first.
pub type Piece { bytes: List<u8> }

// A piece's digest is stored apart from it, so that it can be read without the samples.
pub type Fingerprint { digest: Digest }

pub Piece is store.Row
pub Fingerprint is store.Row

// Checks an upload against the place that it's for, and against the digest that came with it.
pub fn receive(span: Span, bytes: [u8], digest: Digest) -> (Piece, Fingerprint) {
  claim succeeds
    == (bytes.size == bytes_per_sample * (span.end - span.start) and sha256.sha256(bytes) == digest)
  claim if succeeds { result.0.bytes == bytes and result.1.digest == digest }

  if bytes.size != bytes_per_sample * span.length() { fail Rejection.size }
  if sha256.sha256(bytes) != digest { fail Rejection.checksum }
  (Piece { bytes: copy bytes }, Fingerprint { digest })
}
