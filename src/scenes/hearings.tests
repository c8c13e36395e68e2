// The recordings that the scenes use. In all but "ondas", each sample is a pair of letters.
import ./client { get, put, send }

// Creates a draft and uploads all of it. Each track is its name and its samples.
pub fn upload(name: Str, rate: Int, tracks: [(Str, [u8])]) {
  length = tracks[0].1.size / 2
  names = tracks.map(((track, _)) => track).join(" ")
  expect send("rosa", "CREATE {name} {rate} {length} {names}") == "OK {length.ceil_div(rate)}"
  for (track, samples) in tracks {
    for index, piece in samples.chunks(2 * rate).list() {
      expect put("rosa", "{name} {track} {index}", piece) == "OK {index}"
    }
  }
}

pub fn publish(name: Str) { expect send("rosa", "PUBLISH {name}") == "OK published" }

// The usual hearing, "h", whose last pieces are half as long as the others.
pub fn upload_hearing() {
  upload("h", rate: 4, tracks: [
    ("quechua", "AaBbCcDdEeFfGgHhIiJj"),
    ("spanish", "KkLlMmNnOoPpQqRrSsTt"),
  ])
}

pub fn publish_hearing() {
  upload_hearing()
  publish("h")
}

// Fetches a whole track of "h", and puts a space between its pieces.
pub fn listen(person: Str, track: Str) -> Text {
  [0, 1, 2].map(index => get(person, "h {track} {index}")).join(" ")
}

// README.md's example, which leaves `witness` sealed at version 1.
pub fn publish_demo() {
  upload("demo", rate: 2, tracks: [("quechua", "AaBbCcDd"), ("spanish", "EeFfGgHh")])
  publish("demo")
  expect send("rosa", "SEAL demo witness quechua 0 1 spanish 2 3") == "OK 1"
}

pub const extend_child = "EXTEND juicio child 2\nquechua 4 5 spanish 5 7\nsala 0 1 spanish 1 2"

// The three turns of `child`, with one of them moved.
pub const recut_turns = [
  "quechua 4 6 spanish 6 7",
  "quechua 0 1 spanish 1 2",
  "sala 0 1 spanish 1 2",
]

// Leaves `child` with three turns, and Ana cleared for it, at version 3.
pub fn publish_juicio() {
  upload("juicio", rate: 2, tracks: [
    ("quechua", "AaBbCcDdEeFfGgHh"),
    ("spanish", "IiJjKkLlMmNnOoPp"),
    ("sala", "QqRrSsTtUuVvWwXx"),
  ])
  publish("juicio")
  expect send("rosa", "SEAL juicio child quechua 0 1 spanish 1 2") == "OK 1"
  expect send("rosa", "CLEAR juicio child ana") == "OK 2"
  expect send("rosa", extend_child) == "OK 3"
}

// For waveforms, with samples of both signs and at both extremes.
pub fn upload_ondas() {
  voz = sample_bytes([5, -3, 10, 0, 0, 0, -32_768, 32_767])
  sala = sample_bytes([1, 2, 3, -4, -5, -6, 256, -256])
  upload("ondas", rate: 3, tracks: [("voz", voz), ("sala", sala)])
}

pub fn publish_ondas() {
  upload_ondas()
  publish("ondas")
}

fn sample_bytes(samples: [Int]) -> List<u8> {
  var bytes = List<u8>()
  for sample in samples { bytes.put_le16(u16.wrap(sample)) }
  bytes
}
