// The shape of a recording, and how its tracks are cut into pieces. A piece is one second of one
// track, apart from the last, which holds whatever is left.
import ./names { Name }

const max_tracks = 16
const max_rate = 192_000
const max_samples = 1 << 40

pub type Rate = Int where 1 <= it <= max_rate  // In samples per second.
pub type Length = Int where 1 <= it <= max_samples
pub type Tracks = List<Name> where 1 <= it.size <= max_tracks and Set.of(it).size == it.size

// Every track has the same rate and length, so sample n is the same instant on all of them.
pub data Layout { rate: Rate, length: Length, tracks: Tracks }

pub fn Layout.piece_count(self) -> Length {
  // The pieces reach the end of the track, and none of them is empty.
  claim (result - 1) * @rate < @length <= result * @rate

  @length.ceil_div(@rate)
}
