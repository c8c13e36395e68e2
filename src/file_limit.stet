// Divides the process's limit on open files between the store and the connections. The store keeps
// each of its files open, so the limit also decides how large the archive may grow. The shares are
// fixed, so neither side can take what the other needs.
import runtime

const min_limit = 256
const max_limit = 4_194_304  // The runtime reports no more.

// The listener opens this many sockets beyond its connections, to tell callers that it's full.
const refusing_files = 64

// These were measured. The store writes a file for each 16 MiB, or each 64th of the memory limit if
// that's less. It later merges them into larger ones, which isn't counted on.
const max_file_size = 16 << 20
const files_per_memory = 64
const spare_files = 72  // The journal, the log, the tokens file, and files that have been merged.
const min_store_files = 160

pub fn current() -> Int {
  runtime.read(:handles) else panic("every process has a file limit")
}

fn store_files(limit: Int) -> Int { max(limit / 4, min_store_files) }

pub fn max_connections(limit: Int) -> Int {
  // Connections never take a file of the store's, and a limit that's accepted leaves them some.
  claim result + refusing_files + store_files(limit) <= limit
  claim if limit >= min_limit { result >= 32 }

  limit - store_files(limit) - refusing_files
}

// The size that the archive may grow to, as `State.archive_size` counts it.
pub fn archive_room() -> Int {
  room_within(current(), runtime.read(:memory_limit) else Size.largest())
}

fn room_within(limit: Int, memory: Int) -> Int {
  (store_files(limit) - spare_files) * min(max_file_size, memory / files_per_memory)
}

// The least limit that an archive of this size starts under.
pub fn needed_for(archive_size: Int) -> Int {
  // An archive that was accepted under a limit starts under it, whatever memory there was.
  claim every limit in min_limit..=max_limit, memory: Size {
    if archive_size <= room_within(limit, memory) { result <= limit }
  }

  // Any limit from this one up leaves the store a file for each 16 MiB, besides its spare ones.
  claim every limit: Int {
    if limit >= result {
      archive_size <= (store_files(limit) - spare_files) * (16 << 20)
    }
  }

  files = spare_files + archive_size.ceil_div(max_file_size)
  if files <= min_store_files { min_limit } else { 4 * files }
}
