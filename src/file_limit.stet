// Divides the process's limit on open files between the store and the connections. The store keeps
// each of its files open, so the limit also decides how large the archive may grow. The shares are
// fixed, so neither side can take what the other needs.
import runtime
import server/config
import server/listener
import server/store
import ./layout { bytes_per_sample, Layout }
import ./rejection { Rejection }
import ./state { database, State }

const min_limit = 256
const max_limit = 4_194_304  // The runtime reports no more.

// The listener opens this many sockets beyond its connections, to tell callers that it's full.
const refusing_files = 64

// These were measured. The store writes a file for each 16 MiB, or each 64th of the memory limit if
// that's less. It later merges them into larger ones, which isn't counted on.
const max_file_size = 16 << 20
const files_per_memory = 64
const spare_files = 72  // The journal, the log, the tokens file, and files that have been merged.
const min_store_files = 160

const piece_overhead = 1_024  // Ample for a piece's fingerprint, and the keys of both.

fn current() -> Int {
  runtime.read(:handles) else panic("every process has a file limit")
}

fn store_files(limit: Int) -> Int { max(limit / 4, min_store_files) }

// ## The connections' share

// By itself the listener leaves a quarter of the files alone, which under a low limit isn't enough.
pub fn limit_connections(take options: listener.Options) -> listener.Options {
  most = max_connections(current())
  if options.effective_max_connections() <= most { return options }
  listener.Options { ..options, max_connections: most }
}

fn max_connections(limit: Int) -> Int {
  // Connections never take a file of the store's, and a limit that's accepted leaves them some.
  claim result + refusing_files + store_files(limit) <= limit
  claim if limit >= min_limit { result >= 32 }

  limit - store_files(limit) - refusing_files
}

// ## The archive's share

// The size that the archive may grow to, as `archive_size` counts it.
pub fn archive_quota() -> Int {
  quota_within(current(), runtime.read(:memory_limit) else Size.largest())
}

fn quota_within(limit: Int, memory: Int) -> Int {
  (store_files(limit) - spare_files) * min(max_file_size, memory / files_per_memory)
}

// Returns the archive's size with one more piece of this layout, unless that's over the quota.
pub fn size_with_piece(state: State, layout: Layout, quota: Int) -> Int {
  size = archive_size(state) + stored_size(layout)
  if size > quota { fail Rejection.full }
  size
}

// Refuses to start under a limit that's too low for the archive.
pub fn check_at_start() {
  // Damage to one draft mustn't keep the clerks from sealing the rest.
  size = store.read_state(database.state(), state => archive_size(state)) catch e {
    Log.line("the archive couldn't be measured, so the file limit may be too low for it: {e}")
    0
  }

  (needed, limit) = (needed_for(size), current())
  if limit < needed {
    fail config.exit_error(1, "this archive needs a file limit of {needed}, but it's {limit}")
  }
}

// The least limit that an archive of this size starts under.
fn needed_for(size: Int) -> Int {
  // An archive that was accepted under a limit starts under it, whatever memory there was.
  claim every limit in min_limit..=max_limit, memory: Size {
    if size <= quota_within(limit, memory) { result <= limit }
  }

  // Any limit from this one up leaves the store a file for each 16 MiB, besides its spare ones.
  claim every limit: Int {
    if limit >= result { size <= (store_files(limit) - spare_files) * (16 << 20) }
  }

  files = spare_files + size.ceil_div(max_file_size)
  if files <= min_store_files { min_limit } else { 4 * files }
}

// ## The archive's size

// Remembers the size, so that an upload needn't count every recording. It's a table of one row,
// since only a table can be left unsaved. The size is counted again after each start, so it's right
// for a folder that any build wrote, and as part of the State it's undone with a write that fails.
pub type SizeCache { rows: store.Table<Int, Int, store.Unsaved> = store.Table() }

pub SizeCache is store.Tables

const only_row = 0

pub fn SizeCache.new() -> SizeCache { SizeCache {} }

pub fn SizeCache.set(edit self, size: Int) { @rows.put(only_row, size) }

// The bytes that all of the pieces take in the store, or a little more.
pub fn archive_size(state: State) -> Int {
  state.size_cache.rows.get(only_row) else count_archive(state)
}

fn count_archive(state: State) -> Int {
  var size = 0
  for row in state.recordings.all() {
    recording = row.value()
    size += state.stored_count(row.key(), recording) * stored_size(recording.layout)
  }

  size
}

// A track's last piece counts as much as its first.
fn stored_size(layout: Layout) -> Int {
  bytes_per_sample * min(layout.rate, layout.length) + piece_overhead
}
