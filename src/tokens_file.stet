// Follows the tokens file. What it held earlier never counts, so while it can't be used there are
// no tokens at all. That's why this isn't `config.reload_tokens`, which keeps the last good ones.
import io
import net
import system
import tasks
import server/config
import ./rejection { Rejection }

const read_every = 1s
const read_timeout = 1s
const max_age = 2s  // How long a change to the file may take to have its effect.

const was_read = tasks.Notify.new()

pub shared port Readings = LatestReading { latest, record }

// What the file held, unless it couldn't be used. Every change before `began` is in it.
pub type Reading { pub readonly tokens: Frozen<config.Tokens>?, pub readonly began: MonotonicTime }

pub type LatestReading { reading: Reading }

pub fn LatestReading.new() -> LatestReading {
  claim result.reading.tokens is none

  LatestReading { reading: Reading { tokens: none, began: MonotonicTime.distant_past() } }
}

pub fn LatestReading.latest(self) -> Reading {
  claim identical(result, @reading)

  @reading
}

pub fn LatestReading.record(edit self, take reading: Reading) {
  // Nothing of an earlier reading is kept.
  claim identical(@reading, reading)

  @reading = reading
}

// Returns the tokens that are in force. If the server has been too busy to read the file lately,
// this waits until it has.
pub fn current() -> Frozen<config.Tokens> {
  // They come from a reading that began less than two seconds before they were asked for.
  claim if succeeds {
    last Clock.monotonic returned asked
      and last Readings.latest returned reading
      and asked - reading.began < 2s
      and identical(reading.tokens, some(result))
  }

  asked = Clock.monotonic()
  loop {
    reading = Readings.latest()
    if asked - reading.began < max_age { return reading.tokens else fail Rejection.down }
    if was_read.wait() is not :woke { fail Rejection.down }
  }
}

// Reads the file every second, and on SIGHUP, until it's canceled. It's read in full each time,
// since its size and time needn't show a change.
pub fn follow(path: Path) {
  var hangups = 0, logged: (io.Stat?, Int, List<Text>)? = none
  loop {
    // Every reading has something to say, which is only worth logging if something has changed.
    var held_log = HeldLog {}
    stat = io.stat(path) catch _ { none }
    with Log = edit held_log { read_again(path) }
    news = (stat, hangups, held_log.lines.map(line => line.unquoted()))
    if logged != some(news) {
      for line in held_log.lines { Log.line(line) }
    }

    logged = some(news)
    was_read.wake_all()
    if tasks.limit_waits(read_every, () => Reload.wait(hangups)) is :again(count) {
      hangups = count
    }

    if tasks.is_canceled() { return }
  }
}

fn read_again(path: Path) {
  // A reading has tokens only if this file has just given them, and is dated before it was read.
  claim before Readings.record(reading) {
    last Clock.monotonic returned began
      and reading.began == began
      and after Clock.monotonic returned _ { config.tokens_from_file called }
      and if reading.tokens is some(tokens) {
        last config.tokens_from_file(path) returned listed and identical(tokens.value, listed)
      }
  }

  began = Clock.monotonic()
  tokens = tasks.limit_waits(read_timeout, () => config.tokens_from_file(path)) catch e {
    Log.line("reload: failed, so nobody is served until the tokens file is mended: {e}")
    return Readings.record(Reading { tokens: none, began })
  }

  Log.line("reload: done")
  Readings.record(Reading { tokens: Frozen.of(tokens), began })
}

type HeldLog { lines: List<LogLine> = [] }

HeldLog is Log {
  fn line(edit self, line: LogLine) { @lines.push(line) }

  fn record(edit self, record: system.LogRecord) { @lines.push(record.text()) }

  fn is_enabled(self, _level: system.LogLevel) -> Bool { true }
}
