// The stored data, and the rules that every change to it has to follow.
import sha256
import server/saved_state
import server/store
import ./file_limit { SizeCache }
import ./layout { Layout }
import ./names { Name }
import ./orders { Amendment, Order, Seal }
import ./pieces { Digest, Fingerprint, Piece }
import ./rejection { Rejection }

const max_recordings = 1_000_000

// A recording begins as a draft, which only clerks can see.
pub data Recording {
  layout: Layout,
  is_published: Bool = false,
  order: Frozen<Order>,
  version: Int = 0,  // How many times the order has changed.
}

type PieceKey = (Name, Name, Int)  // The recording, the track and the piece's index.

pub type State {
  pub readonly recordings: store.Table<Name, Recording> = store.Table(max_rows: max_recordings),
  pieces: store.Table<PieceKey, Piece, store.OnDisk> = store.Table(),
  fingerprints: store.Table<PieceKey, Fingerprint, store.OnDisk> = store.Table(),
  pub readonly size_cache: SizeCache = SizeCache(),
}

pub State is store.Tables

// Everything that a clerk can do to a recording.
pub type Write =
  | create(layout: Layout)
  | put(track: Name, index: Int, digest: Digest, bytes: List<u8>)
  | publish
  | amend(amendment: Amendment)

pub const database = saved_state.Database<State>.new()

pub State is saved_state.Stored {
  fn rules(before: State, after: State, edit tx: saved_state.Tx) {
    recordings_stay = after.recordings.all_changes(before.recordings, (_, was, now) => {
      earlier = was else return true
      later = now else return false
      later.layout == earlier.layout and (later.is_published or not earlier.is_published)
    })

    kept_recordings =
      tx.keeps_rule("a recording is never removed, reshaped or taken back", recordings_stay)
    proved require kept_recordings

    only_drafts = after.pieces.all_changes(before.pieces, (key, _, _) => before.is_draft(key.0))
      and after.fingerprints.all_changes(before.fingerprints, (key, _, _) => before.is_draft(key.0))
    kept_audio = tx.keeps_rule("only a draft's audio can change", only_drafts)
    proved require kept_audio

    // A caller relies on the version to know whether to ask for a repair.
    versions_count = after.recordings.all_changes(before.recordings, (_, was, now) => {
      (some(earlier), some(later)) = (was, now) else return true
      later.version
        == earlier.version + if later.order.value == earlier.order.value { 0 } else { 1 }
    })

    kept_versions = tx.keeps_rule("a version counts the changes to an order", versions_count)
    proved require kept_versions

    if not tx.skips_proof {
      proved require if before.is_valid() { after.is_valid() }
      proved require if before.has_no_gaps() { after.has_no_gaps() }
    }
  }
}

// Each piece is stored with its own digest, and is as long as its place. REPAIR relies on both.
pub spec fn State.is_valid(self) -> Bool {
  every key: PieceKey {
    match (@pieces.row(key), @fingerprints.row(key)) {
      (some(piece), some(fingerprint)) => fingerprint.is_of(piece)
        and @recordings.row(key.0) is some(recording)
        and piece.recorded().size == recording.layout.piece_size(key.2)
      (none, none) => true
      else => false
    }
  }
}

// A track is stored from its beginning with no piece left out, and a published one reaches its end.
spec fn State.has_no_gaps(self) -> Bool {
  every name: Name, track: Name, index: Int {
    is_due = @recordings.row(name) is some(recording)
      and recording.is_published
      and recording.layout.tracks.has(track)
      and index * recording.layout.rate < recording.layout.length
    is_passed = any later: Int {
      index < later and @fingerprints.row((name, track, later)) is not none
    }

    if index >= 0 and (is_due or is_passed) { @fingerprints.row((name, track, index)) is not none }
  }
}

pub proof fn new_state_is_valid() { claim State {}.is_valid() and State {}.has_no_gaps() }

// This is the only way for other modules to change the State. The archive may grow to the size
// `quota`. Returns the version of the recording's order afterward.
pub fn State.apply(edit self, name: Name, write: Write, quota: Int) -> Int {
  claim @keeps_seals(old self, name, write)
  claim if succeeds { @has_applied(old self, name, write, result) }

  // An accepted amendment is in the stored order, and nothing else changes any order.
  claim every recording: Name, passage: Text {
    (was, now) = ((old self).seal_of(recording, passage), @seal_of(recording, passage))
    if succeeds
        and recording == name
        and write is :amend(amendment)
        and amendment.name() == passage {
      amendment.takes((old self).version_of(name), was, now)
    } else {
      now == was
    }
  }

  // An accepted upload is stored in the place that it was sent for, and no other audio changes.
  claim every key: PieceKey {
    if succeeds and write is :put(track, index, _, bytes) and key == (name, track, index) {
      @pieces.row(key) is some(piece) and piece.recorded() == bytes
    } else {
      @pieces.row(key) == (old @pieces).row(key)
    }
  }

  // Published audio stays as it is, so a long request may read each piece from a later state.
  claim every recording: Name {
    if (old self).is_published(recording) { @has_audio_of(old self, recording) }
  }

  // A recording is published by a PUBLISH that names it, and in no other way.
  claim every recording: Name {
    @is_published(recording)
      == ((old self).is_published(recording)
        or (succeeds and recording == name and write is :publish))
  }

  match write {
    :create(layout) => @create(name, layout)
    :put(track, index, digest, bytes) => {
      key = (name, track, index)
      recording = @recording(name)
      (piece, fingerprint) = @check_upload(recording, key, bytes, digest)
      if not @fingerprints.has(key) {
        size = file_limit.size_with_piece(self, recording.layout, quota)
        @size_cache.set(size)
      }

      @pieces.put(key, piece)
      @fingerprints.put(key, fingerprint)
    }
    :publish => @publish(name)
    :amend(amendment) => @amend(name, amendment)
  }

  @recordings.read(name, recording => recording.version) else panic("it has just been written to")
}

spec fn State.is_published(self, name: Name) -> Bool { @recordings.row(name)?.is_published == true }

spec fn State.version_of(self, name: Name) -> Int { @recordings.row(name)?.version else 0 }

spec fn State.seal_of(self, recording: Name, passage: Str) -> Seal? {
  (try @recordings.row(recording)).order.value.seals.get(passage)
}

spec fn State.has_seals_of(self, other: State) -> Bool {
  every recording: Name, passage: Text {
    identical(@seal_of(recording, passage), other.seal_of(recording, passage))
  }
}

// What a clerk may rely on once a write has been confirmed with this version.
pub spec fn State.has_applied(self, before: State, name: Name, write: Write, version: Int) -> Bool {
  recording = @recordings.row(name) else return false
  recording.version == version and match write {
    :create(layout) => recording.layout == layout
    :put(track, index, digest, bytes) => digest == sha256.sha256(bytes)
      and @pieces.row((name, track, index)) is some(piece)
      and piece.recorded() == bytes
    :publish => recording.is_published
    :amend(amendment) => amendment.takes(
      before.version_of(name),
      before.seal_of(name, amendment.name()),
      @seal_of(name, amendment.name()),
    )
  }
}

// **A seal lasts.** Each of its turns stays until that very seal is lifted, or a RECUT of it that
// names the current version leaves that turn out. Nobody is cleared for it except by a CLEAR that
// names it and them. An UNSEAL or a CLEAR counts only if it names the current version, or none.
pub spec fn State.keeps_seals(self, before: State, name: Name, write: Write) -> Bool {
  every recording: Name, passage: Text {
    version = before.version_of(recording)
    is_lifted = recording == name
      and write is :amend(:unseal(lifted, named))
      and lifted == passage
      and (named is none or named == version)
    if before.seal_of(recording, passage) is some(was) and not is_lifted {
      @seal_of(recording, passage) is some(now)
        and every turn in was.turns {
          now.turns.has(turn)
            or (recording == name
              and write is :amend(:recut(seal, based_on, turns))
              and seal == passage
              and based_on == version
              and not turns.has(turn))
        }
        and every person in now.cleared {
          was.cleared.has(person)
            or (recording == name
              and write is :amend(:clear(seal, cleared, named))
              and seal == passage
              and cleared == person
              and (named is none or named == version))
        }
    }
  }
}

// ## Recordings

fn State.is_draft(self, name: Name) -> Bool { @recordings.get(name)?.is_published == false }

pub fn State.recording(self, name: Name) -> Recording {
  @recordings.get(name) else fail Rejection.missing
}

// A draft isn't delivered to anyone, since its passages may not all be sealed yet.
pub fn State.published(self, name: Name) -> Recording {
  claim succeeds == @is_published(name)
  claim if succeeds {
    result.is_published and identical(@recordings.row(name), some(result))
  } else {
    fails Rejection.missing
  }

  recording = @recording(name)
  if not recording.is_published { fail Rejection.missing }
  recording
}

// Repeating this changes nothing, so that a client who lost the reply can ask again.
fn State.create(edit self, name: Name, layout: Layout) {
  claim @has_seals_of(old self)

  if @recordings.get(name) is some(existing) {
    if existing.layout != layout { fail Rejection.exists }
    return
  }

  if @recordings.size() >= max_recordings { fail Rejection.full }
  @recordings.insert(name, Recording { layout, order: Frozen.of(Order()) })
}

fn State.publish(edit self, name: Name) {
  claim @has_seals_of(old self)

  var recording = @recording(name)
  last = recording.layout.piece_count() - 1
  for track in recording.layout.tracks {
    if not @fingerprints.has((name, track, last)) { fail Rejection.incomplete }
  }

  recording.is_published = true
  @recordings.put(name, recording)
}

fn State.amend(edit self, name: Name, amendment: Amendment) {
  claim every recording: Name, passage: Text {
    if fails or recording != name or passage != amendment.name() {
      @seal_of(recording, passage) == (old self).seal_of(recording, passage)
    }
  }

  claim if succeeds {
    passage = amendment.name()
    amendment.takes(
      (old self).version_of(name),
      (old self).seal_of(name, passage),
      @seal_of(name, passage),
    )
  }

  recording = @recording(name)
  var order = copy recording.order.value
  order.amend(recording.layout, recording.version, amendment)
  if order == recording.order.value { return }

  version = recording.version + 1
  @recordings.put(name, Recording { ..recording, order: Frozen.of(order), version })
}

// ## Pieces

// A track is uploaded in order, so this is also the index of the piece to send next.
pub fn State.uploaded_count(self, name: Name, track: Name) -> Int {
  @fingerprints.count_under((name, track))
}

// The pieces that a recording has over all of its tracks. Only a draft's are counted on the disk.
pub fn State.stored_count(self, name: Name, recording: Recording) -> Int {
  if not recording.is_published { return @fingerprints.count_under(name) }
  recording.layout.tracks.size * recording.layout.piece_count()
}

// Returns what to store for an upload, which has to be a draft's next piece or an earlier one.
fn State.check_upload(
  self,
  recording: Recording,
  key: PieceKey,
  bytes: [u8],
  digest: Digest,
) -> (Piece, Fingerprint) {
  claim if succeeds {
    not recording.is_published and result.0.recorded() == bytes and digest == sha256.sha256(bytes)
  }

  (name, track, index) = key
  if recording.is_published { fail Rejection.published }
  span = recording.layout.span_of_piece(track, index)
  if index > 0 and not @fingerprints.has((name, track, index - 1)) { fail Rejection.incomplete }
  pieces.receive(span, bytes, digest)
}

pub spec fn State.stored_piece(self, name: Name, track: Name, index: Int) -> Piece? {
  @pieces.row((name, track, index))
}

// Whether a recording's pieces are the same in both. Once it's published, they always are.
pub spec fn State.has_audio_of(self, other: State, name: Name) -> Bool {
  every track: Name, index: Int {
    key = (name, track, index)
    identical(@pieces.row(key), other.pieces.row(key))
      and identical(@fingerprints.row(key), other.fingerprints.row(key))
  }
}

// The piece has to have been uploaded, as all of a published recording's have.
pub fn State.piece(self, name: Name, track: Name, index: Int) -> Piece {
  claim identical(@stored_piece(name, track, index), some(result))

  @pieces.get((name, track, index)) else panic("a published recording has all of its pieces")
}

pub fn State.fingerprint(self, name: Name, track: Name, index: Int) -> Fingerprint {
  claim every other: State {
    if other.is_valid() and @has_audio_of(other, name) {
      other.stored_piece(name, track, index) is some(piece) and result.is_of(piece)
    }
  }

  @fingerprints.get((name, track, index)) else panic("every piece has a fingerprint")
}
