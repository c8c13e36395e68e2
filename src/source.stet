// What REPAIR and PEAKS read from. They may run for minutes, and the store lets go of old states,
// so they read each piece from the latest one.
import server/saved_state
import ./access { Caller }
import ./layout { Layout }
import ./names { Name }
import ./orders { Order }
import ./rejection { Rejection }
import ./state { database, Recording, State }

// A published recording as one person may hear it, under one version of its order. `first` is the
// state that the request began with. It's only for claims, or it would hold on to old files.
pub data Source {
  first: ProofOnly<State>,
  name: Name,
  layout: Layout,
  person: Text,
  order: Frozen<Order>,
  version: Int,
}

pub fn Source.open(caller: Caller, name: Name) -> Source {
  // It's the published recording that was asked for, for this caller, under the latest order.
  claim if succeeds {
    last saved_state.Database<State>.state returned latest
      and identical(result.first, latest.value)
      and result.name == name
      and result.person == caller.name
      and result.is_published()
      and latest.recordings.row(name) is some(recording)
      and result.follows(recording)
  }

  claim if fails {
    fails Rejection.missing
      and last saved_state.Database<State>.state returned latest
      and latest.recordings.row(name)?.is_published != true
  }

  snapshot = database.state()
  Recording { layout, order, version, .. } = snapshot.published(name)
  Source { first: proof_only(snapshot.value), name, layout, person: caller.name, order, version }
}

// The same source, under the order that the recording has now.
pub fn Source.under(take self, recording: Recording) -> Source {
  Source { ..self, order: recording.order, version: recording.version }
}

// **What the claims on REPAIR and PEAKS assume:** that each state which has been looked up has the
// same audio as the first. `State.apply` claims that no write changes a published recording's.
pub spec fn Source.audio_is_unchanged(self) -> Bool {
  every saved_state.Database<State>.state returned later { later.has_audio_of(@first, @name) }
}

// Whether the first state has this recording, published and with this layout.
pub spec fn Source.is_published(self) -> Bool {
  @first.recordings.row(@name) is some(recording)
    and recording.is_published
    and recording.layout == @layout
}

// Whether its order and its version are this recording's.
pub spec fn Source.follows(self, recording: Recording) -> Bool {
  identical(@order, recording.order) and @version == recording.version
}
