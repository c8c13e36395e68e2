// Proves that sealed words make no difference to the replies that a caller gets. Nothing calls this
// code.
//
// A reply to GET or REPAIR is made from a version and from `delivery.heard` or `delivery.changed`,
// and a refusal doesn't look at the audio. The claims in delivery.stet and commands.stet say so.
// That leaves those two functions, and for PEAKS, `waveform.has_waveform`.
import ./columns { Peak, View }
import ./delivery { changed, heard, Held }
import ./names { Name }
import ./orders { Order }
import ./source { Source }
import ./state { State }
import ./waveform { has_peak, has_waveform, heard_sample }

// Whether a track is the same in both, apart from the samples that are withheld from this person.
spec fn differ_only_where_withheld(
  a: State,
  b: State,
  order: Order,
  person: Str,
  name: Name,
  track: Name,
) -> Bool {
  a.recordings.row(name) is some(recording)
    and identical(b.recordings.row(name), some(recording))
    and every index: Int {
      match (a.stored_piece(name, track, index), b.stored_piece(name, track, index)) {
        (some(one), some(other)) => one.recorded().size == other.recorded().size
          and every at in 0..one.recorded().size {
            one.recorded()[at] == other.recorded()[at]
              or order.withholds(person, track, index * recording.layout.rate + at / 2)
          }
        (none, none) => true
        else => false
      }
    }
}

// **No leak.** Whatever was said in the withheld stretches, and on every other track and recording,
// GET gives the same bytes. REPAIR gives the same list too, whichever digests are tried as guesses.
pub proof fn sealed_words_change_no_reply(
  a: State,
  b: State,
  order: Order,
  person: Str,
  name: Name,
  track: Name,
  held: [Held],
) {
  require differ_only_where_withheld(a, b, order, person, name, track)

  claim every index: Int {
    heard(a, order, person, name, track, index) == heard(b, order, person, name, track, index)
  }

  claim changed(a, order, person, name, track, held) == changed(b, order, person, name, track, held)
}

// **No leak.** Nor do the withheld stretches make any difference to PEAKS, at any width.
pub proof fn sealed_words_change_no_waveform(
  a: Source,
  b: Source,
  view: View,
  from_a: [Peak],
  from_b: [Peak],
) {
  require view.start >= 0 and identical(b, Source { ..a, first: b.first })
  require differ_only_where_withheld(a.first, b.first, a.order, a.person, a.name, view.track)
  require has_waveform(a, view, from_a) and has_waveform(b, view, from_b)

  claim from_a == from_b

  prove every sample: Int {
    heard_sample(a, view.track, sample) == heard_sample(b, view.track, sample)
  }

  prove from_a.size == from_b.size
}
