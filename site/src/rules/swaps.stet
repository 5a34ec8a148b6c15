// Which queued song to drop, so that a request goes on sooner.
import ./requests { Place, Question }
import ./slots { Play }
import ./times { Time }
import ./edits

// `place` is the request's in the show without `dropped`, and `moved` counts the songs it pushes.
pub data Swap { dropped: Play, place: Place, moved: Int }

const most_offered = 3

pub fn may_drop(question: Question, play: Play) -> Bool {
  play.start > question.show.settled_until(question.now)
    and not play.is_protected()
    and not play.track.counts_as(question.request.track)
}

// The same question, once this song has been removed by hand.
pub fn without(question: Question, dropped: Play) -> Question {
  show = edits.edited(question.show, question.now, :remove(dropped.id)) catch _ {
    panic("a song can always be removed")
  }

  Question { ..copy question, show }
}

// The best swaps that start the request before `until`, which is its place without one or else the
// show's end.
pub fn offer(question: Question, until: Time) -> List<Swap> {
  var best = List<Swap>()
  suspects = question.suspects()
  for dropped in question.show.plays {
    if not may_drop(question, dropped) { continue }
    rest = without(question, dropped)

    // Once the offer is full, a swap has to beat its last. This song is due later, so a tie will
    // do.
    too_late = if best.get(most_offered - 1) is some(last) {
      last.place.start + Int(rest.moves_at(last.place.start) <= last.moved)
    } else {
      until
    }

    place = rest.earliest_before(rest.now, too_late, suspects) else continue
    best.push(Swap { dropped, moved: rest.moves_at(place.start), place })
    best.sort_by(swap => (swap.place.start, swap.moved, -swap.dropped.start))
    best.truncate(most_offered)
  }

  best
}
