// Which queued song to drop, so that a request goes on sooner.
import ./requests { Place, Question }
import ./slots { Play }
import ./times { Time }
import ./edits
import ./advice

// `place` is the request's in the show without `dropped`, and `moved` counts the songs it pushes.
pub data Swap { dropped: Play, place: Place, moved: Int }

const most_offered = 3

pub fn may_drop(question: Question, play: Play) -> Bool {
  play.start > question.show.settled_until(question.now)
    and not play.is_protected()
    and not play.track.counts_as(question.request.track)
}

// The same question, once this song has been removed by hand.
pub fn without(question: Question, dropped: Play) -> Question {
  show = edits.edited(question.show, question.now, :remove(dropped.id)) catch _ {
    panic("a song can always be removed")
  }

  Question { ..copy question, show }
}

// The best swaps that start the request before `until`, which is its place without one or else the
// show's end.
pub fn offer(question: Question, until: Time) -> List<Swap> {
  var best = List<Swap>()
  for dropped in question.show.plays {
    if not may_drop(question, dropped) { continue }
    rest = without(question, dropped)
    place = rest.earliest(rest.now) else continue
    if place.start >= until { continue }
    best.push(Swap { dropped, moved: advice.shifts(rest, place).size, place })
    best.sort_by(swap => (swap.place.start, swap.moved, -swap.dropped.start))
    best.truncate(most_offered)
  }

  best
}
