// Closing up the gap that a swap leaves. Throughout, `rest` is the question without the dropped
// song, and `open` has the songs as saying yes to that would leave them, with the request at
// `start`.
import ./requests { Place, Question, new_position }
import ./shows { Show }
import ./slots { Play, end_before }
import ./times { Time }

part proofs/gaps

pub type Gap =
  | nothing_to_close
  | closed(songs: Int, seconds: Int)  // This many songs start this much sooner.
  | left_open(Play)                   // Starting sooner would put this song in breach.

// Where a song that's at position `i` among `open` was, before the request went in at `start`.
fn old_position(play: Play, i: Size, start: Time) -> Int {
  if play.start < start { i } else { i - 1 }
}

// Closing up begins with a song that still starts as the dropped one ended. One that has been
// pushed has no open time straight before it.
fn follower(open: [Play], dropped: Play) -> Size? {
  claim if result is some(first) {
    open[first].start == dropped.end()
  } else {
    every play in open { play.start != dropped.end() }
  }

  open.find_where(play => play.start == dropped.end())
}

// Whether the song at `i` is the one at `first` or follows it back to back, short of the request.
spec fn goes_along(open: [Play], start: Time, first: Int, i: Int) -> Bool {
  first <= i and every k in first..=i {
    open[k].start != start and (k == first or open[k].start == open[k - 1].end())
  }
}

// How much sooner closing up starts the song at `i`.
spec fn gain(rest: Question, dropped: Play, start: Time, open: [Play], i: Int) -> Int {
  first = follower(open, dropped) else return 0
  if not rest.request.can_move_queue or not goes_along(open, start, first, i) { return 0 }
  dropped.end() - max(end_before(open, first), dropped.start)
}

spec fn is_closed_up(
  rest: Question,
  dropped: Play,
  start: Time,
  open: [Play],
  after: [Play],
) -> Bool {
  after.size == open.size and every i, play in after {
    play == Play { ..open[i], start: play.start }
      and play.start == open[i].start - gain(rest, dropped, start, open, i)
  }
}

// Whether the request keeps every rule in `after`, and no other song is worse off.
pub spec fn is_harmless(rest: Question, start: Time, after: [Play]) -> Bool {
  before = rest.show.plays
  rest.limits.are_kept_by(after[rest.show.position_at(start)], after) and every i, was in before {
    rest.limits.spare(was, before, after[new_position(was, i, start)], after)
  }
}

// Whether a swap ends with the songs in `after`. Its gap is closed, unless that would do harm.
pub spec fn ends_with(
  rest: Question,
  dropped: Play,
  start: Time,
  open: [Play],
  after: [Play],
) -> Bool {
  (is_closed_up(rest, dropped, start, open, after) and is_harmless(rest, start, after))
    or (after == open and every closed: List<Play> {
      if is_closed_up(rest, dropped, start, open, closed) { not is_harmless(rest, start, closed) }
    })
}

// Whether this is just what starts sooner in `after` than it's due to now.
pub spec fn Gap.describes(self, rest: Question, start: Time, after: [Play]) -> Bool {
  before = rest.show.plays
  :closed(songs, seconds) = self
    else return every i, was in before { after[new_position(was, i, start)].start >= was.start }

  songs > 0 and seconds > 0 and any first in 0..=before.size - songs {
    every i, was in before {
      play = after[new_position(was, i, start)]
      if first <= i < first + songs {
        play.start == was.start - seconds
      } else {
        play.start >= was.start
      }
    }
  }
}

// Returns the show that a swap ends with, and what became of its gap.
pub fn close(rest: Question, dropped: Play, place: Place) -> (Show, Gap) {
  proved require rest.allows(place.start, place.show.plays) and place.show.has_frame_of(rest.show)
  proved require slots.is_clear(rest.show.announcements, dropped.start, dropped.track.seconds)
  claim ends_with(rest, dropped, place.start, place.show.plays, result.0.plays)
  claim result.0.has_frame_of(place.show) and result.1.describes(rest, place.start, result.0.plays)

  open = place.show.plays
  first = follower(open, dropped) else return (place.show, :nothing_to_close)
  seconds = dropped.end() - max(end_before(open, first), dropped.start)
  if not rest.request.can_move_queue or dropped.end() == place.start or seconds == 0 {
    return (place.show, :nothing_to_close)
  }

  var last = first
  while open.get(last + 1) is some(next) and next.start == open[last].end() {
    invariant first <= last < open.size and goes_along(open, place.start, first, last)

    // No announcement is in the time that these songs will move through.
    invariant every fixed in place.show.announcements {
      fixed.end() <= dropped.start or open[last].end() <= fixed.start
    }

    if next.start == place.start { break }
    last += 1
  }

  prove every i in 0..open.size {
    gain(rest, dropped, place.start, open, i) == if first <= i <= last { seconds } else { 0 }
  }

  var plays = copy open
  for edit play in plays[first..=last] { play.start -= seconds }
  show = place.show.with_plays(plays) catch _ { panic("no song starts later, so none overruns") }
  proof pulled_songs_fit(place.show, plays, show.plays, first, last, seconds, dropped.start)
  prove is_closed_up(rest, dropped, place.start, open, show.plays)

  // Only a song that starts sooner can be worse off. Any other's windows can only lose plays.
  before = rest.show.plays
  for i in first..=last {
    invariant every k in first..i {
      rest.limits.spare(
        before[old_position(open[k], k, place.start)],
        before,
        show.plays[k],
        show.plays,
      )
    }

    was = before[old_position(open[i], i, place.start)]
    if rest.limits.worsened(was, before, show.plays[i], show.plays) is not none {
      proof harm_leaves_it_open(rest, dropped, place.start, open, show.plays, i)
      return (place.show, :left_open(was))
    }
  }

  proof only_pulled_songs_can_suffer(rest, place.start, open, show.plays, first, last, seconds)
  proof pulled_songs_are_described(
    rest, dropped, place.start, open, show.plays, first, last, seconds,
  )
  (show, :closed(last + 1 - first, seconds))
}
