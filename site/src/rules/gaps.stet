// Closing up the gap that a swap leaves. Throughout, `rest` is the question without the dropped
// song, and `open` has the songs as saying yes to that would leave them, with the request at
// `start`.
import ./requests { Place, Question }
import ./shows { Show }
import ./slots { Play, end_before }
import ./times { Time }

pub type Gap =
  | nothing_to_close
  | closed(songs: Int, seconds: Int)  // This many songs start this much sooner.
  | left_open(Play)                   // Starting sooner would put this song in breach.

// Whether the song at `i` is the one at `first` or follows it back to back, short of the request.
spec fn goes_along(open: [Play], start: Time, first: Int, i: Int) -> Bool {
  first <= i and every k in first..=i {
    open[k].start != start and (k == first or open[k].start == open[k - 1].end())
  }
}

// How much sooner closing up starts the song at `i`. It begins with a song that still starts as the
// dropped one ended, since one that has been pushed has no open time straight before it.
spec fn gain(rest: Question, dropped: Play, start: Time, open: [Play], i: Int) -> Int {
  first = open.find_where(play => play.start == dropped.end()) else return 0
  if not rest.request.can_move_queue or not goes_along(open, start, first, i) { return 0 }
  dropped.end() - max(end_before(open, first), dropped.start)
}

spec fn is_closed_up(
  rest: Question,
  dropped: Play,
  start: Time,
  open: [Play],
  after: [Play],
) -> Bool {
  after.size == open.size and every i, play in after {
    play == Play { ..open[i], start: play.start }
      and play.start == open[i].start - gain(rest, dropped, start, open, i)
  }
}

// Whether the request keeps every rule in `after`, and no other song is worse off.
pub spec fn is_harmless(rest: Question, start: Time, after: [Play]) -> Bool {
  before = rest.show.plays
  rest.limits.are_kept_by(after[rest.show.position_at(start)], after) and every i, was in before {
    rest.limits.spare(was, before, after[if was.start < start { i } else { i + 1 }], after)
  }
}

// Whether a swap ends with the songs in `after`. Its gap is closed, unless that would do harm.
pub spec fn ends_with(
  rest: Question,
  dropped: Play,
  start: Time,
  open: [Play],
  after: [Play],
) -> Bool {
  (is_closed_up(rest, dropped, start, open, after) and is_harmless(rest, start, after))
    or (after == open and every closed: List<Play> {
      if is_closed_up(rest, dropped, start, open, closed) { not is_harmless(rest, start, closed) }
    })
}

// Returns the show that a swap ends with, and what became of its gap.
pub fn close(rest: Question, dropped: Play, place: Place) -> (Show, Gap) {
  proved require rest.allows(place.start, place.show.plays)
  claim ends_with(rest, dropped, place.start, place.show.plays, result.0.plays)
  claim result.0.has_frame_of(place.show)

  open = place.show.plays
  first =
    open.find_where(play => play.start == dropped.end()) else return (place.show, :nothing_to_close)
  seconds = dropped.end() - max(end_before(open, first), dropped.start)
  if not rest.request.can_move_queue or dropped.end() == place.start or seconds == 0 {
    return (place.show, :nothing_to_close)
  }

  var last = first
  while open.get(last + 1) is some(next) and next.start == open[last].end() {
    if next.start == place.start { break }
    last += 1
  }

  var plays = copy open
  for edit play in plays[first..=last] { play.start -= seconds }
  show = place.show.with_plays(plays) catch _ { panic("no song starts later, so none overruns") }

  // Only a song that starts sooner can be worse off. Any other's windows can only lose plays.
  before = rest.show.plays
  for i in first..=last {
    was = before[if open[i].start < place.start { i } else { i - 1 }]
    if rest.limits.worsened(was, before, show.plays[i], show.plays) is not none {
      return (place.show, :left_open(was))
    }
  }

  (show, :closed(last + 1 - first, seconds))
}
