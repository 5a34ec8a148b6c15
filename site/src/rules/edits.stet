// The changes that a DJ makes by hand. None of them adds a song to the queue, and the limits don't
// stop them. A song that one leaves in breach is marked in the running order.
import text_search
import ./shows { Show }
import ./slots { Announcement, Play }
import ./times { Time }
import ./tracks { Track }
import ./running_order

part kept_songs

// A place beside the queued song with this id.
pub type Beside = before(Int) | after(Int)

// Brings every play of a track up to date. `was` is the track as the library had it until now.
pub data Correction { was: Track, track: Track }

pub type Edit =
  | remove(id: Int)              // Leaves open time where the song was.
  | close_up(id: Int)            // Takes out the open time before this song.
  | hold(seconds: times.Length)  // Starts the next song later.
  | move(id: Int, to: Beside)
  | protect(id: Int, is_protected: Bool)
  | correct(Correction)
  | log(Track, start: Time)  // Records a song that has aired.

pub type Refusal =
  | not_queued
  | overruns
  | kept_overruns
  | kept_runs_into(Announcement)
  | not_yet
  | overlaps

// Whether a play is the one that `was`, at a start that it may have. If that started by `settled`
// it hasn't moved, and otherwise it hasn't been put before then.
spec fn is_same_play(was: Play, play: Play, settled: Time) -> Bool {
  play == Play { ..was, start: play.start }
    and if was.start <= settled { play.start == was.start } else { play.start >= settled }
}

// A song that starts by this time has either started, or is from the last show.
spec fn settled_until(show: Show, now: Time) -> Time { max(now, show.start - 1) }

// Only the show's own queue has moved. Since ids differ, this leaves no room for a song to be added
// or repeated.
spec fn is_rearranged(show: Show, after: [Play], now: Time) -> Bool {
  after.size == show.plays.size and every was in show.plays {
    any play in after { is_same_play(was, play, settled_until(show, now)) }
  }
}

spec fn is_marked(before: [Play], after: [Play], id: Int, is_protected: Bool) -> Bool {
  after.size == before.size and every i, was in before {
    after[i] == if was.id == id { Play { ..was, protection: is_protected } } else { was }
  }
}

pub spec fn Correction.applies_to(self, play: Play) -> Bool {
  (played, was) = (play.track, @was)
  played.title.key == was.title.key
    and played.artists[0].key == was.artists[0].key
    and text_search.equals_no_case(played.version, was.version)
}

// Every play of the track has all its new details, except that one which has started took as long
// as it took.
spec fn is_corrected(before: [Play], after: [Play], now: Time, correction: Correction) -> Bool {
  track = correction.track
  after.size == before.size and every i, was in before {
    seconds = if was.start <= now { was.track.seconds } else { track.seconds }
    wanted = if correction.applies_to(was) { Track { ..track, seconds } } else { was.track }
    is_same_play(Play { ..was, track: wanted }, after[i], now)
  }
}

// The track is in the log at just the time that was given, and nothing else is new.
spec fn is_logged(show: Show, after: [Play], now: Time, track: Track, start: Time) -> Bool {
  position = show.position_at(start)
  after.size == show.plays.size + 1
    and start <= now
    and after[position] == Play { id: show.next_id, track, start }
    and every i, was in show.plays {
      is_same_play(was, after[if i < position { i } else { i + 1 }], now)
    }
}

// All that each kind of edit may do to the songs.
pub spec fn Edit.may_give(self, show: Show, now: Time, after: [Play]) -> Bool {
  match self {
    :remove(id) => after == show.plays.filter(play => play.id != id)
    :close_up(_) | :hold(_) | :move(_, _) => is_rearranged(show, after, now)
    :protect(id, is_protected) => is_marked(show.plays, after, id, is_protected)
    :correct(correction) => is_corrected(show.plays, after, now, correction)
    :log(track, start) => is_logged(show, after, now, track, start)
  }
}

pub fn edited(show: Show, now: Time, change: Edit) -> Show fails Refusal {
  // No announcement moves, and nor does the start or the end of the show.
  claim if succeeds { result.has_frame_of(show) }
  claim if succeeds { change.may_give(show, now, result.plays) }

  // A song that was kept from the last show never ends up in this one, and only a correction or a
  // logged song can push it.
  claim if succeeds {
    every was in show.plays {
      every play in result.plays {
        if play.id == was.id and was.start > now and was.end() <= show.start {
          play.end() <= show.start and (play == was or change is :correct(_) | :log(_, _))
        }
      }
    }
  }

  // Nor is it ever put over an announcement of the show that it was queued in.
  claim if succeeds { spares_own_announcements(show, result.plays) }

  match change {
    :remove(id) => show.without(id)
    :close_up(id) => closed_up(show, now, id)
    :hold(seconds) => held(show, now, seconds)
    :move(id, to) => moved(show, now, id, to)
    :protect(id, is_protected) => marked(show, now, id, is_protected)
    :correct(correction) => corrected(show, now, correction)
    :log(track, start) => logged(show, now, track, start)
  }
}

// `wanted` has the songs as an edit would have them, before any is pushed out of another's way.
fn laid_out(show: Show, wanted: [Play]) -> Show fails Refusal {
  proved require slots.ids_differ(wanted)

  show.with_plays(wanted) catch _ { fail Refusal.overruns }
}

fn closed_up(show: Show, now: Time, id: Int) -> Show fails Refusal {
  claim if succeeds {
    result.has_frame_of(show) and is_rearranged(show, result.plays, now)
  }

  var plays = copy show.plays
  position = queued_position(show, plays, now, id)
  pull_forward(edit plays, position, open_since(show, now, plays[position].start))
  after = laid_out(show, plays)
  proof slots.layout_leaves_what_fits(after.plays, plays, show.announcements, position)
  prove every i, was in show.plays { is_same_play(was, after.plays[i], settled_until(show, now)) }
  after
}

fn held(show: Show, now: Time, seconds: times.Length) -> Show fails Refusal {
  claim if succeeds {
    result.has_frame_of(show) and is_rearranged(show, result.plays, now)
  }

  // The next song starts at least that much later, and no song starts sooner.
  spec first = show.position_at(settled_until(show, now) + 1)
  claim if succeeds {
    every i, was in show.plays {
      result.plays[i].start >= was.start + if i == first { seconds } else { 0 }
    }
  }

  var plays = copy show.plays
  edit next =
    plays.first_where(play => show.is_in_own_queue(play, now)) else fail Refusal.not_queued
  next.start += seconds
  laid_out(show, plays)
}

fn moved(show: Show, now: Time, id: Int, to: Beside) -> Show fails Refusal {
  claim if succeeds {
    result.has_frame_of(show) and is_rearranged(show, result.plays, now)
  }

  // The song ends up on the side of the other that it was dropped on.
  claim if succeeds {
    any i in 1..result.plays.size {
      pair = (result.plays[i - 1].id, result.plays[i].id)
      match to {
        :before(other) => pair == (id, other)
        :after(other) => pair == (other, id)
      }
    }
  }

  var plays = copy show.plays
  from = queued_position(show, plays, now, id)
  play = plays.remove(from)
  if plays.get(from)?.start == play.end() { pull_forward(edit plays, from, play.start) }

  :before(other) | :after(other) = to
  beside = queued_position(show, plays, now, other)
  (position, start) = if to is :before(_) {
    (beside, plays[beside].start)
  } else {
    (beside + 1, plays[beside].end())
  }

  plays.insert(position, Play { ..play, start })
  after = laid_out(show, plays)
  proof slots.layout_leaves_what_fits(
    after.plays,
    plays,
    show.announcements,
    show.position_at(settled_until(show, now) + 1),
  )
  prove every i, was in show.plays {
    closed = if i < from { i } else { i - 1 }
    is_same_play(
      was,
      after.plays[
        if i == from { position } else if closed < position { closed } else { closed + 1 }
      ],
      settled_until(show, now),
    )
  }

  after
}

fn marked(show: Show, now: Time, id: Int, is_protected: Bool) -> Show fails Refusal {
  claim succeeds
    == any play in show.plays { play.id == id and play.start > settled_until(show, now) }
  claim if succeeds {
    result.has_frame_of(show) and is_marked(show.plays, result.plays, id, is_protected)
  }

  var plays = copy show.plays
  position = queued_position(show, plays, now, id)
  plays[position].protection = is_protected
  laid_out(show, plays)
}

fn corrected(show: Show, now: Time, correction: Correction) -> Show fails Refusal {
  claim if succeeds {
    result.has_frame_of(show) and is_corrected(show.plays, result.plays, now, correction)
  }

  claim if succeeds { spares_own_announcements(show, result.plays) }

  // Only a new length can be refused, so a missing artist can always be put right.
  claim if fails {
    any play in show.plays {
      correction.applies_to(play)
        and play.start > now
        and play.track.seconds < correction.track.seconds
    }
  }

  after = laid_out(show, show.plays.map(play => up_to_date(play, now, correction)))
  check_kept_songs(show, now, after)
  after
}

fn up_to_date(play: Play, now: Time, correction: Correction) -> Play {
  (was, track) = (correction.was, correction.track)

  // An id won't do. A track that's deleted and added again gets a new one, and a library that
  // couldn't be saved or read gives the old ones out again.
  if not play.track.is_same_version_as(was) { return play }

  // A song that has started took as long as it took.
  seconds = if play.start <= now { play.track.seconds } else { track.seconds }
  Play { ..play, track: Track { ..track, seconds } }
}

fn logged(show: Show, now: Time, track: Track, start: Time) -> Show fails Refusal {
  claim if succeeds {
    result.has_frame_of(show) and is_logged(show, result.plays, now, track, start)
  }

  claim if succeeds { spares_own_announcements(show, result.plays) }

  if start > now { fail Refusal.not_yet }
  if was_in_use(show, now, start, track.seconds) { fail Refusal.overlaps }

  var plays = copy show.plays
  plays.insert(show.position_at(start), Play { id: show.next_id, track, start })
  after = laid_out(show, plays)
  proof slots.layout_leaves_what_fits(
    after.plays,
    plays,
    show.announcements,
    show.position_at(now + 1) + 1,
  )
  check_kept_songs(show, now, after)
  after
}

// A logged song may still be on air and push the queue, but it can't push what has started.
fn was_in_use(show: Show, now: Time, start: Time, seconds: times.Length) -> Bool {
  not slots.is_clear(show.announcements, start, seconds)
    or show.plays.any(
      play => play.start <= now and times.overlap(start, start + seconds, play.start, play.end())
    )
}

// Where a song of the show's own queue is among `plays`, which an edit may have begun to change.
fn queued_position(show: Show, plays: [Play], now: Time, id: Int) -> Size fails Refusal {
  plays.find_where(play => play.id == id and show.is_in_own_queue(play, now))
    else fail Refusal.not_queued
}

// When the open time that lasts until `time` began, or now if it has begun already.
fn open_since(show: Show, now: Time, time: Time) -> Time {
  for line in running_order.lines(show) {
    if line.end == time and line.content is :open { return max(line.start, now) }
  }

  time
}

// Starts the song at this position sooner, with those that follow it back to back.
fn pull_forward(edit plays: List<Play>, position: Size, start: Time) {
  claim plays.size == old plays.size
  claim every i, was in old plays {
    plays[i] == Play { ..was, start: plays[i].start }
      and (plays[i].start == was.start or (i >= position and plays[i].start >= start))
  }

  seconds = plays[position].start - start
  var next_start: Int = plays[position].start
  for edit play in plays[position..] {
    if play.start != next_start { return }
    next_start = play.end()
    play.start -= seconds
  }
}
